// What each step of `tally` does to the kinds of fish.
part of counting

spec fn leads_at(reports: [Report], at: Int) -> Bool {
  0 <= at < reports.size
    and (every other in 0..at { outranks(reports[at], reports[other]) })
    and every other in reports { not outranks(other, reports[at]) }
}

spec fn Figure.reconciles(self, reports: [Report], register: [Fish]) -> Bool {
  is_registered(@lines, register)
    and covers(@lines, largest_catch(reports))
    and (@disagreements.size > 0 or every report in reports { report.tells_all_of(@lines) })
    and every fish: Catch {
      if is_registered(fish, register)
          and (every report in reports { covers(fish, report.lines) }) {
        covers(fish, @lines)
          and (@disagreements.size == 0
            or any report in reports { size_of(report.lines) < size_of(fish) })
      }
    }
}

spec fn Figure.pools(self, reports: [Report], crew: [FisherId], register: [Fish]) -> Bool {
  is_registered(@lines, register)
    and covers(@lines, heap_of_shares(reports, crew))
    and (@disagreements.size > 0 or every fisher_id in crew {
      could_be_the_same_fish(shares_by(fisher_id, reports), register)
    })
    and every truth: Truth {
      if truth.covers_each(reports, register) {
        covers(truth.taken_by(crew), @lines)
          and (@disagreements.size == 0 or not truth.is_told_in_full(reports))
      }
    }
}

spec fn Truth.covers_each(self, reports: [Report], register: [Fish]) -> Bool {
  every report in reports {
    is_registered(@subject_of(report), register) and covers(@subject_of(report), report.lines)
  }
}

proof fn covers_both(a: [Line], b: [Line], in_a: [Line], in_b: [Line]) {
  require covers(a, in_a), covers(b, in_b)
  claim covers(a + b, in_a + in_b)
}

proof fn reconciles_a_share(
  own: Figure,
  truth: Truth,
  reports: [Report],
  fisher_id: FisherId,
  register: [Fish],
) {
  require own.reconciles(shares_by(fisher_id, reports), register),
    truth.covers_each(reports, register)
  require any report in reports { report.scope == :share and report.fisher_id == fisher_id }
  claim covers(truth.share_of(fisher_id), own.lines)
  claim own.disagreements.size == 0 or not truth.is_told_in_full(reports)

  fish = truth.share_of(fisher_id)
  prove is_registered(fish, register)
  prove every report in shares_by(fisher_id, reports) { covers(fish, report.lines) }
}

proof fn pools_one_more(
  before: Figure,
  own: Figure,
  after: Figure,
  reports: [Report],
  crew: [FisherId],
  fisher_id: FisherId,
  register: [Fish],
) {
  require before.pools(reports, crew, register),
    own.reconciles(shares_by(fisher_id, reports), register)
  require any report in reports { report.scope == :share and report.fisher_id == fisher_id }
  require identical(after.lines, before.lines + own.lines)
  require after.disagreements.size == before.disagreements.size + own.disagreements.size
  claim after.pools(reports, crew + [fisher_id], register)

  covers_both(
    before.lines,
    own.lines,
    heap_of_shares(reports, crew),
    largest_catch(shares_by(fisher_id, reports)),
  )
  prove every truth: Truth {
    if truth.covers_each(reports, register) {
      covers(truth.taken_by(crew + [fisher_id]), after.lines)
        and (after.disagreements.size == 0 or not truth.is_told_in_full(reports))
    }
  } by {
    reconciles_a_share(own, truth, reports, fisher_id, register)
    covers_both(truth.taken_by(crew), truth.share_of(fisher_id), before.lines, own.lines)
  }
}

spec fn Figure.absorbs(self, boat: Figure, shares: Figure, register: [Fish]) -> Bool {
  is_registered(@lines, register)
    and covers(@lines, boat.lines)
    and (covers(@lines, shares.lines) or flags(@disagreements, :shares_exceed_total))
    and @disagreements.size >= boat.disagreements.size + shares.disagreements.size
    and every fish: Catch {
      if is_registered(fish, register) and covers(fish, boat.lines) and covers(fish, shares.lines) {
        covers(fish, @lines)
          and (size_of(boat.lines) < size_of(fish)
            or @disagreements.size == boat.disagreements.size + shares.disagreements.size)
      }
    }
}

spec fn Tally.is_right_in_kind(
  self,
  reports: [Report],
  crew: [FisherId],
  register: [Fish],
) -> Bool {
  @has_every_kind_told(reports, crew, register)
    and @flags_kinds_that_differ(reports, crew, register)
    and @invents_no_fish(reports, crew, register)
    and @flags_no_honest_crew(reports, crew, register)
}

spec fn Tally.is_from(self, figure: Figure, reports: [Report], register: [Fish]) -> Bool {
  is_one_outing = every report in reports { report.day == @day and report.ground_id == @ground_id }
  is_registered(@lines, register)
    and covers(@lines, figure.lines)
    and covers(figure.lines, @lines)
    and figure.disagreements.is_prefix_of(@disagreements)
    and (not is_one_outing or @disagreements.size == figure.disagreements.size)
}

proof fn counts_shares(
  trip: Tally,
  shares: Figure,
  reports: [Report],
  crew: [FisherId],
  register: [Fish],
) {
  require boat_totals_in(reports).size == 0
  require shares.pools(reports, crew, register), trip.is_from(shares, reports, register)
  claim trip.is_right_in_kind(reports, crew, register)
}

proof fn counts_boat(
  trip: Tally,
  figure: Figure,
  boat: Figure,
  shares: Figure,
  reports: [Report],
  crew: [FisherId],
  register: [Fish],
) {
  require boat_totals_in(reports).size > 0, size_of(figure.lines) == size_of(boat.lines)
  require boat.reconciles(boat_totals_in(reports), register), shares.pools(reports, crew, register)
  require figure.absorbs(boat, shares, register), trip.is_from(figure, reports, register)
  claim trip.is_right_in_kind(reports, crew, register)

  prove trip.has_every_kind_told(reports, crew, register)
  prove trip.flags_kinds_that_differ(reports, crew, register)
  prove every truth: Truth {
    if truth.bears_out(reports, crew, register) {
      covers(truth.caught, figure.lines)
        and (figure.disagreements.size == 0 or not truth.is_told_in_full(reports))
    }
  } by {
    prove truth.covers_each(reports, register)
    prove every report in boat_totals_in(reports) { covers(truth.caught, report.lines) }
    prove covers(truth.caught, boat.lines)
    prove covers(truth.caught, shares.lines)
  }
}
