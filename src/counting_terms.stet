// The terms in which `tally` and `recount` say what they do with kinds of fish. None of this runs.
part of counting

// The count has every kind that the largest boat total tells of. It has room for the crew's shares
// too, kind by kind, unless they're flagged as exceeding that total.
spec fn Tally.has_every_kind_told(
  self,
  reports: [Report],
  crew: [FisherId],
  register: [Fish],
) -> Bool {
  is_registered(@lines, register)
    and covers(@lines, largest_catch(boat_totals_in(reports)))
    and (covers(@lines, heap_of_shares(reports, crew))
      or (boat_totals_in(reports).size > 0 and flags(@disagreements, :shares_exceed_total)))
}

// Reports of the same fish never differ in silence.
spec fn Tally.flags_kinds_that_differ(
  self,
  reports: [Report],
  crew: [FisherId],
  register: [Fish],
) -> Bool {
  @disagreements.size > 0
    or ((every report in boat_totals_in(reports) { report.tells_all_of(@lines) })
      and every fisher_id in crew {
        could_be_the_same_fish(shares_by(fisher_id, reports), register)
      })
}

// If nobody overstates, no fish is counted twice or as a kind that it wasn't.
spec fn Tally.invents_no_fish(self, reports: [Report], crew: [FisherId], register: [Fish]) -> Bool {
  every truth: Truth {
    if truth.bears_out(reports, crew, register) { covers(truth.caught, @lines) }
  }
}

// A crew that tells the whole truth isn't flagged, however broadly each of them names the fish.
spec fn Tally.flags_no_honest_crew(
  self,
  reports: [Report],
  crew: [FisherId],
  register: [Fish],
) -> Bool {
  is_one_outing = every report in reports { report.day == @day and report.ground_id == @ground_id }
  every truth: Truth {
    if is_one_outing
        and truth.bears_out(reports, crew, register)
        and truth.is_told_in_full(reports) {
      @disagreements.size == 0
    }
  }
}

// The count has every kind that was stated. If the shares fit it has theirs too, and otherwise it
// has nothing else.
spec fn Recount.keeps_every_kind(
  self,
  stated: [Line],
  reports: [Report],
  crew: [FisherId],
) -> Bool {
  covers(@lines, stated)
    and if @shares_fit {
      covers(@lines, heap_of_shares(reports, crew))
    } else {
      covers(stated, @lines)
    }
}

// If nobody overstates, no fish is counted as a kind that it wasn't. And if the stated number is
// right too, the shares fit.
spec fn Recount.fits_an_honest_crew(
  self,
  stated: [Line],
  reports: [Report],
  crew: [FisherId],
  register: [Fish],
) -> Bool {
  every truth: Truth {
    if truth.bears_out(reports, crew, register) and covers(truth.caught, stated) {
      covers(truth.caught, @lines) and (@shares_fit or size_of(stated) < size_of(truth.caught))
    }
  }
}

// ## Reports

// The report with the most fish. A tie goes to the one that was entered first.
spec fn leader(reports: [Report]) -> Report? {
  claim (result is none) == (reports.size == 0)
  claim if result is some(report) {
    any at in 0..reports.size { leads_at(reports, at) and identical(reports[at], report) }
  }

  last = reports.last() else return none
  earlier = leader(reports[..reports.size - 1]) else return last
  if outranks(last, earlier) { last } else { earlier }
}

spec fn outranks(a: Report, b: Report) -> Bool {
  size_of(a.lines) > size_of(b.lines) or (size_of(a.lines) == size_of(b.lines) and a.id < b.id)
}

spec fn largest_catch(reports: [Report]) -> [Line] {
  if leader(reports) is some(report) { report.lines } else { [] }
}

spec fn boat_totals_in(reports: [Report]) -> [Report] {
  reports.filter(report => report.scope == :boat_total)
}

spec fn shares_by(fisher_id: FisherId, reports: [Report]) -> [Report] {
  reports.filter(report => report.scope == :share and report.fisher_id == fisher_id)
}

// Each fisher's largest share, all in one heap.
spec fn heap_of_shares(reports: [Report], crew: [FisherId]) -> [Line] {
  crew.flat_map(fisher_id => largest_catch(shares_by(fisher_id, reports)))
}

spec fn are_registered(reports: [Report], register: [Fish]) -> Bool {
  catches.is_tree(register) and every report in reports { is_registered(report.lines, register) }
}

// The report has the right number of these fish, though it may name them more broadly.
spec fn Report.tells_all_of(self, fish: [Line]) -> Bool {
  covers(fish, @lines) and size_of(@lines) == size_of(fish)
}

spec fn could_be_the_same_fish(reports: [Report], register: [Fish]) -> Bool {
  any fish: Catch {
    is_registered(fish, register) and every report in reports { report.tells_all_of(fish) }
  }
}

// ## The truth

// What a boat really caught, and what each fisher took home.
data Truth { caught: Catch, shares: Map<FisherId, Catch> }

spec fn Truth.share_of(self, fisher_id: FisherId) -> [Line] { @shares.get(fisher_id) else [] }

spec fn Truth.taken_by(self, crew: [FisherId]) -> [Line] {
  crew.flat_map(fisher_id => @share_of(fisher_id))
}

spec fn Truth.subject_of(self, report: Report) -> [Line] {
  if report.scope == :boat_total { @caught } else { @share_of(report.fisher_id) }
}

// The shares came out of the catch, and no report tells of fish that weren't there.
spec fn Truth.bears_out(self, reports: [Report], crew: [FisherId], register: [Fish]) -> Bool {
  is_registered(@caught, register)
    and covers(@caught, @taken_by(crew))
    and every report in reports {
      is_registered(@subject_of(report), register) and covers(@subject_of(report), report.lines)
    }
}

spec fn Truth.is_told_in_full(self, reports: [Report]) -> Bool {
  every report in reports { report.tells_all_of(@subject_of(report)) }
}
