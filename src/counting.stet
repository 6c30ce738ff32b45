// Counts one trip from its reports. The count depends on nothing else, which is why separating a
// merged trip brings the earlier counts back.
import json { Json }
import sql { Row }
import time { Date }
import ./catches { Catch, Fish, Line, covers, is_registered, size_of, total }
import ./ids { FisherId, GroundId, ReportId }

part counting_terms, proofs/counting

pub type Scope = boat_total | share
pub Scope is Json, Row

// What a report says that bears on the count.
pub data Report {
  id: ReportId,
  fisher_id: FisherId,
  ground_id: GroundId,
  day: Date,
  scope: Scope,
  lines: Catch,
}

pub type Problem =
  | shares_exceed_total
  | boat_totals_differ
  | own_shares_differ  // One fisher has given different figures for their share.
  | grounds_differ
  | days_differ

// `difference` is a number of fish, if the disagreement is about the catch.
pub data Disagreement { problem: Problem, report_ids: List<ReportId>, difference: Int? = none }
pub Disagreement is Json

pub data Tally {
  day: Date,
  ground_id: GroundId,
  lines: Catch,
  counted_ids: List<ReportId>,  // The reports whose figures add up to `lines`.
  disagreements: List<Disagreement>,
}

// A catch that was worked out from some of a trip's reports.
data Figure {
  lines: Catch = [],
  counted_ids: List<ReportId> = [],
  // The counted reports, and any that agree and may name their fish.
  source_ids: List<ReportId> = [],
  disagreements: List<Disagreement> = [],
}

// The most that `fisher_id` has given as their own share.
spec fn share_of(reports: [Report], fisher_id: FisherId) -> Int {
  claim result >= 0
  claim every report in reports {
    if report.scope == :share and report.fisher_id == fisher_id { size_of(report.lines) <= result }
  }

  claim result == 0 or any report in reports {
    report.scope == :share and report.fisher_id == fisher_id and size_of(report.lines) == result
  }

  last = reports.last() else return 0
  earlier = share_of(reports[..reports.size - 1], fisher_id)
  if last.scope == :share and last.fisher_id == fisher_id {
    max(earlier, size_of(last.lines))
  } else {
    earlier
  }
}

spec fn sum_of_shares(reports: [Report], crew: [FisherId]) -> Int {
  crew.sum(fisher_id => share_of(reports, fisher_id))
}

spec fn flags(disagreements: [Disagreement], problem: Problem) -> Bool {
  any disagreement in disagreements { disagreement.problem == problem }
}

pub fn tally(reports: [Report]) -> Tally {
  require not reports.is_empty()

  // Whatever the shares say, the count is the largest of the boat totals.
  spec has_boat_total = any report in reports { report.scope == :boat_total }
  claim if has_boat_total {
    any report in reports {
      report.scope == :boat_total and size_of(report.lines) == size_of(result.lines)
    }
  }

  claim every report in reports {
    if report.scope == :boat_total { size_of(report.lines) <= size_of(result.lines) }
  }

  // Without one, each fisher's share is counted once.
  claim if not has_boat_total {
    size_of(result.lines) == sum_of_shares(reports, sharers_in(reports))
  }

  // Fish that the crew took home are never left out of the count in silence.
  claim if sum_of_shares(reports, sharers_in(reports)) > size_of(result.lines) {
    flags(result.disagreements, :shares_exceed_total)
  }

  // Nor is anyone overruled in silence about the day, the ground or the size of the boat's catch.
  claim if result.disagreements.is_empty() {
    every report in reports {
      report.day == result.day
        and report.ground_id == result.ground_id
        and (report.scope == :share or size_of(report.lines) == size_of(result.lines))
    }
  }

  // The day and the ground are those of the largest boat total, or else of the largest share.
  claim leader(if has_boat_total { boat_totals_in(reports) } else { reports }) is some(report)
    and report.day == result.day
    and report.ground_id == result.ground_id

  // These four are about kinds of fish. counting_terms.stet spells them out.
  claim every register: List<Fish> {
    if are_registered(reports, register) {
      result.has_every_kind_told(reports, sharers_in(reports), register)
        and result.flags_kinds_that_differ(reports, sharers_in(reports), register)
        and result.invents_no_fish(reports, sharers_in(reports), register)
        and result.flags_no_honest_crew(reports, sharers_in(reports), register)
    }
  }

  boat_totals = reports.filter(report => report.scope == :boat_total)
  shares = pool(reports)
  figure = if boat_totals.is_empty() { shares } else { absorb(reconcile(boat_totals), shares) }
  lead = if boat_totals.is_empty() { largest(reports) } else { largest(boat_totals) }

  spec counted = figure
  trip = Tally {
    day: lead.day,
    ground_id: lead.ground_id,
    lines: catches.by_name(figure.lines),
    counted_ids: figure.counted_ids,
    disagreements: figure.disagreements + disagreements_on_outing(reports, lead),
  }

  prove every register: List<Fish> {
    if are_registered(reports, register) {
      trip.is_right_in_kind(reports, sharers_in(reports), register)
    }
  } by {
    if boat_totals.is_empty() {
      counts_shares(trip, counted, reports, sharers_in(reports), register)
    } else {
      counts_boat(
        trip,
        counted,
        reconcile(boat_totals),
        pool(reports),
        reports,
        sharers_in(reports),
        register,
      )
    }
  }

  trip
}

pub data Recount { lines: Catch, shares_fit: Bool }

// Counts a catch that a recorder has stated, as if it were the trip's only boat total.
pub fn recount(reports: [Report], stated: Catch) -> Recount {
  // No share is added on top of it, and shares that outnumber it never pass as fitting.
  claim size_of(result.lines) == size_of(stated)
  claim if result.shares_fit {
    sum_of_shares(reports, sharers_in(reports)) <= size_of(stated)
  }

  // These two are about kinds of fish. counting_terms.stet spells them out.
  claim every register: List<Fish> {
    if are_registered(reports, register) and is_registered(stated, register) {
      result.keeps_every_kind(stated, reports, sharers_in(reports))
        and result.fits_an_honest_crew(stated, reports, sharers_in(reports), register)
    }
  }

  figure = absorb(Figure { lines: stated }, Figure { lines: pool(reports).lines })
  Recount { lines: catches.by_name(figure.lines), shares_fit: figure.disagreements.is_empty() }
}

// A tie goes to the report that was entered first.
fn largest(reports: [Report]) -> Report {
  require not reports.is_empty()
  claim any report in reports { identical(report, result) }
  claim every report in reports { size_of(report.lines) <= size_of(result.lines) }
  claim leader(reports) is some(report) and identical(report, result)

  reports.min_by(report => (-total(report.lines), report.id)) else panic("there's a report")
}

// Makes one figure of reports that all tell of the same fish.
fn reconcile(reports: [Report]) -> Figure {
  require not reports.is_empty()
  claim any report in reports { size_of(report.lines) == size_of(result.lines) }
  claim every report in reports { size_of(report.lines) <= size_of(result.lines) }
  claim if result.disagreements.is_empty() {
    every report in reports { size_of(report.lines) == size_of(result.lines) }
  }

  claim every register: List<Fish> {
    if are_registered(reports, register) { result.reconciles(reports, register) }
  }

  counted = largest(reports)
  all_told = catches.union(reports.map(report => report.lines))

  // They agree if none of them lacks a fish that another tells of.
  smallest = reports.min_by(report => total(report.lines)) else panic("there's a report")
  difference = total(all_told) - total(smallest.lines)
  if difference == 0 {
    return Figure { lines: all_told, counted_ids: [counted.id], source_ids: ids_of(reports) }
  }

  problem: Problem = if counted.scope == :share { :own_shares_differ } else { :boat_totals_differ }
  Figure {
    lines: counted.lines,
    counted_ids: [counted.id],
    source_ids: [counted.id],
    disagreements: [Disagreement { problem, report_ids: ids_of(reports), difference }],
  }
}

// Adds up the crew's shares, taking each fisher's once.
fn pool(reports: [Report]) -> Figure {
  claim size_of(result.lines) == sum_of_shares(reports, sharers_in(reports))
  claim every register: List<Fish> {
    if are_registered(reports, register) { result.pools(reports, sharers_in(reports), register) }
  }

  var pooled = Figure {}
  crew = sharers_in(reports)
  for at, fisher_id in crew {
    invariant size_of(pooled.lines) == sum_of_shares(reports, crew[..at])
    invariant every register: List<Fish> {
      if are_registered(reports, register) { pooled.pools(reports, crew[..at], register) }
    }

    spec before = pooled
    own = reconcile(
      reports.filter(report => report.scope == :share and report.fisher_id == fisher_id)
    )
    pooled.lines += own.lines
    pooled.counted_ids += own.counted_ids
    pooled.source_ids += own.source_ids
    pooled.disagreements += own.disagreements
    prove every register: List<Fish> {
      if are_registered(reports, register) {
        pooled.pools(reports, crew[..at] + [fisher_id], register)
      }
    } by {
      pools_one_more(before, own, pooled, reports, crew[..at], fisher_id, register)
    }
  }

  pooled
}

// Shares that fit in the boat's total can only name its fish more exactly. Shares that don't fit
// leave it as it is, and are flagged.
fn absorb(boat: Figure, shares: Figure) -> Figure {
  claim size_of(result.lines) == size_of(boat.lines)
  claim if size_of(shares.lines) > size_of(boat.lines) {
    flags(result.disagreements, :shares_exceed_total)
  }

  claim every register: List<Fish> {
    if catches.is_tree(register)
        and is_registered(boat.lines, register)
        and is_registered(shares.lines, register) {
      result.absorbs(boat, shares, register)
    }
  }

  both = catches.union([boat.lines, shares.lines])
  excess = total(both) - total(boat.lines)
  disagreements = boat.disagreements + shares.disagreements
  source_ids = boat.source_ids + shares.source_ids
  if excess == 0 {
    return Figure { lines: both, counted_ids: boat.counted_ids, source_ids, disagreements }
  }

  flag = Disagreement { problem: :shares_exceed_total, report_ids: source_ids, difference: excess }

  Figure { ..boat, disagreements: disagreements + [flag] }
}

fn disagreements_on_outing(reports: [Report], lead: Report) -> List<Disagreement> {
  var found = List<Disagreement>()
  if reports.any(report => report.ground_id != lead.ground_id) {
    found.push(Disagreement { problem: :grounds_differ, report_ids: ids_of(reports) })
  }

  if reports.any(report => report.day != lead.day) {
    found.push(Disagreement { problem: :days_differ, report_ids: ids_of(reports) })
  }

  found
}

fn sharers_in(reports: [Report]) -> List<FisherId> {
  claim every report in reports {
    if report.scope == :share { result.has(report.fisher_id) }
  }

  claim every fisher_id in result { result.count(other => other == fisher_id) == 1 }
  claim every fisher_id in result {
    any report in reports { report.scope == :share and report.fisher_id == fisher_id }
  }

  var crew = List<FisherId>()
  for report in reports {
    if report.scope == :share { crew.push_unique(report.fisher_id) }
  }

  crew
}

fn ids_of(reports: [Report]) -> List<ReportId> { reports.map(report => report.id) }
