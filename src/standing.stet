// How a trip stands: what it counts for, and what's in doubt about that.
import json { Json }
import time { Date }
import ./catches { Catch, size_of, total }
import ./counting { Disagreement, Report, Tally }
import ./ids { GroundId, ReportId }

// A reason to ask the crew about a trip.
pub type Doubt = disagreement | shares_only | settled_part
pub Doubt is Json

// What a settlement says of its trip. The reason isn't here, so it can't get into the totals.
pub data Answer { day: Date, ground_id: GroundId, lines: Catch }

// Where a trip's count comes from: the reports whose figures add up to it, or else a settlement.
pub type Basis = reports(counted_ids: List<ReportId>) | settlement

pub data Standing {
  // What the trip counts for.
  day: Date,
  ground_id: GroundId,
  lines: Catch,
  basis: Basis,

  // What its reports alone give, whether or not it's settled.
  reported_count: Int,
  disagreements: List<Disagreement>,

  doubts: List<Doubt>,
}

pub fn Standing.is_settled(self) -> Bool { @basis is :settlement }

// `answer` is none unless the trip is settled.
pub fn of(reports: [Report], answer: Answer?, has_settled_part: Bool) -> Standing {
  require not reports.is_empty()

  // Settling never hides what the reports alone give.
  claim result.is_settled() == (answer is not none)
  claim result.reported_count == size_of(counting.tally(reports).lines)
  claim identical(result.disagreements, counting.tally(reports).disagreements)

  claim if answer is some(settled) {
    result.day == settled.day
      and result.ground_id == settled.ground_id
      and identical(result.lines, counting.recount(reports, settled.lines).lines)
      and result.doubts.is_empty()
  }

  // So a trip that's reopened stands as if it had never been settled.
  claim if answer is none {
    result.counts_as(counting.tally(reports))
      and result.doubts.has(:disagreement) == (result.disagreements.size > 0)
      and result.doubts.has(:shares_only) != (any report in reports { report.scope == :boat_total })
      and result.doubts.has(:settled_part) == has_settled_part
  }

  Tally { day, ground_id, lines, counted_ids, disagreements } = take counting.tally(reports)
  reported_count = total(lines)
  if answer is some(settled) {
    return Standing {
      day: settled.day,
      ground_id: settled.ground_id,
      lines: counting.recount(reports, settled.lines).lines,
      basis: :settlement,
      reported_count,
      disagreements,
      doubts: [],
    }
  }

  var doubts = List<Doubt>()
  if not disagreements.is_empty() { doubts.push(:disagreement) }
  if reports.all(report => report.scope == :share) { doubts.push(:shares_only) }
  if has_settled_part { doubts.push(:settled_part) }
  Standing {
    day,
    ground_id,
    lines,
    basis: :reports(counted_ids),
    reported_count,
    disagreements,
    doubts,
  }
}

spec fn Standing.counts_as(self, tally: Tally) -> Bool {
  @day == tally.day
    and @ground_id == tally.ground_id
    and identical(@lines, tally.lines)
    and identical(@basis, Basis.reports(tally.counted_ids))
}

// What became of a report's figures. Those that are `contained` are inside another report's.
pub type Treatment = counted | contained | disputed | settled
pub Treatment is Json

pub fn Standing.treatment_of(self, id: ReportId) -> Treatment {
  :reports(counted_ids) = @basis else return :settled
  if counted_ids.has(id) { return :counted }
  is_disputed = @disagreements.any(each => each.difference is not none and each.report_ids.has(id))
  if is_disputed { :disputed } else { :contained }
}
