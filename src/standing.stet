// How a trip stands: what it counts for, and what's in doubt about that.
import json { Json }
import time { Date }
import ./catches { Catch, size_of, total }
import ./counting { Report, Tally, Treatment }
import ./ids { GroundId, ReportId }

// A reason to ask the crew about a trip.
pub type Doubt = disagreement | shares_only | settled_part
pub Doubt is Json

// What a settlement says of its trip. The reason isn't here, so it can't get into the totals.
pub data Answer { day: Date, ground_id: GroundId, lines: Catch }

pub data Standing {
  // A settled trip's has the settled day, ground and catch, but still its reports' disagreements.
  tally: Tally,
  is_settled: Bool,
  reported_count: Int,
  doubts: List<Doubt>,
}

// `answer` is none unless the trip is settled.
pub fn of(reports: [Report], answer: Answer?, has_settled_part: Bool) -> Standing {
  require not reports.is_empty()

  // Settling never hides what the reports alone give.
  claim result.is_settled == (answer is not none)
  claim result.reported_count == size_of(counting.tally(reports).lines)
  claim identical(result.tally.disagreements, counting.tally(reports).disagreements)

  claim if answer is some(settled) {
    result.tally.day == settled.day
      and result.tally.ground_id == settled.ground_id
      and identical(result.tally.lines, counting.recount(reports, settled.lines).lines)
      and result.doubts.is_empty()
  }

  // So a trip that's reopened stands as if it had never been settled.
  claim if answer is none {
    identical(result.tally, counting.tally(reports))
      and result.doubts.has(:disagreement) == (result.tally.disagreements.size > 0)
      and result.doubts.has(:shares_only) != (any report in reports { report.scope == :boat_total })
      and result.doubts.has(:settled_part) == has_settled_part
  }

  reported = counting.tally(reports)
  reported_count = total(reported.lines)
  if answer is some(settled) {
    tally = Tally {
      day: settled.day,
      ground_id: settled.ground_id,
      lines: counting.recount(reports, settled.lines).lines,
      counted_ids: [],
      disagreements: reported.disagreements,
    }

    return Standing { tally, is_settled: true, reported_count, doubts: [] }
  }

  var doubts = List<Doubt>()
  if not reported.disagreements.is_empty() { doubts.push(:disagreement) }
  if reports.all(report => report.scope == :share) { doubts.push(:shares_only) }
  if has_settled_part { doubts.push(:settled_part) }
  Standing { tally: reported, is_settled: false, reported_count, doubts }
}

pub fn Standing.treatment_of(self, id: ReportId) -> Treatment {
  if @is_settled { :settled } else { @tally.treatment_of(id) }
}
