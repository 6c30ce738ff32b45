// How a trip stands: what it counts for, and what's in doubt about that.
import json { Json }
import ./counting { Report, Tally }

// A reason to ask the crew about a trip.
pub type Doubt = disagreement | shares_only
pub Doubt is Json

pub data Standing { tally: Tally, doubts: List<Doubt> }

pub fn of(reports: [Report]) -> Standing {
  require not reports.is_empty()

  reported = counting.tally(reports)
  var doubts = List<Doubt>()
  if not reported.disagreements.is_empty() { doubts.push(:disagreement) }
  if reports.all(report => report.scope == :share) { doubts.push(:shares_only) }
  Standing { tally: reported, doubts }
}
