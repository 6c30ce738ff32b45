// A plain model of the log, written from README.md and NOTES.md. It shares no logic with the
// program. lockstep.tests keeps it in step with the service, and comparing.tests compares the two.
import ./moves { days }
import ./plain_count { PlainCount, PlainReport }
import ./samples { Name }

pub data ModelSettlement { figures: List<(Int, Name)>, day: Text, ground: Int, reason: Text }

pub fn fish_of(figures: [(Int, Name)]) -> List<Name> {
  figures.flat_map(((count, name)) => List.filled(count, name))
}

// `shown` is what the service said of the trip when it was made, or last settled or reopened.
pub data ModelTrip {
  id: Int,
  boat: Int,
  reports: List<PlainReport>,
  parts: List<ModelTrip>,
  shown: Text,
  settlements: List<ModelSettlement> = [],
  is_settled: Bool = false,
}

// `trips` has the current ones, and `dismissed` has the pairs that the recorder named.
pub data Model { trips: List<ModelTrip> = [], dismissed: List<(Int, Int)> = [] }

pub fn ModelTrip.count(self) -> PlainCount { plain_count.count(@reports) }
fn ModelTrip.lead(self) -> PlainReport { plain_count.lead(@reports) }
pub fn ModelTrip.is_disputed(self) -> Bool { not @is_settled and not @count().flags.is_empty() }
pub fn ModelTrip.report_ids(self) -> List<Int> { @reports.map(report => report.id).sorted() }

pub fn ModelTrip.settlement(self) -> ModelSettlement? {
  if @is_settled { @settlements.last() } else { none }
}

pub fn ModelTrip.fish(self) -> List<Name> {
  settlement = @settlement() else return @count().fish
  plain_count.count_settled(@reports, fish_of(settlement.figures)).0
}

pub fn ModelTrip.day(self) -> Text { @settlement()?.day else @lead().day }
pub fn ModelTrip.ground(self) -> Int { @settlement()?.ground else @lead().ground }

fn ModelTrip.has_settled_part(self) -> Bool {
  @parts.any(part => part.is_settled or part.has_settled_part())
}

pub fn ModelTrip.doubts(self) -> List<Text> {
  var doubts = List<Text>()
  if @is_settled { return doubts }
  if @is_disputed() { doubts.push("disagreement") }
  if not @reports.any(report => report.is_total) { doubts.push("shares_only") }
  if @has_settled_part() { doubts.push("settled_part") }
  doubts
}

pub fn ModelTrip.includes(self, id: Int) -> Bool {
  @id == id or @parts.any(part => part.includes(id))
}

fn is_at(report: PlainReport, month: Str, ground: Int) -> Bool {
  report.day.starts_with(month) and report.ground == ground
}

pub const likenesses: List<Text> = ["same_day_and_ground", "same_day", "next_day"]

fn rank_of(a: PlainReport, b: PlainReport) -> Int? {
  gap = (try days.find(a.day)) - (try days.find(b.day))
  if gap == 0 {
    return if a.ground == b.ground { 0 } else { 1 }
  }

  if gap.abs() == 1 and a.ground == b.ground { 2 } else { none }
}

pub data Match { rank: Int, a: ModelTrip, b: ModelTrip }

// An empty `month` stands for all of them.
pub fn Model.matches(self, month: Str, is_dismissed: Bool) -> List<Match> {
  var found = List<Match>()
  for a in @trips {
    for b in @trips {
      if a.id >= b.id or a.boat != b.boat { continue }
      if not (a.reports + b.reports).any(report => report.day.starts_with(month)) { continue }
      if @dismissed.any(((x, y)) => a.includes(x) and b.includes(y)) != is_dismissed { continue }
      ranks = a.reports.flat_map(one => b.reports.filter_map(other => rank_of(one, other)))
      if ranks.min() is some(rank) { found.push(Match { rank, a, b }) }
    }
  }

  found.sorted_by(each => (each.rank, each.a.id, each.b.id))
}

// The log as it would be with only this boat's trips.
pub fn Model.of_boat(self, boat: Int) -> Model {
  Model { trips: @trips.filter(trip => trip.boat == boat), dismissed: @dismissed }
}

pub fn ModelTrip.is_at(self, month: Str, ground: Int) -> Bool {
  @day().starts_with(month) and @ground() == ground
}

// The trips that are counted there, or that a report puts there.
pub fn Model.told_at(self, month: Str, ground: Int) -> List<ModelTrip> {
  @trips
    .filter(
      trip => trip.is_at(month, ground) or trip.reports.any(report => is_at(report, month, ground))
    )
    .sorted_by(trip => trip.id)
}
