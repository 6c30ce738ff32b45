// The shapes of the service's replies, and helpers that read them. They're written out here, and
// not taken from the program, so that a change to a reply fails a test.
import json { Json }
import server/scenarios { TestClient }
import ./plain_count { Flag }
import ./samples { Name }

// ## Lists

data Listed<T> { items: List<T>, next: Text? }
Listed<T: Json> is Json

fn every_page<T: Json + Owned + Copy>(recorder: TestClient, path: Str) -> List<T> {
  var items = List<T>(), after = ""
  loop {
    page = json.decode<Listed<T>>(recorder.get("{path}&limit=10&after={after}").body)
    items += page.items
    after = page.next else return items
  }
}

// ## Trips

pub data ShownLine is Json { fish_id: Int, count: Int }
pub data ShownReport is Json { id: Int, treatment: Text }
pub data ShownSettlement { lines: List<ShownLine>, day: Text, ground_id: Int, reason: Text }
pub ShownSettlement is Json { lines as "catch" }

pub data ShownTrip {
  id: Int,
  boat_id: Int,
  day: Text,
  ground_id: Int,
  count: Int,
  lines: List<ShownLine>,
  disagreements: List<Flag>,
  reports: List<ShownReport>,
  doubts: List<Text>,
  is_settled: Bool,
  reported_count: Int,
  settlements: List<ShownSettlement>,
}

pub ShownTrip is Json { lines as "catch" }

pub fn trips(recorder: TestClient, query: Str = "") -> List<ShownTrip> {
  every_page<ShownTrip>(recorder, "/trips?{query}")
}

// ## Suggestions

pub data ShownSuggestion is Json {
  trip_ids: List<Int>,
  likeness: Text,
  count_apart: Int,
  count_if_merged: Int,
  disagreements_if_merged: List<Flag>,
}

pub fn suggestions(recorder: TestClient, query: Str = "") -> List<ShownSuggestion> {
  every_page<ShownSuggestion>(recorder, "/suggestions?{query}")
}

// Describes each suggestion, as in "[1,2] same_day".
pub fn suggested(recorder: TestClient, query: Str = "") -> List<Text> {
  suggestions(recorder, query).map(each => "{json.encode(each.trip_ids)} {each.likeness}")
}

// ## A month's totals

pub data ShownDisputed is Json { trip_id: Int, count: Int, disagreements: List<Flag> }
pub data ShownDoubtful is Json { trip_id: Int, count: Int, doubts: List<Text> }

pub data ShownSettled is Json {
  trip_id: Int,
  count: Int,
  reported_count: Int,
  disagreements: List<Flag>,
}

pub data ShownGround {
  ground_id: Int,
  trips: Int,
  count: Int,
  lines: List<ShownLine>,
  has_disagreements: Bool,
  disputed: List<ShownDisputed>,
  doubtful: List<ShownDoubtful>,
  settled: List<ShownSettled>,
  counted_elsewhere: List<Int>,
}

pub ShownGround is Json { lines as "catch" }

pub data ShownMonth is Json {
  boat_id: Int?,
  count: Int,
  open_suggestions: Int,
  grounds: List<ShownGround>,
}

// `month` may be followed by a query.
pub fn totals(reader: TestClient, month: Str) -> ShownMonth {
  json.decode<ShownMonth>(reader.get("/totals/{month}").body)
}

pub fn ShownMonth.summary(self) -> Text { "{@count} fish, {@open_suggestions} open" }

// The month's summary, and then each ground's.
pub fn ShownMonth.outline(self) -> List<Text> {
  [@summary()] + @grounds.map(ground => ground.summary())
}

// Gives the number of fish and of trips, and then only the marks that the ground has.
fn ShownGround.summary(self) -> Text {
  var text = "ground {@ground_id}: {@count} in {@trips}"
  if not @settled.is_empty() { text.add(", {@settled.size} settled") }
  if not @counted_elsewhere.is_empty() { text.add(", {@counted_elsewhere} elsewhere") }
  if @has_disagreements { text.add(", with disagreements") }
  text
}

// Each line of each ground's catch, as its ground, its count and its fish.
pub fn ShownMonth.landed(self) -> List<(Int, Int, Name)> {
  @grounds.flat_map(ground => {
    ground.lines.map(line => (ground.ground_id, line.count, Name.all[line.fish_id - 1]))
  })
}
