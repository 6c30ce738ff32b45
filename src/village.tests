// Helpers for the scenes, which run the real server beside an empty database, on a simulated
// network and clock. The clock starts on 2027-03-01.
import json
import keys { FakeKeys }
import server/db { Schema }
import server/scenarios { Reply, TestClient, as_user }
import server/test_db
import ./database
import ./counting { Scope }
import ./main
import ./samples { Name }

const admin_token: Str = "the admin's token for tests"

// The test database accepts any client, so its password is empty.
pub fn fake_keys() -> FakeKeys {
  FakeKeys.with_keys([("DATABASE_URL", "".bytes), ("ADMIN_TOKEN", admin_token.bytes)])
}

pub fn with_server(scene: fn()) { test_db.run(main.main, database.Migrations.steps, scene) }

pub fn with_token(name: Str, token: Str) -> TestClient {
  as_user(name).with_header("authorization", "Bearer {token}")
}

pub fn admin() -> TestClient { with_token("admin", admin_token) }

pub fn refusal(reply: Reply) -> Text { "{reply.status()} {reply.text_at("code")}" }

pub fn add_account(name: Str, role: Str) -> TestClient {
  body = json.object().text("name", name).text("role", role).finish()
  id = admin().post("/accounts", body).int_at("id")
  with_token(name, admin().post("/accounts/{id}/token", "").text_at("token"))
}

// Registers the sample fish, and three each of boats, grounds and fishers. Returns a recorder.
pub fn set_up() -> TestClient {
  recorder = add_account("mere", "recorder")
  for name in Name.all {
    group = samples.group_of(name) else continue
    body = json.object().put("name", name.name).put("group_id", group.id).finish()
    expect recorder.post("/fish", body).int_at("id") == name.id
  }

  for register in ["boats", "grounds", "fishers"] {
    for id in 1..=3 {
      body = json.object().put("name", "{register} {id}").finish()
      expect recorder.post("/{register}", body).int_at("id") == id
    }
  }

  recorder
}

// What a fisher tells the recorder.
pub data Told {
  fisher: Int,
  scope: Scope,
  figures: List<(Int, Name)>,
  boat: Int = 1,
  ground: Int = 1,
  day: Text = "2027-02-10",
  note: Text = "",
}

pub fn share(fisher: Int, take figures: List<(Int, Name)>) -> Told {
  Told { fisher, scope: :share, figures }
}

pub fn boat_total(fisher: Int, take figures: List<(Int, Name)>) -> Told {
  Told { fisher, scope: :boat_total, figures }
}

data SentLine is json.Json { fish_id: Int, count: Int }

fn lines_of(figures: [(Int, Name)]) -> List<SentLine> {
  figures.map(((count, name)) => SentLine { fish_id: name.id, count })
}

pub fn Told.body(self) -> Text {
  json.object()
    .put("fisher_id", @fisher)
    .put("boat_id", @boat)
    .put("ground_id", @ground)
    .put("day", @day)
    .put("scope", @scope.name)
    .put("catch", lines_of(@figures))
    .put("note", @note)
    .finish()
}

// Enters a report, and returns the id of its trip.
pub fn enter(recorder: TestClient, told: Told) -> Int {
  recorder.post("/reports", told.body()).int_at("trip_id")
}

// The ids on the first page of trips.
pub fn listed(recorder: TestClient, query: Str) -> List<Int> {
  page = recorder.get("/trips?{query}")
  List.filled_by(page.int_at("items.size"), at => page.int_at("items.{at}.id"))
}

pub fn merge(recorder: TestClient, trip_ids: [Int]) -> Reply {
  recorder.post("/merges", json.object().put("trip_ids", trip_ids).finish())
}

// Enters the reports and merges them, and returns the id of that trip.
pub fn enter_trip(recorder: TestClient, tellings: [Told]) -> Int {
  merge(recorder, tellings.map(told => enter(recorder, told))).int_at("id")
}

// A trip on 2026-12-05, with boat totals of 25 and 22 reef fish, and a share of 5 parrotfish.
pub fn enter_rounded_up(recorder: TestClient) -> Int {
  tellings = [
    boat_total(1, [(25, :reef_fish)]),
    boat_total(3, [(22, :reef_fish)]),
    share(2, [(5, :parrotfish)]),
  ]
  enter_trip(recorder, tellings.map(told => Told { ..told, day: "2026-12-05" }))
}

// A trip whose boat total of 12 reef fish is told on ground 1 for 2026-10-31, and whose share of 3
// parrotfish is told on ground 2 for the next day.
pub fn enter_overnight(recorder: TestClient) -> Int {
  enter_trip(recorder, [
    Told { ..boat_total(1, [(12, :reef_fish)]), day: "2026-10-31" },
    Told { ..share(2, [(3, :parrotfish)]), day: "2026-11-01", ground: 2 },
  ])
}

// What a recorder settles a trip at. Whatever is none is left out of the request.
pub data Ruling {
  figures: List<(Int, Name)>? = none,
  day: Text? = none,
  ground: Int? = none,
  overrule: Bool = false,
  reason: Text = "asked the crew",
}

pub fn ruling(take figures: List<(Int, Name)>) -> Ruling { Ruling { figures } }

pub fn settle(recorder: TestClient, trip_id: Int, ruled: Ruling) -> Reply {
  var body = json.object().put("reason", ruled.reason)
  if ruled.figures is some(figures) { body = body.put("catch", lines_of(figures)) }
  if ruled.day is some(day) { body = body.put("day", day) }
  if ruled.ground is some(ground) { body = body.put("ground_id", ground) }
  if ruled.overrule { body = body.put("overrule", true) }
  recorder.post("/trips/{trip_id}/settle", body.finish())
}

pub fn reopen(recorder: TestClient, trip_id: Int) -> Reply {
  recorder.post("/trips/{trip_id}/reopen", "")
}

pub fn separate(recorder: TestClient, trip_id: Int) -> Reply {
  recorder.post("/trips/{trip_id}/separate", "")
}

// Names the trip's first report.
pub fn withdraw(recorder: TestClient, trip_id: Int) -> Reply {
  withdraw_report(recorder, trip_id, recorder.get("/trips/{trip_id}").int_at("reports.0.id"))
}

pub fn withdraw_report(
  recorder: TestClient,
  trip_id: Int,
  report_id: Int,
  reason: Str = "misheard",
) -> Reply {
  body = json.object().put("reason", reason).put("report_id", report_id).finish()
  recorder.post("/trips/{trip_id}/withdraw", body)
}

pub fn dismiss(recorder: TestClient, trip_ids: [Int]) -> Reply {
  recorder.post("/dismissals", json.object().put("trip_ids", trip_ids).finish())
}

pub fn undo_dismissal(recorder: TestClient, trip_ids: [Int]) -> Reply {
  recorder.post("/dismissals/undo", json.object().put("trip_ids", trip_ids).finish())
}
