// A recorder's small slips, each of which is refused or leaves the count right.
import keys
import server/scenarios { Reply, TestClient, anonymous }
import server/test_db
import ./older
import ./replies { totals }
import ./samples { Name }
import ./village {
  Ruling, Told, boat_total, enter, refusal, reopen, ruling, set_up, settle, share, with_server,
}

with scenarios
with Keys, keys.KeyChecks = village.fake_keys()

// Trip 3 is made of a boat total of 20 and a share of 5. Trip 4 has report 3, of 15 fish, and trip
// 5 has report 4, a mistaken 70. Returns trips 1 and 2 as they read before their merge.
fn enter_december(recorder: TestClient) -> List<Text> {
  parts = [boat_total(1, [(20, :reef_fish)]), share(2, [(5, :reef_fish)])].map(
    told => enter(recorder, Told { ..told, day: "2026-12-05" })
  )
  unmerged = parts.map(id => recorder.get("/trips/{id}").body)
  _ = village.merge(recorder, parts)
  _ = enter(recorder, Told { ..boat_total(1, [(15, :reef_fish)]), day: "2026-12-10" })
  _ = enter(recorder, Told { ..boat_total(1, [(70, :reef_fish)]), day: "2026-12-20" })
  unmerged
}

// ## Correcting a settled trip

test "a settled trip has to be reopened before it's separated or withdrawn, but its parts needn't" {
  with_server(() => {
    recorder = set_up()
    unmerged = enter_december(recorder)
    _ = village.withdraw(recorder, 5)

    settled = settle(recorder, 3, ruling([(30, :reef_fish)])).body
    expect totals(recorder, "2026-12").count == 45
    refused = village.separate(recorder, 3)
    expect refused.status() == 409 and refused.text_at("code") == "settled"
    expect refused.text_at("error").contains("reopen it first")
    expect refusal(village.withdraw(recorder, 3)) == "409 merged"
    expect recorder.get("/trips/3").body == settled
    _ = reopen(recorder, 3)
    expect totals(recorder, "2026-12").count == 35
    _ = village.separate(recorder, 3)
    expect [1, 2].map(id => recorder.get("/trips/{id}").body) == unmerged
    expect totals(recorder, "2026-12").count == 40

    history = settle(recorder, 4, ruling([(18, :reef_fish)])).json_at("settlements")
    expect refusal(village.separate(recorder, 4)) == "409 not_merged"
    expect refusal(village.withdraw(recorder, 4)) == "409 settled"
    expect totals(recorder, "2026-12").count == 43
    _ = reopen(recorder, 4)
    expect village.withdraw(recorder, 4).status() == 204
    expect totals(recorder, "2026-12").count == 25
    expect recorder.get("/trips/4").json_at("settlements") == history

    _ = settle(recorder, 2, ruling([(25, :reef_fish)]))
    expect totals(recorder, "2026-12").count == 45
    merged = village.merge(recorder, [1, 2])
    expect merged.int_at("count") == 20 and merged.json_at("doubts") == `["settled_part"]`
    expect refusal(village.withdraw(recorder, 2)) == "409 not_current"
    expect village.separate(recorder, merged.int_at("id")).status() == 200
    expect totals(recorder, "2026-12").count == 45
  })
}

// ## Withdrawing the wrong report

test "a report's number, sent as a trip's, withdraws nothing" {
  with_server(() => {
    recorder = set_up()
    _ = enter_december(recorder)
    unnamed = recorder.post("/trips/4/withdraw", `{"reason":"misheard"}`)
    expect totals(recorder, "2026-12").count == 105
    expect unnamed.status() == 400 and unnamed.text_at("field") == "report_id"
    for report_id in [4, 999] {
      expect refusal(village.withdraw_report(recorder, 4, report_id)) == "409 wrong_report"
    }

    expect refusal(village.withdraw_report(recorder, 3, report_id: 1)) == "409 merged"
    expect totals(recorder, "2026-12").count == 105
    expect village.withdraw_report(recorder, 5, report_id: 4).status() == 204
    expect totals(recorder, "2026-12").count == 35

    _ = settle(recorder, 4, ruling([(18, :reef_fish)]))
    expect refusal(village.withdraw_report(recorder, 4, report_id: 4)) == "409 wrong_report"
    expect refusal(village.withdraw_report(recorder, 4, report_id: 3)) == "409 settled"
  })
}

// ## Settling again

// Its reports differ on the month and the ground.
fn enter_overnight(recorder: TestClient) -> Int {
  village.enter_trip(recorder, [
    Told { ..boat_total(1, [(12, :reef_fish)]), day: "2026-10-31" },
    Told { ..share(2, [(3, :parrotfish)]), day: "2026-11-01", ground: 2 },
  ])
}

test "settling again keeps whatever is left out, until the trip is reopened" {
  with_server(() => {
    recorder = set_up()
    id = enter_overnight(recorder)
    _ = settle(recorder, id, Ruling { ..ruling([(30, :reef_fish)]), day: "2026-11-01" })
    expect totals(recorder, "2026-11").landed() == [(1, 27, :reef_fish), (1, 3, :parrotfish)]

    moved = settle(recorder, id, Ruling { ground: 2 })
    expect moved.int_at("count") == 30
    expect totals(recorder, "2026-11").landed() == [(2, 27, :reef_fish), (2, 3, :parrotfish)]
    expect totals(recorder, "2026-10").count == 0
    expect moved.json_at("settlements.1.catch") == `[{"fish_id":4,"count":30}]`
    expect moved.text_at("settlements.1.day") == "2026-11-01"
    expect moved.int_at("settlements.1.ground_id") == 2

    _ = reopen(recorder, id)
    _ = settle(recorder, id, Ruling {})
    expect totals(recorder, "2026-10").landed() == [(1, 9, :reef_fish), (1, 3, :parrotfish)]
    expect totals(recorder, "2026-11").count == 0
  })
}

test "settling again doesn't keep the overruling or the reason" {
  with_server(() => {
    recorder = set_up()
    id = enter_overnight(recorder)
    _ = settle(recorder, id, Ruling { ..ruling([(10, :tuna)]), overrule: true })
    expect refusal(settle(recorder, id, Ruling { day: "2026-11-01" })) == "409 shares_dont_fit"
    expect recorder.post("/trips/{id}/settle", `{"overrule":true}`).text_at("field") == "reason"
    expect totals(recorder, "2026-10").count == 10

    _ = settle(recorder, id, Ruling { day: "2026-11-01", overrule: true })
    expect totals(recorder, "2026-11").landed() == [(1, 10, :tuna)]
    expect totals(recorder, "2026-10").count == 0
  })
}

// ## Misspelt filters

test "a query name that the route doesn't take is refused, as in a body" {
  with_server(() => {
    recorder = set_up()
    _ = enter_december(recorder)
    for (path, name) in [
      ("/totals/2026-12?boat=1", "boat"),
      ("/totals/2026-12?boat_id=1&limit=5", "limit"),
      ("/trips?month=2026-11", "month"),
      ("/suggestions?boat_id=1", "boat_id"),
      ("/fish?name=tuna", "name"),
    ] {
      reply = recorder.get(path)
      expect reply.status() == 400 and reply.text_at("code") == "unknown_name"
      expect reply.text_at("field") == name
    }

    expect recorder.get("/trips?month=2026-11").body
      == recorder.post("/merges", `{"trip_ids":[4,5],"month":"2026-11"}`).body
    expect totals(recorder, "2026-12?boat_id=1").count == 105
    expect village.listed(recorder, "doubtful=false&limit=1") == [5]
    next = recorder.get("/trips?doubtful=false&limit=1").text_at("next")
    expect village.listed(recorder, "doubtful=false&limit=1&after={next}") == [4]
  })
}

test "a caller who may not ask is refused for that, whatever else the query names" {
  with_server(() => {
    _ = set_up()
    council = village.add_account("elder", "council")
    for path in [
      "/totals/2026-12?boat_id=1", "/totals/2026-12?boat_id=1&limit=5", "/trips?month=1",
    ] {
      expect council.get(path).status() == 403 and anonymous().get(path).status() == 401
    }

    expect council.get("/totals/2026-12?boat=1").status() == 400
  })
}

// ## A line entered twice

test "lines that an older build stored twice count as before, and can be left out of a settlement" {
  rows = older.registers + [
    older.report("2026-09-09", :boat_total, [20, 20]),
    older.settle(1, "2026-09-09", [7, 7], reason: " "),
  ]
  older.with_server(:before_checks_on_slips, rows, () => {
    recorder = village.admin()
    expect totals(recorder, "2026-09").count == 14
    expect recorder.get("/reports/1").json_at("catch")
      == `[{"fish_id":1,"count":20},{"fish_id":1,"count":20}]`
    expect settle(recorder, 1, Ruling {}).json_at("settlements.1.catch")
      == `[{"fish_id":1,"count":7},{"fish_id":1,"count":7}]`
    expect totals(recorder, "2026-09").count == 14
    expect refusal(settle(recorder, 1, ruling([(7, :fish), (7, :fish)]))) == "400 repeated_fish"

    _ = reopen(recorder, 1)
    expect totals(recorder, "2026-09").count == 40
    expect settle(recorder, 1, Ruling {}).json_at("catch") == `[{"fish_id":1,"count":40}]`
  })
}

// ## Whatever the recorder does

type Few = Int where 1 <= it <= 9
type Stated = List<(Few, Name)> where it.size <= 2

// A step is about one of the current trips, and a merge joins it with the next.
type Step =
  | settle(Stated, overrule: Bool)
  | amend(is_later: Bool?, is_lagoon: Bool?, overrule: Bool)
  | reopen
  | merge
  | separate
  | withdraw

fn Step.send(self, recorder: TestClient, id: Int, next_id: Int) -> Reply {
  match self {
    :settle(stated, overrule) => settle(recorder, id, Ruling {
      figures: stated.map(((count, name)) => (Int(count), name)),
      overrule,
    })
    :amend(is_later, is_lagoon, overrule) => settle(recorder, id, Ruling {
      day: is_later.map(later => if later { copy "2026-11-01" } else { copy "2026-10-31" }),
      ground: is_lagoon.map(lagoon => if lagoon { 2 } else { 1 }),
      overrule,
    })
    :reopen => reopen(recorder, id)
    :merge => village.merge(recorder, [id, next_id])
    :separate => village.separate(recorder, id)
    :withdraw => village.withdraw(recorder, id)
  }
}

// Each settled trip that's counted, with its catch.
fn settled_catches(recorder: TestClient) -> List<(Int, Text)> {
  page = recorder.get("/trips")
  List
    .filled_by(page.int_at("items.size"), at => "items.{at}")
    .filter(trip => page.json_at("{trip}.is_settled") == "true")
    .map(trip => (page.int_at("{trip}.id"), page.json_at("{trip}.catch")))
}

fn stored_rows() -> List<List<Text?>> {
  test_db.rows("""
    select trip::text from trip union all select member::text from member
    union all select settlement::text from settlement
    union all select dismissal::text from dismissal order by 1
    """)
}

test "a settled catch stays until it's reopened, replaced or merged, and a refusal changes nothing" (
  steps: [(u8, Step); 14],
) {
  set_time_limit(5m)
  with_server(() => {
    recorder = set_up()
    lone = enter(recorder, Told { ..share(3, [(2, :reef_fish)]), day: "2026-10-31" })
    ids = [lone, enter_overnight(recorder), enter_overnight(recorder)]
    _ = village.dismiss(recorder, ids[1..])
    for id in ids { _ = settle(recorder, id, ruling([(30, :reef_fish)])) }

    for (pick, step) in steps {
      current = village.listed(recorder, "")
      if current.is_empty() { break }
      (id, next_id) = (current[Int(pick) % current.size], current[(Int(pick) + 1) % current.size])
      (rows, earlier) = (stored_rows(), settled_catches(recorder))
      reply = step.send(recorder, id, next_id)
      if reply.status() >= 400 {
        expect reply.status() < 500 and stored_rows() == rows
        continue
      }

      later = settled_catches(recorder)
      for (lost_id, _) in earlier.filter(each => not later.has(each)) {
        if step is :merge {
          expect [id, next_id].has(lost_id) and reply.json_at("doubts").contains("settled_part")
        } else {
          expect lost_id == id and step is :reopen | :settle(_, _)
        }
      }
    }
  })
}
