import keys
import tasks
import server/scenarios { TestClient }
import ./replies { totals }
import ./village {
  Told, boat_total, enter, refusal, reopen, ruling, set_up, settle, share, with_server,
}

with scenarios
with Keys, keys.KeyChecks = village.fake_keys()

test "a withdrawn report is kept, but its trip is no longer current" {
  with_server(() => {
    recorder = set_up()
    parts = [1, 2].map(fisher => enter(recorder, share(fisher, [(3, :tuna)])))
    original = recorder.get("/reports/1").body
    merged = village.merge(recorder, parts).int_at("id")
    expect refusal(village.withdraw(recorder, merged)) == "409 merged"
    expect refusal(village.withdraw(recorder, parts[0])) == "409 not_current"

    _ = village.separate(recorder, merged)
    expect village.withdraw(recorder, parts[0]).status() == 204
    expect recorder.get("/trips").int_at("items.size") == 1
    expect recorder.get("/trips?state=withdrawn").text_at("items.0.withdrawn_because") == "misheard"
    expect recorder.get("/reports/1").body == original
    expect refusal(village.merge(recorder, parts)) == "409 not_current"
  })
}

// Trip 3 is made of a boat total of 20 and a share of 5. Trip 4 has report 3, of 15 fish, and trip
// 5 has report 4, a mistaken 70. Returns trips 1 and 2 as they read before their merge.
fn enter_december(recorder: TestClient) -> List<Text> {
  parts = [boat_total(1, [(20, :reef_fish)]), share(2, [(5, :reef_fish)])].map(
    told => enter(recorder, Told { ..told, day: "2026-12-05" })
  )
  unmerged = parts.map(id => recorder.get("/trips/{id}").body)
  _ = village.merge(recorder, parts)
  _ = enter(recorder, Told { ..boat_total(1, [(15, :reef_fish)]), day: "2026-12-10" })
  _ = enter(recorder, Told { ..boat_total(1, [(70, :reef_fish)]), day: "2026-12-20" })
  unmerged
}

test "a settled trip has to be reopened before it's separated or withdrawn, but its parts needn't" {
  with_server(() => {
    recorder = set_up()
    unmerged = enter_december(recorder)
    _ = village.withdraw(recorder, 5)

    settled = settle(recorder, 3, ruling([(30, :reef_fish)])).body
    expect totals(recorder, "2026-12").count == 45
    refused = village.separate(recorder, 3)
    expect refusal(refused) == "409 settled"
    expect refused.text_at("error").contains("reopen it first")
    expect refusal(village.withdraw(recorder, 3)) == "409 merged"
    expect recorder.get("/trips/3").body == settled
    _ = reopen(recorder, 3)
    expect totals(recorder, "2026-12").count == 35
    _ = village.separate(recorder, 3)
    expect [1, 2].map(id => recorder.get("/trips/{id}").body) == unmerged
    expect totals(recorder, "2026-12").count == 40

    history = settle(recorder, 4, ruling([(18, :reef_fish)])).json_at("settlements")
    expect refusal(village.separate(recorder, 4)) == "409 not_merged"
    expect refusal(village.withdraw(recorder, 4)) == "409 settled"
    expect totals(recorder, "2026-12").count == 43
    _ = reopen(recorder, 4)
    expect village.withdraw(recorder, 4).status() == 204
    expect totals(recorder, "2026-12").count == 25
    expect recorder.get("/trips/4").json_at("settlements") == history

    _ = settle(recorder, 2, ruling([(25, :reef_fish)]))
    expect totals(recorder, "2026-12").count == 45
    merged = village.merge(recorder, [1, 2])
    expect merged.int_at("count") == 20 and merged.json_at("doubts") == `["settled_part"]`
    expect refusal(village.withdraw(recorder, 2)) == "409 not_current"
    expect village.separate(recorder, merged.int_at("id")).status() == 200
    expect totals(recorder, "2026-12").count == 45
  })
}

test "a report's number, sent as a trip's, withdraws nothing" {
  with_server(() => {
    recorder = set_up()
    _ = enter_december(recorder)
    unnamed = recorder.post("/trips/4/withdraw", `{"reason":"misheard"}`)
    expect totals(recorder, "2026-12").count == 105
    expect unnamed.status() == 400 and unnamed.text_at("field") == "report_id"
    for report_id in [4, 999] {
      expect refusal(village.withdraw_report(recorder, 4, report_id)) == "409 wrong_report"
    }

    expect refusal(village.withdraw_report(recorder, 3, report_id: 1)) == "409 merged"
    expect totals(recorder, "2026-12").count == 105
    expect village.withdraw_report(recorder, 5, report_id: 4).status() == 204
    expect totals(recorder, "2026-12").count == 35

    _ = settle(recorder, 4, ruling([(18, :reef_fish)]))
    expect refusal(village.withdraw_report(recorder, 4, report_id: 4)) == "409 wrong_report"
    expect refusal(village.withdraw_report(recorder, 4, report_id: 3)) == "409 settled"
  })
}

// Returns each current trip, with the ids of its reports.
fn counted(recorder: TestClient) -> List<(Int, List<Int>)> {
  replies.trips(recorder).map(trip => (trip.id, trip.reports.map(report => report.id)))
}

type Number = Int where 1 <= it <= 7

test "a withdrawal takes out the report that's named, and no other" (
  attempts: [(Number, Number?); 16],
) {
  set_time_limit(120s)
  with_server(() => {
    // Only the trips from before the merge have their reports' numbers.
    recorder = set_up()
    for _ in 1..=3 { _ = enter(recorder, share(1, [(3, :tuna)])) }
    _ = village.merge(recorder, [2, 3])
    for _ in 4..=6 { _ = enter(recorder, share(1, [(3, :tuna)])) }

    // Few drawn numbers go together, so every run ends with a pair that does.
    ending: List<(Number, Number?)> = [(6, 6), (6, 5)]
    for (trip_id, named) in attempts + ending {
      earlier = counted(recorder)
      reply = if named is some(report_id) {
        village.withdraw_report(recorder, trip_id, report_id)
      } else {
        recorder.post("/trips/{trip_id}/withdraw", `{"reason":"misheard"}`)
      }

      meant: (Int, List<Int>) = (trip_id, if named is some(report_id) { [report_id] } else { [] })
      expect counted(recorder) == earlier.filter(trip => trip != meant)
      expect (reply.status() == 204) == earlier.has(meant)
    }
  })
}

test "when a trip is merged and withdrawn at once, only one happens, in any order of tasks" {
  set_time_limit(5m)
  with_server(() => {
    recorder = set_up()
    parts = [1, 2].map(fisher => enter(recorder, share(fisher, [(3, :tuna)])))
    statuses = simulate(only: [], () => tasks.map_index(2, at => {
      reply = if at == 0 {
        village.merge(recorder, parts)
      } else {
        village.withdraw_report(recorder, parts[0], report_id: 1)
      }

      reply.status()
    }))

    outcome = (statuses[0], statuses[1], totals(recorder, "2027-02").count)
    expect outcome == (201, 409, 6) or outcome == (409, 204, 3)
  })
}
