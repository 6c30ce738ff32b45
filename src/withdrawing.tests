import keys
import tasks
import server/scenarios { TestClient }
import ./village { enter, set_up, share, with_server }

with scenarios
with Keys, keys.KeyChecks = village.fake_keys()

test "a withdrawn report is kept, but its trip is no longer current" {
  with_server(() => {
    recorder = set_up()
    parts = [1, 2].map(fisher => enter(recorder, share(fisher, [(3, :tuna)])))
    original = recorder.get("/reports/1").body
    merged = village.merge(recorder, parts).int_at("id")
    expect village.withdraw(recorder, merged).text_at("code") == "merged"
    expect village.withdraw(recorder, parts[0]).text_at("code") == "not_current"

    _ = village.separate(recorder, merged)
    expect village.withdraw(recorder, parts[0]).status() == 204
    expect recorder.get("/trips").int_at("items.size") == 1
    expect recorder.get("/trips?state=withdrawn").text_at("items.0.withdrawn_because") == "misheard"
    expect recorder.get("/reports/1").body == original
    expect village.merge(recorder, parts).text_at("code") == "not_current"
  })
}

// Returns each current trip, with the ids of its reports.
fn counted(recorder: TestClient) -> List<(Int, List<Int>)> {
  page = recorder.get("/trips")
  List.filled_by(page.int_at("items.size"), at => {
    size = page.int_at("items.{at}.reports.size")
    ids = List.filled_by(size, each => page.int_at("items.{at}.reports.{each}.id"))
    (page.int_at("items.{at}.id"), ids)
  })
}

type Number = Int where 1 <= it <= 7

test "a withdrawal takes out the report that's named, and no other" (
  attempts: [(Number, Number?); 16],
) {
  set_time_limit(120s)
  with_server(() => {
    // Only the trips from before the merge have their reports' numbers.
    recorder = set_up()
    for _ in 1..=3 { _ = enter(recorder, share(1, [(3, :tuna)])) }
    _ = village.merge(recorder, [2, 3])
    for _ in 4..=6 { _ = enter(recorder, share(1, [(3, :tuna)])) }

    // Few drawn numbers go together, so every run ends with a pair that does.
    ending: List<(Number, Number?)> = [(6, 6), (6, 5)]
    for (trip_id, named) in attempts + ending {
      earlier = counted(recorder)
      reply = if named is some(report_id) {
        village.withdraw_report(recorder, trip_id, report_id)
      } else {
        recorder.post("/trips/{trip_id}/withdraw", `{"reason":"misheard"}`)
      }

      meant: (Int, List<Int>) = (trip_id, if named is some(report_id) { [report_id] } else { [] })
      expect counted(recorder) == earlier.filter(trip => trip != meant)
      expect (reply.status() == 204) == earlier.has(meant)
    }
  })
}

test "when a trip is merged and withdrawn at once, only one happens, in any order of tasks" {
  set_time_limit(5m)
  with_server(() => {
    recorder = set_up()
    parts = [1, 2].map(fisher => enter(recorder, share(fisher, [(3, :tuna)])))
    statuses = simulate(only: [], () => tasks.map_index(2, at => {
      reply = if at == 0 {
        village.merge(recorder, parts)
      } else {
        village.withdraw_report(recorder, parts[0], report_id: 1)
      }

      reply.status()
    }))

    outcome = (statuses[0], statuses[1], recorder.get("/totals/2027-02").int_at("count"))
    expect outcome == (201, 409, 6) or outcome == (409, 204, 3)
  })
}
