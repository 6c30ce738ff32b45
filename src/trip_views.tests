import keys
import server/scenarios
import ./village { Told, boat_total, enter, set_up, share, with_server }

with scenarios
with Keys, keys.KeyChecks = village.fake_keys()

test "a new report is counted as a trip of its own" {
  with_server(() => {
    recorder = set_up()
    trip = recorder.get(
      "/trips/{enter(recorder, share(1, [(4, :snapper), (1, :tuna), (2, :reef_fish)]))}"
    )
    expect trip.text_at("state") == "current" and trip.int_at("count") == 7
    expect trip.json_at("catch")
      == `[{"fish_id":2,"count":1},{"fish_id":4,"count":2},{"fish_id":6,"count":4}]`
    expect trip.int_at("reports.0.catch.size") == 3
      and trip.text_at("reports.0.treatment") == "counted"
    expect recorder.get("/trips/2").status() == 404
  })
}

test "trips are listed newest first, and can be filtered" {
  with_server(() => {
    recorder = set_up()
    for boat in [1, 2, 1] {
      _ = enter(recorder, Told { ..share(1, [(boat, :tuna)]), boat })
    }

    first = recorder.get("/trips?limit=2")
    expect first.int_at("items.0.id") == 3 and first.int_at("items.1.count") == 2
    expect recorder.get("/trips?after={first.text_at("next")}").int_at("items.0.id") == 1

    for (query, size) in [
      ("", 3),
      ("boat_id=1", 2),
      ("report_id=2", 1),
      ("flagged=true", 0),
      ("flagged=false", 3),
      ("state=merged", 0),
    ] {
      expect recorder.get("/trips?{query}").int_at("items.size") == size
    }
  })
}

test "trips show their doubts, and the doubtful ones can be listed" {
  with_server(() => {
    recorder = set_up()
    for told in [boat_total(1, [(9, :tuna)]), boat_total(2, [(8, :tuna)]), boat_total(3, [])] {
      _ = enter(recorder, told)
    }

    lone_share = enter(recorder, Told { ..share(1, [(2, :tuna)]), boat: 2 })
    disputed = village.merge(recorder, [1, 2])
    expect disputed.json_at("doubts") == `["disagreement"]`
    expect recorder.get("/trips/{lone_share}").json_at("doubts") == `["shares_only"]`
    expect recorder.get("/trips/3").json_at("doubts") == "[]"

    expect village.listed(recorder, "doubtful=true") == [disputed.int_at("id"), lone_share]
    expect village.listed(recorder, "doubtful=false") == [3]
    expect village.listed(recorder, "doubtful=true&flagged=false") == [lone_share]
    expect village.listed(recorder, "doubtful=true&boat_id=2") == [lone_share]
    expect village.listed(recorder, "doubtful=false&state=merged") == [2, 1]
    expect recorder.get("/trips?doubtful=maybe").status() == 400
  })
}
