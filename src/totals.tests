import keys
import server/scenarios { Reply, TestClient, anonymous }
import server/two_worlds
import ./village { Told, add_account, boat_total, enter, set_up, share, with_server }

with scenarios
with Keys, keys.KeyChecks = village.fake_keys()

test "a month has its first and last days, and a total for each ground" {
  with_server(() => {
    (recorder, council) = (set_up(), add_account("elder", "council"))
    _ = enter(recorder, Told { ..share(1, [(100, :tuna)]), day: "2024-01-31" })
    _ = enter(recorder, Told { ..share(1, [(1, :tuna)]), day: "2024-02-01", ground: 2 })
    _ = enter(recorder, Told { ..share(1, [(2, :tuna)]), day: "2024-02-10" })
    _ = enter(recorder, Told { ..share(1, [(8, :snapper), (4, :tuna)]), day: "2024-02-29" })
    _ = enter(recorder, Told { ..share(1, [(100, :tuna)]), day: "2025-02-10" })

    totals = council.get("/totals/2024-02")
    expect totals.int_at("count") == 15 and totals.int_at("grounds.size") == 2
    expect totals.text_at("grounds.0.name") == "grounds 1" and totals.int_at("grounds.0.trips") == 2
    expect totals.json_at("grounds.0.catch") == `[{"fish_id":2,"count":6},{"fish_id":6,"count":8}]`
    expect totals.json_at("grounds.0.has_disagreements") == "false"
    for empty in ["2024-03", "0001-01", "9999-12"] {
      expect council.get("/totals/{empty}").json_at("grounds") == "[]"
    }

    expect council.get("/totals/2024-13").status() == 404
  })
}

test "a merge counts the fish once and marks a disagreement, and separating restores the totals" {
  with_server(() => {
    recorder = set_up()
    parts =
      [boat_total(1, [(10, :tuna)]), share(2, [(12, :tuna)])].map(told => enter(recorder, told))
    apart = recorder.get("/totals/2027-02")
    expect apart.int_at("count") == 22 and apart.int_at("open_suggestions") == 1

    merged = village.merge(recorder, parts).int_at("id")
    together = recorder.get("/totals/2027-02")
    expect together.int_at("count") == 10 and together.int_at("open_suggestions") == 0
    expect together.json_at("grounds.0.has_disagreements") == "true"
    expect together.int_at("grounds.0.disputed.0.trip_id") == merged
    expect together.int_at("grounds.0.disputed.0.disagreements.0.difference") == 2

    _ = village.separate(recorder, merged)
    expect recorder.get("/totals/2027-02").body == apart.body
  })
}

test "a trip that's told in two months is counted in one, and marked in both" {
  with_server(() => {
    recorder = set_up()
    evening = enter(recorder, Told { ..share(2, [(4, :tuna)]), day: "2026-12-31", ground: 2 })
    morning = enter(recorder, Told { ..boat_total(1, [(10, :tuna)]), day: "2027-01-01" })
    merged = village.merge(recorder, [evening, morning]).int_at("id")

    (december, january) = (recorder.get("/totals/2026-12"), recorder.get("/totals/2027-01"))
    expect december.int_at("count") == 0 and december.int_at("grounds.0.ground_id") == 2
    expect december.json_at("grounds.0.counted_elsewhere") == "[{merged}]"
    expect december.json_at("grounds.0.has_disagreements") == "true"
    expect january.int_at("count") == 10 and january.int_at("grounds.size") == 1
    expect january.int_at("grounds.0.disputed.0.disagreements.size") == 2
  })
}

test "the council is told of a trip that has only shares, on the ground where it's counted" {
  with_server(() => {
    (recorder, council) = (set_up(), add_account("elder", "council"))
    _ = enter(recorder, boat_total(1, [(10, :tuna)]))
    _ = enter(recorder, share(1, [(2, :tuna)]))
    parts = [
      Told { ..share(1, [(6, :tuna)]), ground: 2 },
      Told { ..share(2, [(4, :tuna)]), ground: 3 },
    ]
    _ = village.merge(recorder, parts.map(told => enter(recorder, told)))

    totals = council.get("/totals/2027-02")
    expect totals.json_at("grounds.0.doubtful")
      == `[{"trip_id":2,"count":2,"doubts":["shares_only"]}]`
    expect totals.json_at("grounds.0.has_disagreements") == "false"
    expect totals.json_at("grounds.1.doubtful")
      == `[{"trip_id":5,"count":10,"doubts":["disagreement","shares_only"]}]`
    expect totals.json_at("grounds.2.doubtful") == "[]"
  })
}

// Makes a trip with every kind of disagreement, an open suggestion and a withdrawn report.
fn enter_dispute(recorder: TestClient, skipper: Int, hand: Int, boat: Int, note: Str) -> Reply {
  parts = [
    boat_total(skipper, [(10, :tuna)]),
    boat_total(hand, [(9, :tuna)]),
    share(skipper, [(2, :snapper)]),
    share(hand, [(12, :tuna)]),
    Told { ..share(hand, [(1, :tuna)]), ground: 2, day: "2027-01-31" },
    share(skipper, []),
    share(hand, []),
  ].map(told => enter(recorder, Told { ..told, boat, note }))

  _ = village.withdraw(recorder, parts[6])
  village.merge(recorder, parts[..5])
}

test "the council can't tell which fishers or boat made a catch, or what was noted" {
  set_time_limit(5m)
  two_worlds.run(with_server, worlds => {
    (recorder, council) = (set_up(), add_account("elder", "council"))
    _ = worlds.secretly_either(
      owner: recorder,
      outsiders: [council, anonymous()],
      () => enter_dispute(recorder, skipper: 1, hand: 2, boat: 1, note: "by the pass"),
      () => enter_dispute(recorder, skipper: 3, hand: 1, boat: 2, note: "unsure"),
    )
    worlds.also_get(["/totals/2027-01", "/totals/2027-02"])
  })
}
