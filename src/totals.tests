import keys
import server/scenarios { Reply, TestClient, anonymous }
import server/two_worlds
import ./village {
  Ruling, Told, add_account, boat_total, enter, ruling, set_up, settle, share, with_server,
}

with scenarios
with Keys, keys.KeyChecks = village.fake_keys()

test "a month has its first and last days, and a total for each ground" {
  with_server(() => {
    (recorder, council) = (set_up(), add_account("elder", "council"))
    _ = enter(recorder, Told { ..share(1, [(100, :tuna)]), day: "2024-01-31" })
    _ = enter(recorder, Told { ..share(1, [(1, :tuna)]), day: "2024-02-01", ground: 2 })
    _ = enter(recorder, Told { ..share(1, [(2, :tuna)]), day: "2024-02-10" })
    _ = enter(recorder, Told { ..share(1, [(8, :snapper), (4, :tuna)]), day: "2024-02-29" })
    _ = enter(recorder, Told { ..share(1, [(100, :tuna)]), day: "2025-02-10" })

    totals = council.get("/totals/2024-02")
    expect totals.int_at("count") == 15 and totals.int_at("grounds.size") == 2
    expect totals.text_at("grounds.0.name") == "grounds 1" and totals.int_at("grounds.0.trips") == 2
    expect totals.json_at("grounds.0.catch") == `[{"fish_id":2,"count":6},{"fish_id":6,"count":8}]`
    expect totals.json_at("grounds.0.has_disagreements") == "false"
    for empty in ["2024-03", "0001-01", "9999-12"] {
      expect council.get("/totals/{empty}").json_at("grounds") == "[]"
    }

    expect council.get("/totals/2024-13").status() == 404
  })
}

test "a merge counts the fish once and marks a disagreement, and separating restores the totals" {
  with_server(() => {
    recorder = set_up()
    parts =
      [boat_total(1, [(10, :tuna)]), share(2, [(12, :tuna)])].map(told => enter(recorder, told))
    apart = recorder.get("/totals/2027-02")
    expect apart.int_at("count") == 22 and apart.int_at("open_suggestions") == 1

    merged = village.merge(recorder, parts).int_at("id")
    together = recorder.get("/totals/2027-02")
    expect together.int_at("count") == 10 and together.int_at("open_suggestions") == 0
    expect together.json_at("grounds.0.has_disagreements") == "true"
    expect together.int_at("grounds.0.disputed.0.trip_id") == merged
    expect together.int_at("grounds.0.disputed.0.disagreements.0.difference") == 2

    _ = village.separate(recorder, merged)
    expect recorder.get("/totals/2027-02").body == apart.body
  })
}

test "a trip that's told in two months is counted in one, and marked in both" {
  with_server(() => {
    recorder = set_up()
    evening = enter(recorder, Told { ..share(2, [(4, :tuna)]), day: "2026-12-31", ground: 2 })
    morning = enter(recorder, Told { ..boat_total(1, [(10, :tuna)]), day: "2027-01-01" })
    merged = village.merge(recorder, [evening, morning]).int_at("id")

    (december, january) = (recorder.get("/totals/2026-12"), recorder.get("/totals/2027-01"))
    expect december.int_at("count") == 0 and december.int_at("grounds.0.ground_id") == 2
    expect december.json_at("grounds.0.counted_elsewhere") == "[{merged}]"
    expect december.json_at("grounds.0.has_disagreements") == "true"
    expect january.int_at("count") == 10 and january.int_at("grounds.size") == 1
    expect january.int_at("grounds.0.disputed.0.disagreements.size") == 2
  })
}

test "the council is told of a trip that has only shares, on the ground where it's counted" {
  with_server(() => {
    (recorder, council) = (set_up(), add_account("elder", "council"))
    _ = enter(recorder, boat_total(1, [(10, :tuna)]))
    _ = enter(recorder, share(1, [(2, :tuna)]))
    parts = [
      Told { ..share(1, [(6, :tuna)]), ground: 2 },
      Told { ..share(2, [(4, :tuna)]), ground: 3 },
    ]
    _ = village.merge(recorder, parts.map(told => enter(recorder, told)))

    totals = council.get("/totals/2027-02")
    expect totals.json_at("grounds.0.doubtful")
      == `[{"trip_id":2,"count":2,"doubts":["shares_only"]}]`
    expect totals.json_at("grounds.0.has_disagreements") == "false"
    expect totals.json_at("grounds.1.doubtful")
      == `[{"trip_id":5,"count":10,"doubts":["disagreement","shares_only"]}]`
    expect totals.json_at("grounds.2.doubtful") == "[]"
  })
}

test "the council is told of each settled trip, and of what its reports alone count" {
  with_server(() => {
    (recorder, council) = (set_up(), add_account("elder", "council"))
    a = village.enter_rounded_up(recorder)
    _ = settle(recorder, a, Ruling { ..ruling([(23, :reef_fish)]), reason: "Teina rounded up" })
    a_mark = `{"trip_id":4,"count":23,"reported_count":25,"disagreements":`
      + `[{"problem":"boat_totals_differ","report_ids":[1,2],"difference":3}]}`

    first = council.get("/totals/2026-12")
    expect first.int_at("count") == 23 and first.json_at("grounds.0.settled") == "[{a_mark}]"
    expect first.json_at("grounds.0.has_disagreements") == "false"
    expect first.json_at("grounds.0.disputed") == "[]"
      and first.json_at("grounds.0.doubtful") == "[]"
    expect not first.contains("Teina")

    _ = village.reopen(recorder, a)
    expect council.get("/totals/2026-12").int_at("grounds.0.disputed.0.trip_id") == a
    _ = settle(recorder, a, Ruling {})

    shares = [share(1, [(6, :reef_fish)]), share(2, [(4, :reef_fish)])]
    b = village.enter_trip(recorder, shares.map(told => Told { ..told, day: "2026-12-10" }))
    expect village.listed(recorder, "doubtful=true") == [b]
    expect village.listed(recorder, "flagged=true").is_empty()
    second = council.get("/totals/2026-12")
    expect second.int_at("count") == 35 and second.json_at("grounds.0.has_disagreements") == "false"
    expect second.json_at("grounds.0.doubtful")
      == `[{"trip_id":7,"count":10,"doubts":["shares_only"]}]`

    _ = settle(recorder, b, ruling([(30, :reef_fish)]))
    third = council.get("/totals/2026-12")
    expect third.int_at("count") == 55 and third.json_at("grounds.0.doubtful") == "[]"
    expect third.int_at("grounds.0.settled.0.trip_id") == a
    expect third.json_at("grounds.0.settled.1")
      == `{"trip_id":7,"count":30,"reported_count":10,"disagreements":[]}`
  })
}

test "a settled trip is counted in its settled month and ground, and named in the others" {
  with_server(() => {
    recorder = set_up()
    id = village.enter_trip(recorder, [
      Told { ..boat_total(1, [(12, :reef_fish)]), day: "2026-10-31" },
      Told { ..share(2, [(3, :reef_fish)]), day: "2026-11-01", ground: 2 },
    ])
    expect recorder.get("/totals/2026-10").int_at("count") == 12
    expect settle(recorder, id, Ruling { day: "2026-11-02" }).text_at("code") == "not_told"

    trip = settle(recorder, id, Ruling { day: "2026-11-01", ground: 2 })
    expect trip.text_at("day") == "2026-11-01" and trip.int_at("ground_id") == 2
    expect lines_in(recorder, "2026-11") == ["ground 2: 12 fish, 1 settled, [] elsewhere"]
    expect lines_in(recorder, "2026-10") == ["ground 1: 0 fish, 0 settled, [{id}] elsewhere"]

    // The ground goes back to the reports' own, though no report has it on that day.
    _ = settle(recorder, id, Ruling { day: "2026-11-01" })
    expect lines_in(recorder, "2026-11") == [
      "ground 1: 12 fish, 1 settled, [] elsewhere",
      "ground 2: 0 fish, 0 settled, [{id}] elsewhere",
    ]
    expect lines_in(recorder, "2026-10") == ["ground 1: 0 fish, 0 settled, [{id}] elsewhere"]
  })
}

// Describes each ground of a month that should have no disagreements.
fn lines_in(reader: TestClient, month: Str) -> List<Text> {
  totals = reader.get("/totals/{month}")
  List.filled_by(totals.int_at("grounds.size"), at => {
    ground = "grounds.{at}"
    expect totals.json_at("{ground}.has_disagreements") == "false"
    (id, count) = (totals.int_at("{ground}.ground_id"), totals.int_at("{ground}.count"))
    settled = totals.int_at("{ground}.settled.size")
    elsewhere = totals.json_at("{ground}.counted_elsewhere")
    "ground {id}: {count} fish, {settled} settled, {elsewhere} elsewhere"
  })
}

// Makes a trip with every kind of disagreement, an open suggestion, a withdrawn report and a
// settled trip, whose reason is the note.
fn enter_dispute(recorder: TestClient, skipper: Int, hand: Int, boat: Int, note: Str) -> Reply {
  parts = [
    boat_total(skipper, [(10, :tuna)]),
    boat_total(hand, [(9, :tuna)]),
    share(skipper, [(2, :snapper)]),
    share(hand, [(12, :tuna)]),
    Told { ..share(hand, [(1, :tuna)]), ground: 2, day: "2027-01-31" },
    share(skipper, []),
    share(hand, []),
  ].map(told => enter(recorder, Told { ..told, boat, note }))

  _ = village.withdraw(recorder, parts[6])
  _ = settle(recorder, parts[5], Ruling { ..ruling([(7, :tuna)]), reason: "said {note}" })
  village.merge(recorder, parts[..5])
}

test "the council can't tell which fishers or boat made a catch, or what was noted" {
  set_time_limit(5m)
  two_worlds.run(with_server, worlds => {
    (recorder, council) = (set_up(), add_account("elder", "council"))
    _ = worlds.secretly_either(
      owner: recorder,
      outsiders: [council, anonymous()],
      () => enter_dispute(recorder, skipper: 1, hand: 2, boat: 1, note: "by the pass"),
      () => enter_dispute(recorder, skipper: 3, hand: 1, boat: 2, note: "unsure"),
    )
    for outsider in [council, anonymous()] {
      _ = settle(outsider, 6, Ruling {})
      _ = village.reopen(outsider, 6)
    }

    worlds.also_get(["/totals/2027-01", "/totals/2027-02"])
  })
}
