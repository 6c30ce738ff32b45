import keys
import server/scenarios { Reply, TestClient, anonymous }
import server/two_worlds
import ./comparing
import ./lockstep
import ./model { Model }
import ./moves { Move, Proposal, Telling, months }
import ./replies
import ./village {
  Ruling, Told, add_account, boat_total, enter, refusal, ruling, set_up, settle, share, with_server,
}

with scenarios
with Keys, keys.KeyChecks = village.fake_keys()

test "a month has its first and last days, and a total for each ground" {
  with_server(() => {
    (recorder, council) = (set_up(), add_account("elder", "council"))
    _ = enter(recorder, Told { ..share(1, [(100, :tuna)]), day: "2024-01-31" })
    _ = enter(recorder, Told { ..share(1, [(1, :tuna)]), day: "2024-02-01", ground: 2 })
    _ = enter(recorder, Told { ..share(1, [(2, :tuna)]), day: "2024-02-10" })
    _ = enter(recorder, Told { ..share(1, [(8, :snapper), (4, :tuna)]), day: "2024-02-29" })
    _ = enter(recorder, Told { ..share(1, [(100, :tuna)]), day: "2025-02-10" })

    totals = council.get("/totals/2024-02")
    expect totals.int_at("count") == 15 and totals.int_at("grounds.size") == 2
    expect totals.text_at("grounds.0.name") == "grounds 1" and totals.int_at("grounds.0.trips") == 2
    expect totals.json_at("grounds.0.catch") == `[{"fish_id":2,"count":6},{"fish_id":6,"count":8}]`
    expect totals.json_at("grounds.0.has_disagreements") == "false"
    for empty in ["2024-03", "0001-01", "9999-12"] {
      expect council.get("/totals/{empty}").json_at("grounds") == "[]"
    }

    expect council.get("/totals/2024-13").status() == 404
  })
}

test "a merge counts the fish once and marks a disagreement, and separating restores the totals" {
  with_server(() => {
    recorder = set_up()
    parts =
      [boat_total(1, [(10, :tuna)]), share(2, [(12, :tuna)])].map(told => enter(recorder, told))
    apart = recorder.get("/totals/2027-02")
    expect apart.int_at("count") == 22 and apart.int_at("open_suggestions") == 1

    merged = village.merge(recorder, parts).int_at("id")
    together = recorder.get("/totals/2027-02")
    expect together.int_at("count") == 10 and together.int_at("open_suggestions") == 0
    expect together.json_at("grounds.0.has_disagreements") == "true"
    expect together.int_at("grounds.0.disputed.0.trip_id") == merged
    expect together.int_at("grounds.0.disputed.0.disagreements.0.difference") == 2

    _ = village.separate(recorder, merged)
    expect recorder.get("/totals/2027-02").body == apart.body
  })
}

test "a trip that's told in two months is counted in one, and marked in both" {
  with_server(() => {
    recorder = set_up()
    evening = enter(recorder, Told { ..share(2, [(4, :tuna)]), day: "2026-12-31", ground: 2 })
    morning = enter(recorder, Told { ..boat_total(1, [(10, :tuna)]), day: "2027-01-01" })
    merged = village.merge(recorder, [evening, morning]).int_at("id")

    (december, january) = (recorder.get("/totals/2026-12"), recorder.get("/totals/2027-01"))
    expect december.int_at("count") == 0 and december.int_at("grounds.0.ground_id") == 2
    expect december.json_at("grounds.0.counted_elsewhere") == "[{merged}]"
    expect december.json_at("grounds.0.has_disagreements") == "true"
    expect january.int_at("count") == 10 and january.int_at("grounds.size") == 1
    expect january.int_at("grounds.0.disputed.0.disagreements.size") == 2
  })
}

test "the council is told of a trip that has only shares, on the ground where it's counted" {
  with_server(() => {
    (recorder, council) = (set_up(), add_account("elder", "council"))
    _ = enter(recorder, boat_total(1, [(10, :tuna)]))
    _ = enter(recorder, share(1, [(2, :tuna)]))
    parts = [
      Told { ..share(1, [(6, :tuna)]), ground: 2 },
      Told { ..share(2, [(4, :tuna)]), ground: 3 },
    ]
    _ = village.merge(recorder, parts.map(told => enter(recorder, told)))

    totals = council.get("/totals/2027-02")
    expect totals.json_at("grounds.0.doubtful")
      == `[{"trip_id":2,"count":2,"doubts":["shares_only"]}]`
    expect totals.json_at("grounds.0.has_disagreements") == "false"
    expect totals.json_at("grounds.1.doubtful")
      == `[{"trip_id":5,"count":10,"doubts":["disagreement","shares_only"]}]`
    expect totals.json_at("grounds.2.doubtful") == "[]"
  })
}

test "the council is told of each settled trip, and of what its reports alone count" {
  with_server(() => {
    (recorder, council) = (set_up(), add_account("elder", "council"))
    a = village.enter_rounded_up(recorder)
    _ = settle(recorder, a, Ruling { ..ruling([(23, :reef_fish)]), reason: "Teina rounded up" })
    a_mark = `{"trip_id":4,"count":23,"reported_count":25,"disagreements":`
      + `[{"problem":"boat_totals_differ","report_ids":[1,2],"difference":3}]}`

    first = council.get("/totals/2026-12")
    expect first.int_at("count") == 23 and first.json_at("grounds.0.settled") == "[{a_mark}]"
    expect first.json_at("grounds.0.has_disagreements") == "false"
    expect first.json_at("grounds.0.disputed") == "[]"
      and first.json_at("grounds.0.doubtful") == "[]"
    expect not first.contains("Teina")

    _ = village.reopen(recorder, a)
    expect council.get("/totals/2026-12").int_at("grounds.0.disputed.0.trip_id") == a
    _ = settle(recorder, a, Ruling {})

    shares = [share(1, [(6, :reef_fish)]), share(2, [(4, :reef_fish)])]
    b = village.enter_trip(recorder, shares.map(told => Told { ..told, day: "2026-12-10" }))
    expect village.listed(recorder, "doubtful=true") == [b]
    expect village.listed(recorder, "flagged=true").is_empty()
    second = council.get("/totals/2026-12")
    expect second.int_at("count") == 35 and second.json_at("grounds.0.has_disagreements") == "false"
    expect second.json_at("grounds.0.doubtful")
      == `[{"trip_id":7,"count":10,"doubts":["shares_only"]}]`

    _ = settle(recorder, b, ruling([(30, :reef_fish)]))
    third = council.get("/totals/2026-12")
    expect third.int_at("count") == 55 and third.json_at("grounds.0.doubtful") == "[]"
    expect third.int_at("grounds.0.settled.0.trip_id") == a
    expect third.json_at("grounds.0.settled.1")
      == `{"trip_id":7,"count":30,"reported_count":10,"disagreements":[]}`
  })
}

test "a settled trip is counted in its settled month and ground, and named in the others" {
  with_server(() => {
    recorder = set_up()
    id = village.enter_overnight(recorder)
    expect replies.totals(recorder, "2026-10").count == 12
    expect refusal(settle(recorder, id, Ruling { day: "2026-11-02" })) == "400 not_told"

    trip = settle(recorder, id, Ruling { day: "2026-11-01", ground: 2 })
    expect trip.text_at("day") == "2026-11-01" and trip.int_at("ground_id") == 2
    expect replies.totals(recorder, "2026-11").outline()
      == ["12 fish, 0 open", "ground 2: 12 in 1, 1 settled"]
    expect replies.totals(recorder, "2026-10").outline()
      == ["0 fish, 0 open", "ground 1: 0 in 0, [{id}] elsewhere"]

    // The day stays, though no report has this ground on it.
    _ = settle(recorder, id, Ruling { ground: 1 })
    expect replies.totals(recorder, "2026-11").outline()
      == ["12 fish, 0 open", "ground 1: 12 in 1, 1 settled", "ground 2: 0 in 0, [{id}] elsewhere"]
    expect replies.totals(recorder, "2026-10").outline()
      == ["0 fish, 0 open", "ground 1: 0 in 0, [{id}] elsewhere"]
  })
}

// ## One boat

fn reef_total(fisher: Int, count: Int, boat: Int, day: Str) -> Told {
  Told { ..boat_total(fisher, [(count, :reef_fish)]), boat, day }
}

test "a boat's month follows its own trips as they're merged, settled and withdrawn" {
  with_server(() => {
    recorder = set_up()
    (vaka_ura, moana) = ("2026-12?boat_id=1", "2026-12?boat_id=2")
    teinas = enter(recorder, reef_total(1, 20, boat: 1, day: "2026-12-05"))
    matas = enter(recorder, Told { ..share(2, [(5, :parrotfish)]), day: "2026-12-05" })
    _ = enter(recorder, reef_total(3, 12, boat: 2, day: "2026-12-05"))
    expect replies.totals(recorder, "2026-12").outline() == ["37 fish, 1 open", "ground 1: 37 in 3"]
    expect replies.totals(recorder, vaka_ura).outline() == ["25 fish, 1 open", "ground 1: 25 in 2"]
    expect recorder.get("/totals/{vaka_ura}").json_at("grounds.0.doubtful")
      == `[{"trip_id":2,"count":5,"doubts":["shares_only"]}]`
    moanas_first = recorder.get("/totals/{moana}")
    expect replies.totals(recorder, moana).outline() == ["12 fish, 0 open", "ground 1: 12 in 1"]
    expect moanas_first.json_at("grounds.0.doubtful") == "[]"

    _ = village.merge(recorder, [teinas, matas])
    expect replies.totals(recorder, vaka_ura).outline() == ["20 fish, 0 open", "ground 1: 20 in 1"]
    expect recorder.get("/totals/{vaka_ura}").json_at("grounds.0.catch")
      == `[{"fish_id":4,"count":15},{"fish_id":5,"count":5}]`
    expect recorder.get("/totals/{moana}").body == moanas_first.body
    expect replies.totals(recorder, "2026-12").count == 32

    b = enter(recorder, Told {
      ..share(3, [(4, :reef_fish)]),
      boat: 2,
      ground: 2,
      day: "2026-12-10",
    })

    expect replies.totals(recorder, moana).outline()
      == ["16 fish, 0 open", "ground 1: 12 in 1", "ground 2: 4 in 1"]
    expect recorder.get("/totals/{moana}").int_at("grounds.1.doubtful.0.trip_id") == b
    _ = settle(recorder, b, ruling([(9, :reef_fish)]))
    expect replies.totals(recorder, moana).outline()
      == ["21 fish, 0 open", "ground 1: 12 in 1", "ground 2: 9 in 1, 1 settled"]
    expect recorder.get("/totals/{moana}").json_at("grounds.1.settled")
      == `[{"trip_id":5,"count":9,"reported_count":4,"disagreements":[]}]`
    expect replies.totals(recorder, vaka_ura).outline() == ["20 fish, 0 open", "ground 1: 20 in 1"]
    expect replies.totals(recorder, "2026-12").count == 41

    c = village.enter_trip(recorder, [
      reef_total(1, 10, boat: 1, day: "2026-11-30"),
      reef_total(2, 8, boat: 1, day: "2026-12-01"),
    ])
    november = recorder.get("/totals/2026-11?boat_id=1")
    expect november.int_at("count") == 10 and november.int_at("grounds.0.disputed.0.trip_id") == c
    (own, other) = (recorder.get("/totals/{vaka_ura}"), recorder.get("/totals/{moana}"))
    expect own.int_at("count") == 20 and own.json_at("grounds.0.counted_elsewhere") == "[{c}]"
    expect own.json_at("grounds.0.has_disagreements") == "true"
    expect other.json_at("grounds.0.counted_elsewhere") == "[]"
    expect other.json_at("grounds.0.has_disagreements") == "false"
    expect replies.totals(recorder, "2026-11?boat_id=2").outline() == ["0 fish, 0 open"]

    _ = village.reopen(recorder, b)
    _ = village.withdraw(recorder, b)
    expect replies.totals(recorder, moana).outline() == ["12 fish, 0 open", "ground 1: 12 in 1"]
    expect recorder.get("/totals/2026-12?boat_id=3").body
      == `{"month":"2026-12","boat_id":3,"count":0,"open_suggestions":0,"grounds":[]}`
    whole = recorder.get("/totals/2026-12")
    expect whole.int_at("count") == 32 and not whole.contains("boat_id")
  })
}

test "a boat_id that isn't a registered boat's number is refused" {
  with_server(() => {
    recorder = set_up()
    for id in ["999", "abc", "", "0", "-1", "1.5", "9223372036854775807", "9223372036854775808"] {
      reply = recorder.get("/totals/2026-12?boat_id={id}")
      expect reply.status() == 400 and reply.text_at("field") == "boat_id"
    }
  })
}

test "the council can't ask for one boat's month, or find out which boats are registered" {
  with_server(() => {
    (recorder, council) = (set_up(), add_account("elder", "council"))
    _ = enter(recorder, boat_total(1, [(10, :tuna)]))
    refused = [1, 2, 999].map(id => council.get("/totals/2027-02?boat_id={id}"))
    expect refused.all(reply => reply.status() == 403 and reply.body == refused[0].body)
    expect replies.totals(village.admin(), "2027-02?boat_id=1").count == 10
  })
}

test "a boat's month lists the ground where a trip is settled, though it's told in another month" {
  with_server(() => {
    recorder = set_up()
    id = village.enter_overnight(recorder)
    _ = settle(recorder, id, Ruling { day: "2026-11-01", ground: 1 })
    expect replies.totals(recorder, "2026-11?boat_id=1").outline()
      == ["12 fish, 0 open", "ground 1: 12 in 1, 1 settled", "ground 2: 0 in 0, [{id}] elsewhere"]
  })
}

test "each boat's totals agree with a plain model, and add up to the month's" (
  tellings: [Telling; 8],
  settled_at: Proposal,
  drawn: [Move; 14],
) {
  set_time_limit(5m)
  with_server(() => {
    recorder = set_up()
    var model = Model {}
    for at, telling in tellings { lockstep.enter(edit model, recorder, 1 + at / 4, telling) }

    // Every run starts with a merge for each boat, and an attempt to settle the second's.
    opening: List<Move> = [:merge(0, 0), :merge(3, 3), :settle(0, settled_at)]
    for move in opening + drawn {
      lockstep.make(edit model, recorder, move)
      for month in months { comparing.expect_boats(model, recorder, month) }
    }
  })
}

// ## What the council isn't shown

// Makes a trip with every kind of disagreement, an open suggestion, a withdrawn report and a
// settled trip, whose reason is the note.
fn enter_dispute(recorder: TestClient, skipper: Int, hand: Int, boat: Int, note: Str) -> Reply {
  parts = [
    boat_total(skipper, [(10, :tuna)]),
    boat_total(hand, [(9, :tuna)]),
    share(skipper, [(2, :snapper)]),
    share(hand, [(12, :tuna)]),
    Told { ..share(hand, [(1, :tuna)]), ground: 2, day: "2027-01-31" },
    share(skipper, []),
    share(hand, []),
  ].map(told => enter(recorder, Told { ..told, boat, note }))

  _ = village.withdraw(recorder, parts[6])
  _ = settle(recorder, parts[5], Ruling { ..ruling([(7, :tuna)]), reason: "said {note}" })
  village.merge(recorder, parts[..5])
}

test "the council can't tell which fishers or boat made a catch, or what was noted" {
  set_time_limit(5m)
  two_worlds.run(with_server, worlds => {
    (recorder, council) = (set_up(), add_account("elder", "council"))
    _ = worlds.secretly_either(
      owner: recorder,
      outsiders: [council, anonymous()],
      () => enter_dispute(recorder, skipper: 1, hand: 2, boat: 1, note: "by the pass"),
      () => enter_dispute(recorder, skipper: 3, hand: 1, boat: 2, note: "unsure"),
    )
    for outsider in [council, anonymous()] {
      _ = settle(outsider, 6, Ruling {})
      _ = village.reopen(outsider, 6)
    }

    for month in ["2027-01", "2027-02"] {
      worlds.also_get(["", "?boat_id=1", "?boat_id=2"].map(query => "/totals/{month}{query}"))
    }
  })
}
