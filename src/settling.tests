import keys
import tasks
import server/scenarios { Reply, TestClient }
import server/test_db
import ./comparing
import ./lockstep
import ./model { Model }
import ./moves { Move, Stated, Telling }
import ./replies { ShownLine }
import ./village {
  Ruling, Told, boat_total, enter, refusal, reopen, ruling, set_up, settle, share, with_server,
}

with scenarios
with Keys, keys.KeyChecks = village.fake_keys()

test "a settled trip counts the crew's answer, and still shows what its reports say" {
  with_server(() => {
    recorder = set_up()
    id = village.enter_rounded_up(recorder)
    before = recorder.get("/trips/{id}")
    expect before.int_at("count") == 25 and before.json_at("doubts") == `["disagreement"]`
    expect before.json_at("is_settled") == "false" and before.json_at("settlements") == "[]"

    trip = settle(recorder, id, Ruling { ..ruling([(23, :reef_fish)]), reason: "Teina rounded up" })
    expect trip.status() == 200 and trip.body == recorder.get("/trips/{id}").body
    expect trip.json_at("is_settled") == "true" and trip.json_at("doubts") == "[]"
    expect trip.int_at("count") == 23 and trip.int_at("reported_count") == 25
    expect trip.json_at("catch") == `[{"fish_id":4,"count":18},{"fish_id":5,"count":5}]`
    expect trip.json_at("disagreements")
      == `[{"problem":"boat_totals_differ","report_ids":[1,2],"difference":3}]`
    for at in 0..3 { expect trip.text_at("reports.{at}.treatment") == "settled" }

    expect trip.json_at("settlements.0.catch") == `[{"fish_id":4,"count":23}]`
    expect trip.text_at("settlements.0.day") == "2026-12-05"
    expect trip.int_at("settlements.0.ground_id") == 1
    expect trip.text_at("settlements.0.reason") == "Teina rounded up"
    expect trip.int_at("settlements.0.recorded_by") == 2
    expect trip.text_at("settlements.0.recorded_at").starts_with("2027-03-01T")

    for filter in ["flagged", "doubtful"] {
      expect village.listed(recorder, "{filter}=true").is_empty()
      expect village.listed(recorder, "{filter}=false") == [id]
    }
  })
}

test "a catch that the shares don't fit in is refused, unless they're overruled" {
  with_server(() => {
    recorder = set_up()
    id = village.enter_rounded_up(recorder)
    before = settle(recorder, id, ruling([(23, :reef_fish)])).body
    for unfit in [ruling([(4, :reef_fish)]), ruling([(23, :tuna)]), ruling([])] {
      expect refusal(settle(recorder, id, unfit)) == "409 shares_dont_fit"
      expect recorder.get("/trips/{id}").body == before
    }

    overruled = settle(recorder, id, Ruling { ..ruling([(4, :reef_fish)]), overrule: true })
    expect overruled.json_at("catch") == `[{"fish_id":4,"count":4}]`
    needless = settle(recorder, id, Ruling { ..ruling([(6, :reef_fish)]), overrule: true })
    expect needless.json_at("catch") == `[{"fish_id":4,"count":1},{"fish_id":5,"count":5}]`
    expect settle(recorder, id, Ruling { ..ruling([]), overrule: true }).int_at("count") == 0
  })
}

test "the shares have to fit in the default catch too" {
  with_server(() => {
    recorder = set_up()
    id = village.enter_trip(recorder, [boat_total(1, [(10, :tuna)]), share(2, [(12, :tuna)])])
    expect refusal(settle(recorder, id, Ruling {})) == "409 shares_dont_fit"
    expect settle(recorder, id, Ruling { overrule: true }).int_at("count") == 10
  })
}

test "a settlement needs a recorder, a reason, a current trip and a catch that a report could have" {
  with_server(() => {
    (recorder, council) = (set_up(), village.add_account("elder", "council"))
    id = enter(recorder, share(2, [(2, :reef_fish)]))
    before = recorder.get("/trips/{id}").body
    expect recorder.post("/trips/{id}/settle", `{}`).status() == 400
    for bad in [
      Ruling { reason: "" },
      Ruling { reason: "é".repeat(501) },
      ruling([(0, :reef_fish)]),
      ruling([(1_000_001, :reef_fish)]),
    ] {
      expect settle(recorder, id, bad).status() == 400
    }

    too_long = settle(recorder, id, ruling(List.filled(51, (1, :reef_fish))))
    expect too_long.status() == 400 and too_long.text_at("field") == "catch"

    unknown_fish = `{"reason":"asked","catch":[{"fish_id":1,"count":9},{"fish_id":99,"count":1}]}`
    expect recorder.post("/trips/{id}/settle", unknown_fish).text_at("field") == "catch[1].fish_id"
    for untold in [Ruling { day: "2027-02-11" }, Ruling { ground: 2 }, Ruling { ground: 99 }] {
      expect refusal(settle(recorder, id, untold)) == "400 not_told"
    }

    expect settle(council, id, Ruling {}).status() == 403
    expect settle(recorder, 99, Ruling {}).status() == 404
    expect recorder.get("/trips/{id}").body == before

    expect village.withdraw(recorder, id).status() == 204
    expect refusal(settle(recorder, id, Ruling {})) == "409 not_current"
  })
}

test "a trip takes 20 settlements, and lists them oldest first" {
  with_server(() => {
    recorder = set_up()
    id = enter(recorder, share(1, []))
    for count in 1..=20 {
      expect settle(recorder, id, ruling([(count, :tuna)])).int_at("count") == count
    }

    expect refusal(settle(recorder, id, Ruling {})) == "409 too_many_settlements"
    trip = recorder.get("/trips/{id}")
    expect trip.int_at("count") == 20 and trip.int_at("settlements.size") == 20
    for at in 0..20 {
      expect trip.int_at("settlements.{at}.catch.0.count") == at + 1
    }

    expect reopen(recorder, id).status() == 204
    expect refusal(settle(recorder, id, Ruling {})) == "409 too_many_settlements"
  })
}

test "a settlement is refused for its lines, then the limit, then its day, and then the shares" {
  with_server(() => {
    recorder = set_up()
    id = village.enter_trip(recorder, [
      boat_total(1, [(20, :reef_fish)]),
      share(2, [(5, :parrotfish)]),
      share(2, [(5, :snapper)]),
    ])

    untold_and_unfit = Ruling { ..ruling([(1, :tuna)]), day: "2027-02-11" }
    expect refusal(settle(recorder, id, untold_and_unfit)) == "400 not_told"
    for _ in 1..=20 { expect settle(recorder, id, Ruling {}).status() == 200 }
    expect refusal(settle(recorder, id, untold_and_unfit)) == "409 too_many_settlements"
    repeated = ruling([(1, :tuna), (2, :reef_fish), (3, :tuna)])
    expect refusal(settle(recorder, id, repeated)) == "400 repeated_fish"
    expect replies.totals(recorder, "2027-02").count == 20
  })
}

test "reopening brings back the reports' own count, and keeps the settlements" {
  with_server(() => {
    recorder = set_up()
    id = village.enter_rounded_up(recorder)
    (before, totals) = (recorder.get("/trips/{id}"), recorder.get("/totals/2026-12").body)
    _ = settle(recorder, id, ruling([(23, :reef_fish)]))
    history = settle(recorder, id, Ruling { ..ruling([(4, :reef_fish)]), overrule: true })
      .json_at("settlements")

    expect reopen(recorder, id).status() == 204
    after = recorder.get("/trips/{id}")
    expect after.int_at("count") == 25 and after.int_at("settlements.size") == 2
    expect after.body.replace(history, "[]") == before.body
    expect village.listed(recorder, "flagged=true") == [id]
    expect recorder.get("/totals/2026-12").body == totals
    expect refusal(reopen(recorder, id)) == "409 not_settled"

    again = settle(recorder, id, Ruling {})
    expect again.json_at("catch") == `[{"fish_id":4,"count":20},{"fish_id":5,"count":5}]`
    expect again.json_at("settlements.2.catch") == again.json_at("catch")
    expect again.int_at("settlements.size") == 3
  })
}

test "a withdrawn trip keeps its settlement, but isn't counted and can't be reopened" {
  with_server(() => {
    (recorder, council) = (set_up(), village.add_account("elder", "council"))
    id = enter(recorder, Told { ..share(2, [(2, :reef_fish)]), day: "2026-09-09" })
    history = settle(recorder, id, ruling([(9, :reef_fish)])).json_at("settlements")
    expect replies.totals(council, "2026-09").count == 9
    expect reopen(council, id).status() == 403 and reopen(recorder, 99).status() == 404

    expect reopen(recorder, id).status() == 204
    expect village.withdraw(recorder, id).status() == 204
    totals = council.get("/totals/2026-09")
    expect totals.int_at("count") == 0 and totals.json_at("grounds") == "[]"
    expect refusal(reopen(recorder, id)) == "409 not_current"
    expect recorder.get("/trips/{id}").json_at("settlements") == history
  })
}

// ## Settling again

test "settling again keeps whatever is left out, until the trip is reopened" {
  with_server(() => {
    recorder = set_up()
    id = village.enter_overnight(recorder)
    _ = settle(recorder, id, Ruling { ..ruling([(30, :reef_fish)]), day: "2026-11-01" })
    expect replies.totals(recorder, "2026-11").landed()
      == [(1, 27, :reef_fish), (1, 3, :parrotfish)]

    moved = settle(recorder, id, Ruling { ground: 2 })
    expect moved.int_at("count") == 30
    expect replies.totals(recorder, "2026-11").landed()
      == [(2, 27, :reef_fish), (2, 3, :parrotfish)]
    expect replies.totals(recorder, "2026-10").count == 0
    expect moved.json_at("settlements.1.catch") == `[{"fish_id":4,"count":30}]`
    expect moved.text_at("settlements.1.day") == "2026-11-01"
    expect moved.int_at("settlements.1.ground_id") == 2

    _ = reopen(recorder, id)
    _ = settle(recorder, id, Ruling {})
    expect replies.totals(recorder, "2026-10").landed() == [(1, 9, :reef_fish), (1, 3, :parrotfish)]
    expect replies.totals(recorder, "2026-11").count == 0
  })
}

test "settling again doesn't keep the overruling or the reason" {
  with_server(() => {
    recorder = set_up()
    id = village.enter_overnight(recorder)
    _ = settle(recorder, id, Ruling { ..ruling([(10, :tuna)]), overrule: true })
    expect refusal(settle(recorder, id, Ruling { day: "2026-11-01" })) == "409 shares_dont_fit"
    expect recorder.post("/trips/{id}/settle", `{"overrule":true}`).text_at("field") == "reason"
    expect replies.totals(recorder, "2026-10").count == 10

    _ = settle(recorder, id, Ruling { day: "2026-11-01", overrule: true })
    expect replies.totals(recorder, "2026-11").landed() == [(1, 10, :tuna)]
    expect replies.totals(recorder, "2026-10").count == 0
  })
}

// ## Merging

test "a merge sets a settlement aside, and separating brings back just that one" {
  with_server(() => {
    recorder = set_up()
    _ = settle(recorder, village.enter_rounded_up(recorder), Ruling {})
    shares = [(1, 6), (2, 4), (3, 7)].map(((fisher, count)) => Told {
      ..share(fisher, [(count, :reef_fish)]),
      day: "2026-12-10",
    })

    b = village.enter_trip(recorder, shares[..2])
    settled = settle(recorder, b, ruling([(30, :reef_fish)])).body
    c = enter(recorder, shares[2])
    apart = recorder.get("/totals/2026-12")
    expect apart.int_at("count") == 62

    suggested = recorder.get("/suggestions")
    expect suggested.json_at("items.0.trip_ids") == "[{b},{c}]"
    expect suggested.int_at("items.0.count_apart") == 37
    expect suggested.int_at("items.0.count_if_merged") == 17

    merged = village.merge(recorder, [b, c])
    d = merged.int_at("id")
    expect merged.int_at("count") == 17 and merged.json_at("settlements") == "[]"
    expect merged.json_at("doubts") == `["shares_only","settled_part"]`
    expect replies.totals(recorder, "2026-12").count == 42
    expect refusal(settle(recorder, b, Ruling {})) == "409 not_current"
    expect refusal(reopen(recorder, b)) == "409 not_current"

    _ = settle(recorder, d, ruling([(31, :reef_fish)]))
    expect replies.totals(recorder, "2026-12").count == 56
    expect reopen(recorder, d).status() == 204
    expect village.separate(recorder, d).status() == 200
    expect recorder.get("/trips/{b}").body == settled
    late = recorder.get("/trips/{c}")
    expect late.int_at("count") == 7 and late.json_at("is_settled") == "false"
    expect recorder.get("/totals/2026-12").body == apart.body
    expect recorder.get("/trips/{d}").int_at("settlements.0.catch.0.count") == 31
  })
}

test "a settled part is a doubt however many merges back it is, but a reopened one isn't" {
  is_reopened = each(false, true)
  with_server(() => {
    recorder = set_up()
    parts = List.filled_by(4, _ => enter(recorder, boat_total(1, [(9, :tuna)])))
    _ = settle(recorder, parts[0], ruling([(8, :tuna)]))
    if is_reopened { _ = reopen(recorder, parts[0]) }

    var id = parts[0]
    for part in parts[1..] {
      id = village.merge(recorder, [id, part]).int_at("id")
      expect settle(recorder, id, Ruling {}).json_at("doubts") == "[]"
      _ = reopen(recorder, id)
      expect recorder.get("/trips/{id}").json_at("doubts")
        == if is_reopened { "[]" } else { `["settled_part"]` }
      expect village.listed(recorder, "doubtful=true") == if is_reopened { [] } else { [id] }
    }
  })
}

test "a separated trip keeps its doubt about a settled part, even once that part is reopened" {
  with_server(() => {
    recorder = set_up()
    parts = [boat_total(1, [(10, :reef_fish)]), share(2, [(4, :reef_fish)])].map(
      told => enter(recorder, told)
    )
    _ = settle(recorder, parts[1], ruling([(12, :reef_fish)]))
    id = village.merge(recorder, parts).int_at("id")
    _ = village.separate(recorder, id)
    expect replies.totals(recorder, "2027-02").count == 22
    _ = reopen(recorder, parts[1])
    expect replies.totals(recorder, "2027-02").count == 14

    trip = recorder.get("/trips/{id}")
    expect trip.text_at("state") == "separated" and trip.int_at("count") == 10
    expect trip.json_at("doubts") == `["settled_part"]`
    expect village.listed(recorder, "state=separated&doubtful=true") == [id]
    expect village.merge(recorder, parts).json_at("doubts") == "[]"
  })
}

// ## Several at once

test "a merge knows of a settlement or a reopening that races it, in any order of tasks" {
  set_time_limit(5m)
  was_settled = each(false, true)
  with_server(() => {
    recorder = set_up()
    parts = [1, 2].map(fisher => enter(recorder, boat_total(fisher, [(3, :tuna)])))
    if was_settled { _ = settle(recorder, parts[0], Ruling {}) }
    raced = simulate(only: [], () => tasks.map_index(2, at => {
      if at == 0 { return village.merge(recorder, parts) }
      if was_settled { reopen(recorder, parts[0]) } else { settle(recorder, parts[0], Ruling {}) }
    }))

    came_first = raced[1].status() == if was_settled { 204 } else { 200 }
    expect came_first or refusal(raced[1]) == "409 not_current"
    is_settled = was_settled != came_first
    expect recorder.get("/trips/{parts[0]}").json_at("is_settled") == "{is_settled}"
    expect raced[0].json_at("doubts") == if is_settled { `["settled_part"]` } else { "[]" }
  })
}

test "a settlement that races a separation or a withdrawal is counted or refused, and never lost" {
  set_time_limit(5m)
  is_merged = each(false, true)
  with_server(() => {
    recorder = set_up()
    told = boat_total(1, [(3, :tuna)])
    id = if is_merged { village.enter_trip(recorder, [told, told]) } else { enter(recorder, told) }
    raced = simulate(only: [], () => tasks.map_index(2, at => {
      if at == 0 { return settle(recorder, id, ruling([(9, :tuna)])) }
      if is_merged { return village.separate(recorder, id) }
      village.withdraw_report(recorder, id, report_id: 1)
    }))

    count = replies.totals(recorder, "2027-02").count
    if raced[0].status() == 200 {
      expect refusal(raced[1]) == "409 settled" and count == 9
    } else {
      expect refusal(raced[0]) == "409 not_current" and count == if is_merged { 6 } else { 0 }
    }
  })
}

test "when recorders settle a trip at once, it takes only as many as it has room for" {
  with_server(() => {
    recorder = set_up()
    id = enter(recorder, share(1, []))
    for _ in 0..18 { _ = settle(recorder, id, Ruling {}) }
    raced = tasks.map_index(4, at => settle(recorder, id, ruling([(at + 1, :tuna)])))
    expect raced.map(reply => reply.status()).sorted() == [200, 200, 409, 409]

    trip = recorder.get("/trips/{id}")
    expect trip.int_at("settlements.size") == 20 and raced.any(reply => reply.body == trip.body)
  })
}

test "when recorders reopen a trip at once, only one of them does" {
  with_server(() => {
    recorder = set_up()
    id = enter(recorder, share(1, []))
    _ = settle(recorder, id, Ruling {})
    expect tasks.map_index(3, _ => reopen(recorder, id).status()).sorted() == [204, 409, 409]
  })
}

test "a settlement is recorded whole and once, whatever fails" {
  set_time_limit(5m)
  with_server(() => {
    recorder = set_up()
    id = enter(recorder, share(1, [(3, :tuna)]))
    retrying = recorder.with_header("idempotency-key", "k")
    _ = simulate(() => settle(retrying, id, ruling([(9, :tuna)])))
    expect settle(retrying, id, ruling([(9, :tuna)])).status() == 200

    trip = recorder.get("/trips/{id}")
    expect trip.int_at("count") == 9 and trip.int_at("settlements.size") == 1
  })
}

// ## Whatever the recorder does

// There are few trips, so moves often name one that's settled or has a settled part.
type SettlingMove = Move
  where it is :settle(_, _) | :overrule(_, _) | :reopen(_) | :merge(_, _) | :separate(_)

test "settled trips agree with a plain model, and no report changes" (
  tellings: [Telling; 4],
  first: Stated,
  drawn: [SettlingMove; 12],
) {
  set_time_limit(5m)
  with_server(() => {
    (recorder, council) = (set_up(), village.add_account("elder", "council"))
    var model = Model {}
    for telling in tellings { lockstep.enter(edit model, recorder, 1, telling) }
    originals = List.filled_by(4, at => recorder.get("/reports/{at + 1}").body)

    // Every run starts with a merge of a settled merge.
    opening: List<Move> = [:merge(0, 0), :overrule(0, first), :merge(0, 0)]
    for move in opening + drawn {
      lockstep.make(edit model, recorder, move)
      comparing.expect_all(model, recorder, council)
    }

    expect List.filled_by(4, at => recorder.get("/reports/{at + 1}").body) == originals
  })
}

type MoveOnTrips = Move
  where it is not :enter(_, _) | :merge_several(_) | :dismiss(_, _) | :undo(_, _)

fn send(recorder: TestClient, move: MoveOnTrips, trip_ids: [Int]) -> Reply {
  match move {
    :merge(_, _) => village.merge(recorder, trip_ids)
    :separate(_) => village.separate(recorder, trip_ids[0])
    :withdraw(_) => village.withdraw(recorder, trip_ids[0])
    :reopen(_) => reopen(recorder, trip_ids[0])
    else => settle(recorder, trip_ids[0], move.ruling() else panic("it's a settlement"))
  }
}

// Each settled trip that's counted, with its catch.
fn settled_catches(recorder: TestClient) -> List<(Int, List<ShownLine>)> {
  replies.trips(recorder).filter(trip => trip.is_settled).map(trip => (trip.id, copy trip.lines))
}

fn stored_rows() -> List<List<Text?>> {
  test_db.rows("""
    select trip::text from trip union all select member::text from member
    union all select settlement::text from settlement
    union all select dismissal::text from dismissal order by 1
    """)
}

test "a settled catch stays until it's reopened, replaced or merged, and a refusal changes nothing" (
  drawn: [MoveOnTrips; 17],
) {
  set_time_limit(5m)
  with_server(() => {
    recorder = set_up()
    lone = enter(recorder, Told { ..share(3, [(2, :reef_fish)]), day: "2026-10-31" })
    ids = [lone, village.enter_overnight(recorder), village.enter_overnight(recorder)]
    _ = village.dismiss(recorder, ids[1..])
    for id in ids { _ = settle(recorder, id, ruling([(30, :reef_fish)])) }

    for move in drawn {
      var current = village.listed(recorder, "")
      if current.is_empty() { break }
      named = move.take_named(edit current)
      (rows, earlier) = (stored_rows(), settled_catches(recorder))
      reply = send(recorder, move, named)
      if reply.status() >= 400 {
        expect reply.status() < 500 and stored_rows() == rows
        continue
      }

      later = settled_catches(recorder)
      for (lost_id, _) in earlier.filter(each => not later.has(each)) {
        expect named.has(lost_id)
        if move is :merge(_, _) {
          expect reply.json_at("doubts").contains("settled_part")
        } else {
          expect move is :reopen(_) or move.ruling()?.figures is not none
        }
      }
    }
  })
}
