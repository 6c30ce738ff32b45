import keys
import server/scenarios
import ./replies { suggested }
import ./village { Told, boat_total, enter, set_up, share, with_server }

with scenarios
with Keys, keys.KeyChecks = village.fake_keys()

test "trips of one boat are suggested by their days and grounds, likeliest first" {
  with_server(() => {
    (recorder, told) = (set_up(), share(1, [(3, :tuna)]))
    _ = enter(recorder, Told { ..told, day: "2027-01-31" })
    _ = enter(recorder, Told { ..told, day: "2027-02-01" })
    _ = enter(recorder, Told { ..told, day: "2027-02-01", ground: 2 })
    _ = enter(recorder, Told { ..told, day: "2027-02-01", ground: 2 })
    _ = enter(recorder, Told { ..told, day: "2027-02-01", boat: 2 })
    _ = enter(recorder, Told { ..told, day: "2027-02-03" })

    all = suggested(recorder)
    expect all
      == ["[3,4] same_day_and_ground", "[2,3] same_day", "[2,4] same_day", "[1,2] next_day"]
    expect suggested(recorder, "month=2027-02") == all
    expect suggested(recorder, "month=2027-01") == ["[1,2] next_day"]
    rest = recorder.get("/suggestions?after={recorder.get("/suggestions?limit=2").text_at("next")}")
    expect rest.json_at("items") == json.encode(replies.suggestions(recorder)[2..])
  })
}

test "a suggestion shows what merging would do, and doesn't do it" {
  with_server(() => {
    recorder = set_up()
    _ = enter(recorder, boat_total(1, [(10, :tuna)]))
    _ = enter(recorder, share(2, [(12, :skipjack)]))

    reply = recorder.get("/suggestions")
    expect reply.int_at("items.0.count_apart") == 22
      and reply.int_at("items.0.count_if_merged") == 10
    expect reply.int_at("items.0.disagreements_if_merged.0.difference") == 2
    expect recorder.get("/trips").int_at("items.size") == 2
  })
}

test "a late report is suggested once for a merged trip, until it's withdrawn" {
  with_server(() => {
    recorder = set_up()
    _ = village.merge(recorder, [1, 2].map(fisher => enter(recorder, share(fisher, []))))
    late = enter(recorder, share(3, []))
    expect suggested(recorder) == ["[3,4] same_day_and_ground"]
    _ = village.withdraw(recorder, late)
    expect suggested(recorder).is_empty()
  })
}

test "a settled trip is matched by its reports' days, and counted apart at its settled catch" {
  with_server(() => {
    recorder = set_up()
    settled = village.enter_trip(recorder, [
      Told { ..boat_total(1, [(8, :reef_fish)]), day: "2026-10-10" },
      Told { ..share(2, [(3, :reef_fish)]), day: "2026-10-20" },
    ])
    ruled = village.Ruling { figures: [(9, :reef_fish)], day: "2026-10-20" }
    _ = village.settle(recorder, settled, ruled)
    late = enter(recorder, Told { ..share(2, [(2, :reef_fish)]), day: "2026-10-10" })

    expect suggested(recorder, "month=2026-10") == ["[{settled},{late}] same_day_and_ground"]
    reply = recorder.get("/suggestions?month=2026-10")
    expect reply.int_at("items.0.count_apart") == 11
    expect reply.int_at("items.0.count_if_merged") == 8
  })
}

test "a month warns of a match for any of its trips, even one that's made by another month's report" {
  with_server(() => {
    recorder = set_up()
    _ = enter(recorder, Told { ..share(1, [(6, :tuna)]), day: "2027-01-10" })
    _ = enter(recorder, share(2, [(4, :tuna)]))
    _ = enter(recorder, boat_total(3, [(10, :tuna)]))
    _ = village.merge(recorder, [1, 2])

    // The shares are counted in January, on top of their boat total in February.
    for month in ["2027-01", "2027-02"] {
      totals = recorder.get("/totals/{month}")
      expect totals.int_at("count") == 10
      expect totals.int_at("open_suggestions") == 1
      expect suggested(recorder, "month={month}") == ["[3,4] same_day_and_ground"]
    }

    expect recorder.get("/totals/2026-12").int_at("open_suggestions") == 0
  })
}
