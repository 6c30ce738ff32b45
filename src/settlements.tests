import keys
import server/scenarios { Reply, TestClient }
import ./village { Ruling, Told, boat_total, enter, ruling, set_up, settle, share, with_server }

with scenarios
with Keys, keys.KeyChecks = village.fake_keys()

fn refusal(reply: Reply) -> Text { "{reply.status()} {reply.text_at("code")}" }

test "a settled trip counts the crew's answer, and still shows what its reports say" {
  with_server(() => {
    recorder = set_up()
    id = village.enter_rounded_up(recorder)
    before = recorder.get("/trips/{id}")
    expect before.int_at("count") == 25 and before.json_at("doubts") == `["disagreement"]`
    expect before.json_at("is_settled") == "false" and before.json_at("settlements") == "[]"

    trip = settle(recorder, id, Ruling { ..ruling([(23, :reef_fish)]), reason: "Teina rounded up" })
    expect trip.status() == 200 and trip.body == recorder.get("/trips/{id}").body
    expect trip.json_at("is_settled") == "true" and trip.json_at("doubts") == "[]"
    expect trip.int_at("count") == 23 and trip.int_at("reported_count") == 25
    expect trip.json_at("catch") == `[{"fish_id":4,"count":18},{"fish_id":5,"count":5}]`
    expect trip.json_at("disagreements")
      == `[{"problem":"boat_totals_differ","report_ids":[1,2],"difference":3}]`
    for at in 0..3 { expect trip.text_at("reports.{at}.treatment") == "settled" }

    expect trip.json_at("settlements.0.catch") == `[{"fish_id":4,"count":23}]`
    expect trip.text_at("settlements.0.day") == "2026-12-05"
    expect trip.int_at("settlements.0.ground_id") == 1
    expect trip.text_at("settlements.0.reason") == "Teina rounded up"
    expect trip.int_at("settlements.0.recorded_by") == 2
    expect trip.text_at("settlements.0.recorded_at").starts_with("2027-03-01T")

    for filter in ["flagged", "doubtful"] {
      expect village.listed(recorder, "{filter}=true").is_empty()
      expect village.listed(recorder, "{filter}=false") == [id]
    }
  })
}

test "a catch that the shares don't fit in is refused, unless they're overruled" {
  with_server(() => {
    recorder = set_up()
    id = village.enter_rounded_up(recorder)
    before = settle(recorder, id, ruling([(23, :reef_fish)])).body
    for unfit in [ruling([(4, :reef_fish)]), ruling([(23, :tuna)]), ruling([])] {
      expect refusal(settle(recorder, id, unfit)) == "409 shares_dont_fit"
      expect recorder.get("/trips/{id}").body == before
    }

    overruled = settle(recorder, id, Ruling { ..ruling([(4, :reef_fish)]), overrule: true })
    expect overruled.json_at("catch") == `[{"fish_id":4,"count":4}]`
    needless = settle(recorder, id, Ruling { ..ruling([(6, :reef_fish)]), overrule: true })
    expect needless.json_at("catch") == `[{"fish_id":4,"count":1},{"fish_id":5,"count":5}]`
    expect settle(recorder, id, Ruling { ..ruling([]), overrule: true }).int_at("count") == 0
  })
}

test "the shares have to fit in the default catch too" {
  with_server(() => {
    recorder = set_up()
    id = village.enter_trip(recorder, [boat_total(1, [(10, :tuna)]), share(2, [(12, :tuna)])])
    expect refusal(settle(recorder, id, Ruling {})) == "409 shares_dont_fit"
    expect settle(recorder, id, Ruling { overrule: true }).int_at("count") == 10
  })
}

test "a settlement needs a recorder, a reason, a current trip and a catch that a report could have" {
  with_server(() => {
    (recorder, council) = (set_up(), village.add_account("elder", "council"))
    id = enter(recorder, share(2, [(2, :reef_fish)]))
    before = recorder.get("/trips/{id}").body
    expect recorder.post("/trips/{id}/settle", `{}`).status() == 400
    for bad in [
      Ruling { reason: "" },
      Ruling { reason: "é".repeat(501) },
      ruling([(0, :reef_fish)]),
      ruling([(1_000_001, :reef_fish)]),
      ruling(List.filled(51, (1, :reef_fish))),
    ] {
      expect settle(recorder, id, bad).status() == 400
    }

    unknown_fish = `{"reason":"asked","catch":[{"fish_id":1,"count":9},{"fish_id":99,"count":1}]}`
    expect recorder.post("/trips/{id}/settle", unknown_fish).text_at("field") == "catch[1].fish_id"
    for untold in [Ruling { day: "2027-02-11" }, Ruling { ground: 2 }, Ruling { ground: 99 }] {
      expect refusal(settle(recorder, id, untold)) == "400 not_told"
    }

    expect settle(council, id, Ruling {}).status() == 403
    expect settle(recorder, 99, Ruling {}).status() == 404
    expect recorder.get("/trips/{id}").body == before

    expect village.withdraw(recorder, id).status() == 204
    expect refusal(settle(recorder, id, Ruling {})) == "409 not_current"
  })
}

test "a trip takes 20 settlements, and lists them oldest first" {
  with_server(() => {
    recorder = set_up()
    id = enter(recorder, share(1, []))
    for count in 1..=20 {
      expect settle(recorder, id, ruling([(count, :tuna)])).int_at("count") == count
    }

    expect refusal(settle(recorder, id, Ruling {})) == "409 too_many_settlements"
    trip = recorder.get("/trips/{id}")
    expect trip.int_at("count") == 20 and trip.int_at("settlements.size") == 20
    for at in 0..20 {
      expect trip.int_at("settlements.{at}.catch.0.count") == at + 1
    }
  })
}
