import keys
import server/scenarios
import ./replies
import ./village { Told, boat_total, enter, refusal, ruling, set_up, settle, share, with_server }

with scenarios
with Keys, keys.KeyChecks = village.fake_keys()

test "a count has to be in range, but a catch may be empty" {
  with_server(() => {
    recorder = set_up()
    for (count, status) in [(-1, 400), (0, 400), (1, 201), (1_000_000, 201), (1_000_001, 400)] {
      expect recorder.post("/reports", share(1, [(count, :tuna)]).body()).status() == status
    }

    expect recorder.post("/reports", boat_total(1, []).body()).status() == 201
  })
}

test "a catch can't have one fish on two lines, but may have a group beside its species" {
  with_server(() => {
    recorder = set_up()
    told = Told { ..boat_total(1, [(20, :reef_fish), (20, :reef_fish)]), day: "2026-09-09" }
    twice = recorder.post("/reports", told.body())
    expect replies.totals(recorder, "2026-09").count == 0 and refusal(twice) == "400 repeated_fish"

    id = enter(recorder, Told { ..told, figures: [(20, :reef_fish), (20, :parrotfish)] })
    expect refusal(settle(recorder, id, ruling([(7, :tuna), (8, :tuna)]))) == "400 repeated_fish"
    expect replies.totals(recorder, "2026-09").count == 40
  })
}

test "a repeated fish is refused only after the day, the names and any fish that isn't registered" {
  with_server(() => {
    recorder = set_up()
    id = enter(recorder, boat_total(1, [(20, :reef_fish)]))
    repeated = `{"fish_id":2,"count":1},{"fish_id":4,"count":2},{"fish_id":2,"count":3}`
    unknown = repeated + `,{"fish_id":999,"count":4}`
    for (path, body) in [
      ("/reports", share(1, []).body()),
      ("/trips/{id}/settle", copy `{"reason":"asked","catch":[]}`),
    ] {
      twice = recorder.post(path, body.replace("[]", "[{repeated}]"))
      expect refusal(twice) == "400 repeated_fish"
      expect twice.text_at("field") == "catch[2].fish_id"
      both = recorder.post(path, body.replace("[]", "[{unknown}]"))
      expect both.status() == 400
      expect both.body
        == `{"error":"catch[3].fish_id: isn't registered","field":"catch[3].fish_id"}`
    }

    stranger = share(999, [(1, :tuna), (2, :reef_fish), (3, :tuna)])
    unnamed = recorder.post("/reports", stranger.body())
    expect unnamed.status() == 400 and unnamed.text_at("field") == "fisher_id"
    too_old = recorder.post("/reports", Told { ..stranger, day: "1949-12-31" }.body())
    expect refusal(too_old) == "400 too_old"
  })
}
