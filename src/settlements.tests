// Trips and settlements that older builds stored.
import keys
import sql
import server/scenarios
import ./older
import ./replies { totals }
import ./village { Ruling, refusal, reopen, ruling, settle }

with scenarios
with Keys, keys.KeyChecks = village.fake_keys()

// Trip 4 is made of a boat total of 10 and a share of 12. Trip 3 is a lone share of 2.
fn older_trips() -> List<Sql> {
  older.registers + [
    older.report("2026-12-05", :boat_total, [10]),
    older.report("2026-12-05", :share, [12]),
    older.report("2026-12-05", :share, [2]),
    older.merge([1, 2], is_flagged: true),
  ]
}

test "trips from an older build count as before, show their doubts, and can be settled" {
  older.with_server(:before_settlements, older_trips(), () => {
    recorder = village.admin()
    before = recorder.get("/totals/2026-12")
    expect before.int_at("count") == 12 and before.json_at("grounds.0.settled") == "[]"
    expect before.json_at("grounds.0.disputed")
      == `[{"trip_id":4,"count":10,"disagreements":`
        + `[{"problem":"shares_exceed_total","report_ids":[1,2],"difference":2}]}]`
    expect recorder.get("/trips/4").json_at("doubts") == `["disagreement"]`
    expect recorder.get("/trips/3").json_at("doubts") == `["shares_only"]`
    expect village.listed(recorder, "doubtful=true") == [4, 3]

    for id in [3, 4] {
      expect settle(recorder, id, ruling([(15, :fish)])).status() == 200
    }

    expect totals(recorder, "2026-12").count == 30
    for id in [3, 4] { expect reopen(recorder, id).status() == 204 }
    expect recorder.get("/totals/2026-12").body == before.body
  })
}

test "a trip that an older build separated or withdrew while it was settled still reads as it did" {
  ended: List<Sql> = [
    older.settle(3, "2026-12-05", [31], "asked"),
    older.settle(4, "2026-12-05", [31], "asked"),
    "update trip set state = 'withdrawn', withdrawn_because = ' ' where id = 3",
    older.separate(4),
  ]
  older.with_server(:before_checks_on_slips, older_trips() + ended, () => {
    recorder = village.admin()
    for id in [3, 4] { expect recorder.get("/trips/{id}").int_at("count") == 31 }
    expect totals(recorder, "2026-12").count == 22
  })
}

test "lines that an older build stored twice count as before, and can be left out of a settlement" {
  rows = older.registers + [
    older.report("2026-09-09", :boat_total, [20, 20]),
    older.settle(1, "2026-09-09", [7, 7], reason: " "),
  ]
  older.with_server(:before_checks_on_slips, rows, () => {
    recorder = village.admin()
    expect totals(recorder, "2026-09").count == 14
    expect recorder.get("/reports/1").json_at("catch")
      == `[{"fish_id":1,"count":20},{"fish_id":1,"count":20}]`
    expect settle(recorder, 1, Ruling {}).json_at("settlements.1.catch")
      == `[{"fish_id":1,"count":7},{"fish_id":1,"count":7}]`
    expect totals(recorder, "2026-09").count == 14
    expect refusal(settle(recorder, 1, ruling([(7, :fish), (7, :fish)]))) == "400 repeated_fish"

    _ = reopen(recorder, 1)
    expect totals(recorder, "2026-09").count == 40
    expect settle(recorder, 1, Ruling {}).json_at("catch") == `[{"fish_id":1,"count":40}]`
  })
}
