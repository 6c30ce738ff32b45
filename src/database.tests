// These go around the routes, to see that the database itself keeps the rules.
import keys
import sql
import server/scenarios
import server/test_db
import ./village { set_up, share, with_server }

with scenarios
with Keys, keys.KeyChecks = village.fake_keys()

fn write(statement: Sql) {
  with db.Pool = db.new_pool(), db.Db = test_db.of_scene() {
    _ = db.execute(db.unchecked(statement))
  }
}

fn expect_refusal(rule: Str, statement: Sql) {
  write(statement) catch e {
    expect e.operator_message().contains(rule)
    return
  }

  panic("a write that breaks a rule was saved")
}

test "a report can't be changed or deleted" {
  with_server(() => {
    recorder = set_up()
    for told in [share(1, [(3, :tuna)]), share(2, [])] {
      _ = recorder.post("/reports", told.body())
    }

    expect_refusal("report_is_unchanged", "update report set scope = 'boat_total'")
    expect_refusal(
      "report_is_kept",
      "with gone as (delete from member where report_id = 2) delete from report where id = 2",
    )
    expect_refusal("report_line_is_unchanged", "update report_line set fish_id = 1")
    expect_refusal("report_has_its_lines", "delete from report_line")
    expect_refusal("report_has_its_lines", "insert into report_line values (2, 0, 1, 5)")
    expect_refusal("fish_keeps_its_groups", "update fish set groups = array[1] where id = 3")
  })
}

test "a report's lines can't be swapped for others with the same total" {
  with_server(() => {
    recorder = set_up()
    _ = village.enter(recorder, share(1, [(3, :tuna)]))
    expect_refusal(
      "report_line_is_kept",
      """
        with gone as (delete from report_line returning *)
        insert into report_line select report_id, position, 6, count from gone
        """,
    )
    expect write("truncate report_line") fails _  // This refusal doesn't name its rule.
    expect recorder.get("/reports/1").json_at("catch") == `[{"fish_id":2,"count":3}]`
  })
}

test "what a report names can't be renamed or replaced" {
  with_server(() => {
    _ = village.enter(set_up(), share(1, [(3, :skipjack)]))
    expect_refusal("fish_is_unchanged", "update fish set name = 'wahoo' where id = 3")
    expect_refusal(
      "fish_is_kept",
      """
        with gone as (delete from fish where id = 3 returning *)
        insert into fish select id, name, name_key, array[1, 4] from gone
        """,
    )
    expect_refusal("fisher_is_unchanged", "update fisher set name = 'other'")
    expect_refusal("fisher_is_kept", "delete from fisher where id = 3")
    expect_refusal("boat_is_unchanged", "update boat set name = 'other'")
    expect_refusal("boat_is_kept", "delete from boat where id = 3")
    expect_refusal("ground_is_unchanged", "update ground set name = 'other'")
    expect_refusal("ground_is_kept", "delete from ground where id = 3")
  })
}

test "a trip keeps its reports, and a report is always in one trip" {
  with_server(() => {
    recorder = set_up()
    for fisher in 1..=2 { _ = village.enter(recorder, share(fisher, [(3, :tuna)])) }
    expect_refusal("member_is_unchanged", "update member set trip_id = 3 - trip_id")
    expect_refusal(
      "member_is_kept",
      "with gone as (delete from member returning *) insert into member select 3 - trip_id, report_id from gone",
    )
    expect_refusal("report_is_in_one_trip", "update trip set state = 'separated' where id = 1")
    expect_refusal(
      "trip_has_its_reports",
      "insert into trip (boat_id, size, is_flagged, added_by) values (1, 1, false, 1)",
    )
  })
}
