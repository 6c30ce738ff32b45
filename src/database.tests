// These go around the routes, to see that the database itself keeps the rules.
import keys
import sql
import server/scenarios
import server/test_db
import ./village { boat_total, set_up, share, with_server }

with scenarios
with Keys, keys.KeyChecks = village.fake_keys()

// Sends the statements in one transaction.
fn write(statements: [Sql]) {
  with db.Pool = db.new_pool(), db.Db = test_db.of_scene() {
    db.transaction(tx => for statement in statements { tx.execute(db.unchecked(statement)) })
  }
}

fn expect_refusal(rule: Str, statement: Sql) { expect_refusal_of_all(rule, [statement]) }

fn expect_refusal_of_all(rule: Str, statements: [Sql]) {
  write(statements) catch e {
    expect e.operator_message().contains(rule)
    return
  }

  panic("a write that breaks a rule was saved")
}

test "a report can't be changed or deleted" {
  with_server(() => {
    recorder = set_up()
    for told in [share(1, [(3, :tuna)]), share(2, [])] {
      _ = recorder.post("/reports", told.body())
    }

    expect_refusal("report_is_unchanged", "update report set scope = 'boat_total'")
    expect_refusal(
      "report_is_kept",
      "with gone as (delete from member where report_id = 2) delete from report where id = 2",
    )
    expect_refusal("report_line_is_unchanged", "update report_line set fish_id = 1")
    expect_refusal("report_has_its_lines", "delete from report_line")
    expect_refusal("report_has_its_lines", "insert into report_line values (2, 0, 1, 5)")
    expect_refusal("fish_keeps_its_groups", "update fish set groups = array[1] where id = 3")
  })
}

test "a report's lines can't be swapped for others with the same total" {
  with_server(() => {
    recorder = set_up()
    _ = village.enter(recorder, share(1, [(3, :tuna)]))
    expect_refusal(
      "report_line_is_kept",
      """
        with gone as (delete from report_line returning *)
        insert into report_line select report_id, position, 6, count from gone
        """,
    )
    expect write(["truncate report_line"]) fails _  // This refusal doesn't name its rule.
    expect recorder.get("/reports/1").json_at("catch") == `[{"fish_id":2,"count":3}]`
  })
}

test "what a report names can't be renamed or replaced" {
  with_server(() => {
    _ = village.enter(set_up(), share(1, [(3, :skipjack)]))
    expect_refusal("fish_is_unchanged", "update fish set name = 'wahoo' where id = 3")
    expect_refusal(
      "fish_is_kept",
      """
        with gone as (delete from fish where id = 3 returning *)
        insert into fish select id, name, name_key, array[1, 4] from gone
        """,
    )
    expect_refusal("fisher_is_unchanged", "update fisher set name = 'other'")
    expect_refusal("fisher_is_kept", "delete from fisher where id = 3")
    expect_refusal("boat_is_unchanged", "update boat set name = 'other'")
    expect_refusal("boat_is_kept", "delete from boat where id = 3")
    expect_refusal("ground_is_unchanged", "update ground set name = 'other'")
    expect_refusal("ground_is_kept", "delete from ground where id = 3")
  })
}

test "a new fish is in one group, and in just the groups above that" {
  with_server(() => {
    _ = set_up()
    rule = "fish_is_in_its_group"
    expect_refusal(rule, "insert into fish values (7, 'a', 'a', array[]::bigint[])")
    expect_refusal(rule, "insert into fish values (7, 'a', 'a', array[2])")
    expect_refusal(rule, "insert into fish values (7, 'a', 'a', array[1, 2, 4])")
    expect_refusal(rule, "insert into fish values (7, 'a', 'a', array[1, 7])")
    expect write(["insert into fish values (7, 'a', 'a', array[1, 2])"]) succeeds
  })
}

test "a trip keeps its reports, and a report is always in one trip" {
  with_server(() => {
    recorder = set_up()
    for fisher in 1..=2 { _ = village.enter(recorder, share(fisher, [(3, :tuna)])) }
    expect_refusal("member_is_unchanged", "update member set trip_id = 3 - trip_id")
    expect_refusal(
      "member_is_kept",
      "with gone as (delete from member returning *) insert into member select 3 - trip_id, report_id from gone",
    )
    expect_refusal("report_is_in_one_trip", "update trip set state = 'separated' where id = 1")
    expect_refusal(
      "trip_has_its_reports",
      "insert into trip (boat_id, size, is_flagged, added_by) values (1, 1, false, 1)",
    )
  })
}

test "a trip's flag can't be cleared, and it can't move to another boat" {
  with_server(() => {
    recorder = set_up()
    for told in [boat_total(1, [(10, :tuna)]), share(2, [(3, :snapper)])] {
      _ = village.enter(recorder, told)
    }

    _ = village.merge(recorder, [1, 2])
    expect_refusal("trip_keeps_its_flag", "update trip set is_flagged = false")
    expect_refusal(
      "trip_is_kept",
      """
        with gone as (delete from trip where id = 3 returning *)
        insert into trip (id, boat_id, size, is_flagged, added_by)
        select id, boat_id, size, false, added_by from gone
        """,
    )
    expect_refusal("trip_keeps_its_id_and_boat", "update trip set boat_id = 2")
    expect recorder.get("/trips?flagged=true&boat_id=1").int_at("items.0.id") == 3
  })
}

const merge_all_unflagged: Sql = """
  with whole as (
      insert into trip (boat_id, size, is_flagged, added_by)
      select 1, count(*), false, 1 from report returning id),
    parts as (update trip set state = 'merged', merged_into = (select id from whole))
  insert into member select whole.id, report.id from whole, report
  """

test "a trip whose shares outnumber its total can't be saved without its flag" {
  last_share = each(4, 5)
  with_server(() => {
    recorder = set_up()
    _ = village.enter(recorder, boat_total(1, [(10, :tuna)]))
    for _ in 0..2 { _ = village.enter(recorder, share(2, [(6, :tuna)])) }
    _ = village.enter(recorder, share(3, [(last_share, :tuna)]))

    if last_share == 4 {
      expect write([merge_all_unflagged]) succeeds
    } else {
      expect_refusal("excess_is_flagged", merge_all_unflagged)
    }
  })
}

test "a trip can't have another boat's report" {
  with_server(() => {
    recorder = set_up()
    for boat in 1..=2 {
      _ = village.enter(recorder, village.Told { ..share(1, []), boat })
    }

    expect_refusal("trip_is_of_one_boat", merge_all_unflagged)
  })
}

// Trip 5 is made of 1 and 2, and trip 6 of 5 and 3. Trip 4 is on its own.
fn with_nested_merge(scene: fn()) {
  with_server(() => {
    recorder = set_up()
    for _ in 1..=4 { _ = village.enter(recorder, share(1, [(3, :tuna)])) }
    expect village.merge(recorder, [1, 2]).int_at("id") == 5
    expect village.merge(recorder, [5, 3]).int_at("id") == 6
    scene()
  })
}

const end_6: Sql = "update trip set state = 'separated' where id = 6"
const end_5: Sql = "update trip set state = 'separated', merged_into = null where id = 5"
const free_3_and_5: Sql = "update trip set state = 'current', merged_into = null where id in (3, 5)"
const free_1_to_3: Sql = "update trip set state = 'current', merged_into = null where id <= 3"

// Each of these leaves every report in exactly one trip.
test "separating has to bring back the very trips that were merged" {
  with_nested_merge(() => {
    expect_refusal_of_all("separating_frees_every_part", [end_6, free_1_to_3])
    expect_refusal_of_all("part_comes_back_as_it_was", [free_3_and_5, end_6, free_1_to_3, end_5])
    expect_refusal_of_all("trip_changes_state_in_order", [end_6, end_5, free_1_to_3])
    expect write([free_3_and_5, end_6]) succeeds
  })
}

test "a merged trip can't lose a part or gain one" {
  with_nested_merge(() => {
    expect_refusal("trip_changes_state_in_order", "update trip set merged_into = 6 where id = 1")
    expect_refusal(
      "trip_changes_state_in_order",
      "update trip set state = 'separated', merged_into = null where id = 3",
    )
    expect_refusal_of_all("part_is_merged_whole", [
      "insert into trip (id, boat_id, size, is_flagged, added_by) values (7, 1, 1, false, 1)",
      "insert into member values (7, 1)",
      "update trip set state = 'merged', merged_into = 6 where id = 7",
    ])
  })
}

test "a merge has to record its parts, so that it can be undone" {
  with_nested_merge(() => {
    add_7: Sql =
      "insert into trip (id, boat_id, size, is_flagged, added_by) values (7, 1, 4, false, 1)"
    fill_7: Sql = "insert into member select 7, id from report"
    merge_6: Sql = "update trip set state = 'merged', merged_into = 7 where id = 6"
    merge_4: Sql = "update trip set state = 'merged', merged_into = 7 where id = 4"
    mislay_4: Sql = "update trip set state = 'merged', merged_into = 5 where id = 4"

    expect_refusal_of_all("trip_is_made_of_its_parts", [add_7, fill_7, merge_6, mislay_4])
    expect write([add_7, fill_7, merge_6, merge_4]) succeeds
  })
}

test "only a single report can be withdrawn, and that's final" {
  with_nested_merge(() => {
    expect_refusal(
      "trip_changes_state_in_order",
      "update trip set state = 'withdrawn', withdrawn_because = 'no' where id = 6",
    )
    expect village.withdraw(village.admin(), 4).status() == 204
    expect_refusal(
      "trip_changes_state_in_order",
      "update trip set state = 'current', withdrawn_because = null where id = 4",
    )
  })
}

test "the first admin can't be given a second token" {
  with_server(() => {
    expect_refusal(
      "first_admin_has_no_stored_token",
      "update account set token_hash = 'a' where id = 1",
    )
  })
}

test "a report from before 1950 can't be stored" {
  with_server(() => {
    _ = set_up()
    expect_refusal(
      "report_is_not_too_old",
      """
        insert into report (fisher_id, boat_id, ground_id, day, scope, total, note, recorded_by)
        values (1, 1, 1, '1949-12-31', 'share', 0, '', 1)
        """,
    )
  })
}

// ## Settlements

const settle_4: Sql = "update trip set is_settled = true where id = 4"

const add_settlement: Sql =
  "insert into settlement values (4, 1, '2027-02-10', 1, array[2], array[9], 'asked', 1)"

test "a settlement can't be changed or deleted" {
  with_nested_merge(() => {
    write([add_settlement, settle_4])
    expect_refusal("settlement_is_unchanged", "update settlement set counts = array[8]")
    expect_refusal("settlement_is_kept", "delete from settlement")
    expect write(["truncate settlement"]) fails _
  })
}

test "a settlement has registered fish, and a day and a ground that were told" {
  with_nested_merge(() => {
    refused: List<(Text, Int, Int, Int, Int, Int)> = [
      ("settlement_number_check", 21, 10, 1, 2, 9),
      ("settlement_is_as_told", 1, 11, 1, 2, 9),
      ("settlement_is_as_told", 1, 10, 2, 2, 9),
      ("settlement_names_registered_fish", 1, 10, 1, 99, 9),
      ("settlement_has_whole_lines", 1, 10, 1, 2, 0),
    ]
    for (rule, number, day, ground, fish, count) in refused {
      insert: Sql = """
        insert into settlement values (4, {number}, make_date(2027, 2, {day}::int), {ground},
          array[{fish}::bigint], array[{count}::bigint], 'asked', 1)
        """
      expect_refusal_of_all(rule, [insert, settle_4])
    }
  })
}

test "a new report or settlement can't have one fish on two lines" {
  with_nested_merge(() => {
    for second in [2, 3] {
      report: Sql = """
        with reports as (
            insert into report (fisher_id, boat_id, ground_id, day, scope, total, note, recorded_by)
            values (1, 1, 1, '2027-02-10', 'share', 9, '', 1) returning id),
          trips as (
            insert into trip (boat_id, size, is_flagged, added_by) values (1, 1, false, 1) returning id),
          members as (insert into member select trips.id, reports.id from trips, reports)
        insert into report_line
        select id, 0, 2, 4 from reports union all select id, 1, {second}::bigint, 5 from reports
        """
      settlement: Sql = """
        insert into settlement
        values (4, 1, '2027-02-10', 1, array[2, {second}::bigint], array[4, 5], 'asked', 1)
        """
      if second == 2 {
        expect_refusal("report_names_each_fish_once", report)
        expect_refusal_of_all("settlement_names_each_fish_once", [settlement, settle_4])
      } else {
        expect write([report, settlement, settle_4]) succeeds
      }
    }
  })
}

test "only a current trip is settled or reopened, and it's never settled without a settlement" {
  with_nested_merge(() => {
    expect_refusal("trip_is_settled_while_current", settle_4)
    expect_refusal("settlement_settles_a_current_trip", add_settlement)
    write([add_settlement, settle_4])

    expect village.merge(village.admin(), [4, 6]).status() == 201
    expect_refusal("trip_is_settled_while_current", "update trip set is_settled = false")
    expect_refusal(
      "settlement_settles_a_current_trip",
      "insert into settlement values (4, 2, '2027-02-10', 1, array[2], array[8], 'asked', 1)",
    )
  })
}

test "a settled trip can't be separated or withdrawn until it's reopened" {
  with_nested_merge(() => {
    for id in [4, 6] { _ = village.settle(village.admin(), id, village.Ruling {}) }
    withdraw_4: Sql = "update trip set state = 'withdrawn', withdrawn_because = 'no' where id = 4"
    expect_refusal("settled_trip_is_not_dropped", withdraw_4)
    expect_refusal_of_all("settled_trip_is_not_dropped", [free_3_and_5, end_6])

    write(["update trip set is_settled = false"])
    expect write([withdraw_4, free_3_and_5, end_6]) succeeds
  })
}

test "a merged trip can't start out settled" {
  with_nested_merge(() => {
    expect_refusal_of_all("trip_starts_unsettled", [
      """
        insert into trip (id, boat_id, size, is_flagged, is_settled, added_by)
        values (7, 1, 4, false, true, 1)
        """,
      "insert into member select 7, id from report",
      "update trip set state = 'merged', merged_into = 7 where id in (4, 6)",
    ])
  })
}

test "a merged trip can't hide that a part is settled" {
  with_nested_merge(() => {
    write([add_settlement, settle_4])
    expect_refusal_of_all("trip_knows_of_settled_parts", [
      "insert into trip (id, boat_id, size, is_flagged, added_by) values (7, 1, 4, false, 1)",
      "insert into member select 7, id from report",
      "update trip set state = 'merged', merged_into = 7 where id in (4, 6)",
    ])

    expect village.merge(village.admin(), [4, 6]).status() == 201
    expect_refusal("trip_remembers_settled_parts", "update trip set has_settled_part = false")
  })
}
