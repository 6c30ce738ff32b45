// Helpers that start today's server on a database which an older build left.
import sql
import server/db { Schema }
import server/test_db
import ./counting { Scope }
import ./database
import ./main

// Each build is named for what it lacked. Shipped migrations never move, so a number of them
// always ends at the same step.
pub table Build                 | migrations: Size {
  before_dismissals_named_trips | 41  // up to `fish_is_in_its_group`
  before_name_and_day_checks    | 44  // up to `first_admin_has_no_stored_token`
  before_settlements            | 46  // up to `report_is_not_too_old`
  before_checks_on_slips        | 57  // up to `trip_remembers_settled_parts`
}

// `rows` are what that build stored. The server runs the later migrations as it starts.
pub fn with_server(build: Build, rows: [Sql], scene: fn()) {
  test_db.run(main.main, database.Migrations.steps[..build.migrations], inserts: rows, scene)
}

// The one ground, boat and fisher that each `report` names.
pub const registers: List<Sql> = [
  "insert into ground values (1, 'a', 'a')",
  "insert into boat values (1, 'a', 'a')",
  "insert into fisher values (1, 'a', 'a')",
]

// Stores a report in a new trip of its own, with a line of plain "fish" for each count.
pub fn report(day: Str, scope: Scope, counts: [Int]) -> Sql {
  """
    with reports as (
        insert into report (fisher_id, boat_id, ground_id, day, scope, total, note, recorded_by)
        values (1, 1, 1, {day}::date, {scope}, {counts.sum()}, '', 1) returning id),
      lines as (
        insert into report_line select id, number - 1, 1, count
        from reports, unnest({counts}::bigint[]) with ordinality told (count, number)),
      trips as (
        insert into trip (boat_id, size, is_flagged, added_by) values (1, 1, false, 1) returning id)
    insert into member select trips.id, reports.id from trips, reports
    """
}

// Stores a new trip that's made of these trips, which each have one report.
pub fn merge(trip_ids: [Int], is_flagged: Bool = false) -> Sql {
  """
    with whole as (
        insert into trip (boat_id, size, is_flagged, added_by)
        values (1, {trip_ids.size}, {is_flagged}, 1) returning id),
      parts as (
        update trip set state = 'merged', merged_into = (select id from whole)
        where id = any({trip_ids}))
    insert into member select whole.id, report_id from whole, member where trip_id = any({trip_ids})
    """
}

pub fn separate(trip_id: Int) -> Sql {
  """
    with parts as (
      update trip set state = 'current', merged_into = null where merged_into = {trip_id})
    update trip set state = 'separated' where id = {trip_id}
    """
}

// Stores the first settlement of a trip, with a line of plain "fish" for each count.
pub fn settle(trip_id: Int, day: Str, counts: [Int], reason: Str) -> Sql {
  """
    with settled as (update trip set is_settled = true where id = {trip_id})
    insert into settlement values ({trip_id}, 1, {day}::date, 1,
      {List.filled(counts.size, 1)}::bigint[], {counts}::bigint[], {reason}, 1)
    """
}
