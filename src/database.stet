// The tables, and the rules that the database keeps whichever route or program writes to it.
import sql
import server/db
import server/db_rules
import server/idempotency_sql

// A register's rows never change, so an older name keeps its plain `unicode.name_key`. That can
// only differ from `wording.key_of` if it has a glottal stop other than ', an invisible
// character, or white space other than single spaces.
pub const has_outdated_key: Sql = """
  (name_key ~ '[`\u{2bb}\u{2bc}\u{2018}\u{2019}\u{ad}\u{200b}-\u{200d}\u{2060}\u{feff}]'
    or name_key ~ '  |[[:cntrl:]\u{85}\u{a0}\u{1680}\u{2000}-\u{200a}\u{2028}\u{2029}\u{202f}\u{205f}\u{3000}]')
  """

pub type Migrations {}

// At startup the server runs any of these that it hasn't run before. To change a table, add a step
// at the end, and never edit one that has run.
pub Migrations is db.Schema {
  steps = [
    // Another app has another id, so neither starts on the other's database.
    db.app_id("853f9e294e2bc14f"),
    idempotency_sql.create_table,
    db.step(
      "create_account",
      """
        create table account (
          id bigserial primary key,
          name text not null,
          role text not null,
          token_hash bytea unique);
        insert into account (name, role) values ('admin', 'admin')
        """,
    ),
    db.step(
      "create_ground",
      """
        create table ground (
          id bigserial primary key,
          name text not null,
          name_key text not null unique)
        """,
    ),
    db.step(
      "create_boat_and_fisher",
      """
        create table boat (
          id bigserial primary key,
          name text not null,
          name_key text not null unique);
        create table fisher (
          id bigserial primary key,
          name text not null,
          name_key text not null unique)
        """,
    ),
    // `groups` has every group that the fish is in, broadest first. Row 1 is `catches.any_fish`.
    db.step(
      "create_fish",
      """
        create table fish (
          id bigserial primary key,
          name text not null,
          name_key text not null unique,
          groups bigint[] not null);
        insert into fish (name, name_key, groups) values ('fish', 'fish', array[]::bigint[])
        """,
    ),
    // Moving a fish to another group would change the counts of past trips.
    db_rules.on_update("fish_keeps_its_groups", "fish", "new.groups = old.groups"),
    db.step(
      "create_report",
      """
        create table report (
          id bigserial primary key,
          fisher_id bigint not null references fisher,
          boat_id bigint not null references boat,
          ground_id bigint not null references ground,
          day date not null,
          scope text not null check (scope in ('boat_total', 'share')),
          total bigint not null,
          note text not null,
          recorded_by bigint not null references account,
          recorded_at timestamptz not null default now());
        create index report_by_day on report (day);
        create table report_line (
          report_id bigint not null references report,
          position bigint not null,
          fish_id bigint not null references fish,
          count bigint not null check (count > 0),
          primary key (report_id, position))
        """,
    ),
    db_rules.on_update("report_is_unchanged", "report", "false"),
    db_rules.on_delete("report_is_kept", "report", "false"),
    db_rules.on_update("report_line_is_unchanged", "report_line", "false"),
    // A report's total can't change and its lines are kept, so this stops one from being added.
    db_rules.always(
      "report_has_its_lines",
      "report",
      "total = (select coalesce(sum(count), 0) from report_line where report_id = report.id)",
    ),
    // Counts aren't stored. `is_flagged` is, so that the recorder can page through flagged trips.
    // A change to what counts as a disagreement has to work it out again.
    db.step(
      "create_trip",
      """
        create table trip (
          id bigserial primary key,
          boat_id bigint not null references boat,
          size bigint not null check (size > 0),
          is_flagged boolean not null,
          state text not null default 'current'
            check (state in ('current', 'merged', 'separated', 'withdrawn')),
          merged_into bigint references trip,
          added_by bigint not null references account,
          added_at timestamptz not null default now(),
          check ((state = 'merged') = (merged_into is not null)));
        create index trip_by_boat on trip (boat_id, id);
        create index trip_by_merge on trip (merged_into);
        create index flagged_trip on trip (id) where is_flagged;
        create table member (
          trip_id bigint not null references trip,
          report_id bigint not null references report,
          primary key (trip_id, report_id));
        create index member_by_report on member (report_id)
        """,
    ),
    db_rules.on_update("member_is_unchanged", "member", "false"),
    db_rules.on_delete("member_is_kept", "member", "false"),
    db_rules.on_update("trip_keeps_its_size", "trip", "new.size = old.size"),
    db_rules.always(
      "trip_has_its_reports",
      "trip",
      "size = (select count(*) from member where trip_id = trip.id)",
    ),
    db_rules.always(
      "report_is_in_one_trip",
      "report",
      """
        1 = (select count(*) from member join trip on trip.id = member.trip_id
          where member.report_id = report.id and trip.state in ('current', 'withdrawn'))
        """,
    ),
    db.step(
      "record_who_ends_a_trip",
      "alter table trip add ended_by bigint references account, add ended_at timestamptz",
    ),
    db.step(
      "record_why_a_trip_is_withdrawn",
      """
        alter table trip add withdrawn_because text,
          add check ((state = 'withdrawn') = (withdrawn_because is not null))
        """,
    ),
    // A pair of reports that tell of different outings. It has a row for each direction.
    db.step(
      "create_dismissal",
      """
        create table dismissal (
          report_id bigint not null references report,
          other_report_id bigint not null references report,
          primary key (report_id, other_report_id));
        create index report_by_boat on report (boat_id, day)
        """,
    ),
    // A row that's deleted and inserted again gets past any rule on updates, and past foreign keys
    // too. So a table that has a rule on updates needs one on deletes.
    db_rules.on_delete("report_line_is_kept", "report_line", "false"),
    // A report names things by id, so giving an id to another name would change what it says.
    db_rules.on_update("fish_is_unchanged", "fish", "false"),
    db_rules.on_delete("fish_is_kept", "fish", "false"),
    db_rules.on_update("fisher_is_unchanged", "fisher", "false"),
    db_rules.on_delete("fisher_is_kept", "fisher", "false"),
    db_rules.on_update("boat_is_unchanged", "boat", "false"),
    db_rules.on_delete("boat_is_kept", "boat", "false"),
    db_rules.on_update("ground_is_unchanged", "ground", "false"),
    db_rules.on_delete("ground_is_kept", "ground", "false"),
    // The flag is worked out once, from reports that can't change. A step that works it out again
    // has to drop this rule first.
    db_rules.on_update("trip_keeps_its_flag", "trip", "new.is_flagged = old.is_flagged"),
    db_rules.on_update(
      "trip_keeps_its_id_and_boat",
      "trip",
      "new.id = old.id and new.boat_id = old.boat_id",
    ),
    db_rules.on_delete("trip_is_kept", "trip", "false"),
    // Nothing that these two read can change, so they needn't be `always`, which slows each write.
    db_rules.on_insert(
      "trip_is_of_one_boat",
      "trip",
      """
        not exists (select 1 from member join report on report.id = member.report_id
          where member.trip_id = new.id and report.boat_id <> new.boat_id)
        """,
    ),
    // An excess that's only in kind is left to `counting.tally`.
    db_rules.on_insert(
      "excess_is_flagged",
      "trip",
      """
        new.is_flagged or new.size = 1 or not coalesce(
          (select max(report.total) from member join report on report.id = member.report_id
            where member.trip_id = new.id and report.scope = 'boat_total')
          < (select sum(shares.largest) from (
            select max(report.total) as largest
            from member join report on report.id = member.report_id
            where member.trip_id = new.id and report.scope = 'share'
            group by report.fisher_id) shares),
          false)
        """,
    ),
    // The next five make separating the exact inverse of merging. A merged trip is made of whole
    // earlier trips, which stay set aside until it's separated, and then all come back.
    db_rules.on_insert(
      "trip_is_made_of_its_parts",
      "trip",
      """
        new.state = 'current' and (new.size = 1
          or new.size = (select sum(part.size) from trip part where part.merged_into = new.id))
        """,
    ),
    db_rules.on_update(
      "trip_changes_state_in_order",
      "trip",
      """
        (new.state = old.state and new.merged_into is not distinct from old.merged_into)
          or (old.state = 'current' and new.state = 'merged')
          or (old.state = 'merged' and new.state = 'current')
          or (old.state = 'current' and new.state = 'separated' and new.size > 1)
          or (old.state = 'current' and new.state = 'withdrawn' and new.size = 1)
        """,
    ),
    db_rules.on_update(
      "part_is_merged_whole",
      "trip",
      """
        old.state = 'merged' or new.state <> 'merged' or (
          (select whole.size from trip whole
            where whole.id = new.merged_into and whole.state = 'current' and whole.size > new.size)
          = (select sum(part.size) from trip part where part.merged_into = new.merged_into)
          and new.size = (select count(*)
            from member own join member shared on shared.report_id = own.report_id
            where own.trip_id = new.id and shared.trip_id = new.merged_into))
        """,
    ),
    db_rules.on_update(
      "separating_frees_every_part",
      "trip",
      "new.state <> 'separated' or not exists (select 1 from trip part where part.merged_into = new.id)",
    ),
    // `kept` is the part as it is at the commit, so it can't be taken further apart on the way.
    db_rules.on_update(
      "part_comes_back_as_it_was",
      "trip",
      """
        old.state <> 'merged' or new.state = 'merged' or (
          'separated' = (select whole.state from trip whole where whole.id = old.merged_into)
          and 'current' = (select kept.state from trip kept where kept.id = new.id))
        """,
    ),
    // This is what `catches.is_tree` supposes.
    db_rules.on_insert(
      "fish_is_in_its_group",
      "fish",
      """
        exists (select 1 from fish broader
          where broader.id = new.groups[cardinality(new.groups)]
            and new.groups = array_append(broader.groups, broader.id))
        """,
    ),
    // Older rows don't say which trips were dismissed. Those that may have been about a trip that's
    // now separated are dropped, and the others are taken to be about their reports' present trips.
    db.step(
      "record_which_trips_are_dismissed",
      """
        alter table dismissal
          add trip_id bigint references trip, add other_trip_id bigint references trip;
        with doubtful as (
          select min(report_id) as id from member join trip on trip.id = member.trip_id
          where state = 'separated' group by trip.id)
        delete from dismissal
        where report_id in (select id from doubtful) or other_report_id in (select id from doubtful);
        with present as (
          select report_id, trip_id from member join trip on trip.id = member.trip_id
          where state in ('current', 'withdrawn'))
        update dismissal set trip_id = one.trip_id, other_trip_id = other.trip_id
        from present one, present other
        where one.report_id = dismissal.report_id and other.report_id = dismissal.other_report_id
        """,
    ),
    db.step(
      "dismissal_names_its_trips",
      """
        alter table dismissal alter trip_id set not null, alter other_trip_id set not null;
        create index dismissal_by_trip on dismissal (trip_id);
        create index dismissal_by_other_trip on dismissal (other_trip_id)
        """,
    ),
    // The first admin's token is a setting, and a stored one would outlast a change of that.
    db.step(
      "first_admin_has_no_stored_token",
      """
        update account set token_hash = null where id = 1;
        alter table account add constraint first_admin_has_no_stored_token
          check (id <> 1 or token_hash is null)
        """,
    ),
    db.step(
      "index_outdated_name_keys",
      """
        create index outdated_ground on ground (id) where {has_outdated_key};
        create index outdated_boat on boat (id) where {has_outdated_key};
        create index outdated_fisher on fisher (id) where {has_outdated_key};
        create index outdated_fish on fish (id) where {has_outdated_key}
        """,
    ),
    // It's never validated, since older reports stay as they are.
    db.step(
      "report_is_not_too_old",
      "alter table report add constraint report_is_not_too_old check (day >= '1950-01-01') not valid",
    ),
    // A settled trip stands at the settlement with its highest `number`. The catch is in the same
    // row, so that no line can be added later.
    db.step(
      "create_settlement",
      """
        alter table trip add is_settled boolean not null default false;
        create table settlement (
          trip_id bigint not null references trip,
          number bigint not null check (number between 1 and 20),
          day date not null,
          ground_id bigint not null references ground,
          fish_ids bigint[] not null,
          counts bigint[] not null,
          reason text not null,
          recorded_by bigint not null references account,
          recorded_at timestamptz not null default now(),
          primary key (trip_id, number),
          constraint settlement_has_whole_lines
            check (cardinality(counts) = cardinality(fish_ids) and (0 < all(counts)) is true))
        """,
    ),
    db_rules.on_update("settlement_is_unchanged", "settlement", "false"),
    db_rules.on_delete("settlement_is_kept", "settlement", "false"),
    db_rules.on_insert(
      "settlement_names_registered_fish",
      "settlement",
      "new.fish_ids <@ array(select fish.id from fish where fish.id = any(new.fish_ids))",
    ),
    // The totals find a month's trips by their reports, so they'd miss one that's settled
    // elsewhere.
    db_rules.on_insert(
      "settlement_is_as_told",
      "settlement",
      """
        (select bool_or(report.day = new.day) and bool_or(report.ground_id = new.ground_id)
          from member join report on report.id = member.report_id
          where member.trip_id = new.trip_id)
        """,
    ),
    // The next two keep a part's settlement as it is, for when the part comes back.
    db_rules.on_insert(
      "settlement_settles_a_current_trip",
      "settlement",
      "(select trip.state = 'current' and trip.is_settled from trip where trip.id = new.trip_id)",
    ),
    db_rules.on_update(
      "trip_is_settled_while_current",
      "trip",
      """
        new.is_settled = old.is_settled or (old.state = 'current' and new.state = 'current'
          and exists (select 1 from settlement where settlement.trip_id = new.id))
        """,
    ),
    db_rules.on_insert("trip_starts_unsettled", "trip", "not new.is_settled"),
    // A part can't be settled or reopened while it's merged, so this is worked out just once.
    db.step(
      "record_settled_parts",
      "alter table trip add has_settled_part boolean not null default false",
    ),
    db_rules.on_insert(
      "trip_knows_of_settled_parts",
      "trip",
      """
        new.has_settled_part = (new.size > 1 and exists (select 1 from trip part
          where part.merged_into = new.id and (part.is_settled or part.has_settled_part)))
        """,
    ),
    db_rules.on_update(
      "trip_remembers_settled_parts",
      "trip",
      "new.has_settled_part = old.has_settled_part",
    ),
    // A settled trip is counted, or else is a part of one that `trip_knows_of_settled_parts`.
    db_rules.on_update(
      "settled_trip_is_not_dropped",
      "trip",
      "not new.is_settled or new.state = old.state or new.state in ('current', 'merged')",
    ),
    // These two aren't constraints, since older rows stay as they are. A settlement may keep the
    // catch of the one before it.
    db_rules.on_insert(
      "report_names_each_fish_once",
      "report",
      "(select count(*) = count(distinct fish_id) from report_line where report_id = new.id)",
    ),
    db_rules.on_insert(
      "settlement_names_each_fish_once",
      "settlement",
      """
        cardinality(new.fish_ids) = (select count(distinct named.id) from unnest(new.fish_ids) named (id))
          or exists (select 1 from settlement earlier
            where earlier.trip_id = new.trip_id and earlier.number = new.number - 1
              and earlier.fish_ids = new.fish_ids and earlier.counts = new.counts)
        """,
    ),
  ]
}
