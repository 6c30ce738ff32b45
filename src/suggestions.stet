// Pairs of trips that may be one outing. A boat can go out twice in a day, so nothing is merged
// until a recorder confirms it.
import json { Json }
import sql { Row }
import time { Date, YearMonth }
import server/db { Page, Tx }
import server/http
import server/owned
import server/row
import server/verbs { Verbs }
import ./access { Reader, Recorder }
import ./catches { total }
import ./counting { Disagreement }
import ./dismissals
import ./ids { BoatId, TripId }
import ./queries
import ./trips { Trip }

pub fn add_routes(edit router: http.Router<Text>) {
  router.query("GET /suggestions", list_suggestions)
}

// ## Finding pairs

// Likeliest first. A night's fishing may be told under either of its dates, hence `next_day`.
type Likeness = same_day_and_ground | same_day | next_day

// `rank` is the position of the pair's Likeness, so that the database can sort by it.
data Pair is Row { rank: Int, first_id: TripId, second_id: TripId }

fn Pair.likeness(self) -> Likeness { Likeness.all[@rank] }
fn Pair.trip_ids(self) -> List<TripId> { [@first_id, @second_id] }

// The matching pairs that are dismissed, or else all the others. With a month, it has only those in
// which either trip has a report from that month. Those include every pair whose merge could change
// that month's totals. With a boat, it has only that boat's.
fn pairs(
  edit tx: Tx,
  reader: Reader,
  month: YearMonth?,
  boat_id: BoatId?,
  is_dismissed: Bool,
) -> sql.Rows<Pair> {
  outings = candidates(edit tx, reader, month, boat_id)

  // Postgres turns either of these into a join, which it can't do with `$1 = exists (…)`.
  exists_or_not: sql.Fragment<Pair> = if is_dismissed { "exists" } else { "not exists" }

  // Joining distinct outings on `=` keeps this quick for large trips and for a boat's long history.
  """
    select a.trip_id as first_id, b.trip_id as second_id,
      min(case
        when a.day <> b.day then {Int(Likeness.next_day)}::int
        when a.ground_id <> b.ground_id then {Int(Likeness.same_day)}::int
        else {Int(Likeness.same_day_and_ground)}::int end) as rank
    from (
        select distinct outing.*, day + gap as near_day
        from {outings} outing, (values (-1), (0), (1)) gaps (gap)) a
      join {outings} b on b.boat_id = a.boat_id and b.day = a.near_day
    where a.trip_id < b.trip_id
      and (a.day = b.day or a.ground_id = b.ground_id)
      and (a.is_wanted or b.is_wanted)
      and {exists_or_not} (
        select 1 from {dismissals.kept_apart(reader)} apart
        where apart.trip_id = a.trip_id and apart.other_trip_id = b.trip_id)
    group by a.trip_id, b.trip_id
    """
}

// A pair is listed only if one of its trips `is_wanted`.
data Candidate is Row { outing: trips.Outing, is_wanted: Bool? }

// The distinct outings that could be in a pair. Without a month, every trip is wanted.
fn candidates(
  edit tx: Tx,
  reader: Reader,
  month: YearMonth?,
  boat_id: BoatId?,
) -> sql.Rows<Candidate> {
  outings = trips.outings(reader, boat_id)
  wanted = month else return "select distinct outing.*, true as is_wanted from {outings} outing"

  span = span_of(edit tx, reader, wanted, boat_id)
  nearby = outings.where("day between {span.first_day}::date - 1 and {span.last_day}::date + 1")
  """
    select trip_id, boat_id, ground_id, day,
      bool_or(day between {wanted.first_day()} and {wanted.last_day()})
        over (partition by trip_id) as is_wanted
    from {nearby} outing group by trip_id, boat_id, ground_id, day
    """
}

data Span is Row { first_day: Date, last_day: Date }

// The days that a month's trips are told under. A merged trip may have reports from other months.
fn span_of(edit tx: Tx, reader: Reader, month: YearMonth, boat_id: BoatId?) -> Span {
  row.required(tx.one<Span>("""
    select least(min(report.day), {month.first_day()}) as first_day,
      greatest(max(report.day), {month.last_day()}) as last_day
    from {access.reports_to_read(reader)} join {access.members_to_read(reader)} on report_id = report.id
    where member.trip_id in (
      select outing.trip_id from {trips.outings(reader, boat_id)} outing
      where outing.day between {month.first_day()} and {month.last_day()})
    """))
}

// ## Counting and listing them

pub fn count_in(edit tx: Tx, reader: Reader, month: YearMonth, boat_id: BoatId?) -> Int {
  open = pairs(edit tx, reader, month, boat_id, is_dismissed: false)
  row.required(tx.one<Int>("select count(*) from {open} pair"))
}

data Suggestion is Json {
  trip_ids: List<TripId>,
  likeness: Likeness,
  count_apart: Int,
  count_if_merged: Int,
  disagreements_if_merged: List<Disagreement>,
}

data Filter is http.Query { month: YearMonth? = none, dismissed: Bool = false }

fn list_suggestions(
  recorder: Recorder,
  edit tx: Tx,
  request: http.Request,
  filter: Filter,
  paging: owned.Wanted<25>,
) -> Page<Suggestion> {
  wanted = queries.page(request, paging, queries.names_of<Filter>)
  listed =
    pairs(edit tx, recorder.caller, filter.month, boat_id: none, is_dismissed: filter.dismissed)
  page = tx.page<Pair>(listed, "rank, first_id, second_id", wanted)
  ids = page.items.flat_map(pair => pair.trip_ids())
  named = tx.all<Trip>("select * from {access.trips(recorder)} where id = any({ids})")
  Page { items: page.items.map(pair => preview(edit tx, recorder, pair, named)), next: page.next }
}

// `named` has the pair's trips among others.
fn preview(edit tx: Tx, recorder: Recorder, pair: Pair, named: [Trip]) -> Suggestion {
  trip_ids = pair.trip_ids()
  own = named.filter(trip => trip_ids.has(trip.id)).sorted_by(trip => trip.id)
  parts = trips.load(edit tx, recorder.caller, own)
  merged = trips.tally(parts[0].originals + parts[1].originals)
  Suggestion {
    trip_ids,
    likeness: pair.likeness(),
    count_apart: parts.sum(part => total(part.standing().lines)),
    count_if_merged: total(merged.lines),
    disagreements_if_merged: merged.disagreements,
  }
}
