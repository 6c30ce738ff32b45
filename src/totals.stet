// The council's monthly totals. They name no fisher and no boat, and give no reason for a
// settlement. A recorder can also ask for one boat's part of them.
import error
import json { Json }
import sql { Row }
import time { YearMonth }
import server/db { Tx }
import server/http
import server/verbs { Verbs }
import ./access { Reader, Role }
import ./catches
import ./ids { BoatId, GroundId, TripId }
import ./monthly { CountedTrip, DisputedMark, DoubtfulMark, GroundTotal, SettledMark }
import ./queries
import ./reports { Heading, LineView, Original }
import ./suggestions
import ./trips { Loaded, Trip }

pub fn add_routes(edit router: http.Router<Text>) {
  // One batch of the largest trips takes more than the usual limit.
  router.with(http.Options { cpu: 2s }, group => group.query("GET /totals/:month", show_totals))
}

data GroundView {
  ground_id: GroundId,
  name: Text,
  trips: Int,
  count: Int,
  lines: List<LineView>,
  has_disagreements: Bool,
  disputed: List<DisputedMark>,
  doubtful: List<DoubtfulMark>,
  settled: List<SettledMark>,
  counted_elsewhere: List<TripId>,
}

GroundView is Json { lines as "catch" }

// While a month has `open_suggestions`, some of its fish may still be counted twice.
data MonthView is Json {
  month: YearMonth,
  boat_id: BoatId?,
  count: Int,
  open_suggestions: Int,
  grounds: List<GroundView>,
}

data GroundName is Row { id: GroundId, name: Text }

// An empty `boat_id` is refused, so that the whole village's fish aren't taken for one boat's.
data Filter { boat_id: Int? = none }
Filter is http.Query { null_is_none = false }

fn show_totals(
  reader: Reader,
  edit tx: Tx,
  request: http.Request,
  month: YearMonth,
  filter: Filter,
) -> MonthView {
  // The council never gets an answer about one boat.
  claim if succeeds and reader.role == Int(Role.council) {
    filter.boat_id is none and result.boat_id is none
  }

  // The boat comes first, so that the council gets its 403 whatever else the query names.
  boat_id = filter.boat_id.map(id => find_boat(edit tx, reader, id))
  queries.check_names(request, queries.names_of<Filter>)
  totals = monthly.totals(month, count_trips(edit tx, reader, month, boat_id))
  by_ground = Map.of(totals, ground => (ground.ground_id, ground))
  names = tx.all<GroundName>("""
    select * from {access.grounds_to_read(reader)} where id = any({by_ground.keys()}) order by id
    """)

  grounds =
    names.map(ground => view(by_ground.get(ground.id) else panic("it was asked for"), ground.name))
  MonthView {
    month,
    boat_id,
    count: grounds.sum(ground => ground.count),
    open_suggestions: suggestions.count_in(edit tx, reader, month, boat_id),
    grounds,
  }
}

fn find_boat(edit tx: Tx, reader: Reader, id: Int) -> BoatId {
  found = tx.one<BoatId>("select id from {access.boats_to_single_out(reader)} where id = {id}")
  error.check_field("boat_id", found, "isn't registered")
}

// Counts each current trip that has a report from this month. A settled day is always a report's.
fn count_trips(
  edit tx: Tx,
  reader: Reader,
  month: YearMonth,
  boat_id: BoatId?,
) -> List<CountedTrip> {
  told_here = tx.all<Trip>("""
    select * from {access.trips_to_read(reader)} where id in (
      select outing.trip_id from {trips.outings(reader, boat_id)} outing
      where outing.day between {month.first_day()} and {month.last_day()})
    order by id
    """)

  // Batches keep a busy month's reports from all being in memory at once.
  var counted = List<CountedTrip>()
  for batch in told_here.chunks(100) {
    for loaded in trips.load(edit tx, reader, batch) { counted.push(count_trip(loaded)) }
  }

  counted
}

fn count_trip(loaded: Loaded) -> CountedTrip {
  told = loaded.originals.map(
    original => monthly.cell_of(original.heading.day, original.heading.ground_id)
  )
  CountedTrip { id: loaded.trip.id, standing: loaded.standing(), told }
}

// What a trip adds to the council's totals doesn't depend on its boat or its reports' notes.
pub proof fn boats_and_notes_stay_hidden(one: Loaded, other: Loaded) {
  spec a = one.originals
  spec b = other.originals

  require identical(one.trip, Trip { ..other.trip, boat_id: one.trip.boat_id })
  require identical(one.answer, other.answer)
  require a.size == b.size
  require every at in 0..a.size {
    identical(a[at].lines, b[at].lines) and identical(a[at].heading, Heading {
      ..b[at].heading,
      boat_id: a[at].heading.boat_id,
      note: a[at].heading.note,
    })
  }

  claim if count_trip(one) returns first and count_trip(other) returns second {
    identical(first, second)
  }

  prove identical(a.map(original => original.to_count()), b.map(original => original.to_count()))
}

fn view(ground: GroundTotal, name: Str) -> GroundView {
  GroundView {
    ground_id: ground.ground_id,
    name,
    trips: ground.trips,
    count: catches.total(ground.lines),
    lines: reports.view_of(ground.lines),
    has_disagreements: ground.has_disagreements,
    disputed: ground.disputed,
    doubtful: ground.doubtful,
    settled: ground.settled,
    counted_elsewhere: ground.counted_elsewhere,
  }
}
