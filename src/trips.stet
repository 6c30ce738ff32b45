// Saves and loads trips. A trip is a set of reports that tell of one outing. That set never
// changes, so only a settlement can change the trip's count.
import error
import json { Json }
import sql { Row }
import time { Date }
import server/db { Tx }
import server/row
import server/row_ids
import ./access { Reader, Recorder }
import ./counting { Tally }
import ./ids { BoatId, GroundId, ReportId, TripId }
import ./reports { Original }
import ./settlements
import ./standing { Answer, Standing }

// Only a current trip is counted.
pub type State = current | merged | separated | withdrawn
pub State is Json, Row

pub data Trip is Row {
  id: TripId,
  boat_id: BoatId,
  state: State,
  merged_into: TripId?,
  withdrawn_because: Text?,
  is_settled: Bool,
  has_settled_part: Bool = false,  // However many merges back. It's shown among the doubts.
}

pub Trip is Json { skip has_settled_part }

// Like a report, a trip is never deleted.
pub Trip is row_ids.Searchable { skip withdrawn_because }

data Member is Row { trip_id: TripId, report_id: ReportId }

// ## Saving

pub fn add(
  edit tx: Tx,
  recorder: Recorder,
  boat_id: BoatId,
  report_ids: [ReportId],
  has_settled_part: Bool,
) -> Trip {
  // The flag that's saved says whether the tally of those same reports has a disagreement.
  claim before insert(_, _, _, saved_ids, is_flagged, _) {
    any reports.load(_, _, loaded_ids) returned loaded {
      loaded_ids == saved_ids and is_flagged == (tally(loaded.values()).disagreements.size > 0)
    }
  }

  originals = reports.load(edit tx, recorder.caller, report_ids).values()
  is_flagged = not tally(originals).disagreements.is_empty()
  insert(edit tx, recorder, boat_id, report_ids, is_flagged, has_settled_part)
}

fn insert(
  edit tx: Tx,
  recorder: Recorder,
  boat_id: BoatId,
  report_ids: [ReportId],
  is_flagged: Bool,
  has_settled_part: Bool,
) -> Trip {
  trip = row.required(tx.execute_one<Trip>("""
    insert into {access.trips(recorder)} (boat_id, size, is_flagged, has_settled_part, added_by)
    values ({boat_id}, {report_ids.size}, {is_flagged}, {has_settled_part},
      {access.account_id(recorder)})
    returning *
    """))

  members = report_ids.map(report_id => Member { trip_id: trip.id, report_id })
  _ = tx.insert_all(access.members(recorder), members)
  trip
}

// Refuses to end a settled trip, whose settlement would stop being counted and leave no doubt
// behind. Call it before writing anything, so that the refusal has nothing to undo.
pub fn check_unsettled(trip: Trip) {
  if trip.is_settled {
    fail error.conflict("That trip is settled, so reopen it first.", code: "settled")
  }
}

// Marks a trip as separated or withdrawn.
pub fn end(edit tx: Tx, recorder: Recorder, trip: Trip, state: State, reason: Str? = none) {
  require not trip.is_settled

  tx.must_change("""
    update {access.trips(recorder)}
    set state = {state}, withdrawn_because = {reason},
      ended_by = {access.account_id(recorder)}, ended_at = now()
    where id = {trip.id}
    """)
}

// ## Loading

pub fn find(edit tx: Tx, recorder: Recorder, id: TripId) -> Trip {
  error.found(tx.find<Trip>(access.trips(recorder), id))
}

// Refuses a trip that has changed since the recorder saw it, as when someone else has merged it.
pub fn find_current(edit tx: Tx, recorder: Recorder, id: TripId) -> Trip {
  trip = find(edit tx, recorder, id)
  if trip.state != :current {
    fail error.conflict("Trip {id} has been {trip.state}.", code: "not_current")
  }

  trip
}

// Returns the ids of each of these trips' reports, in the order they were entered.
pub fn report_ids_of(edit tx: Tx, reader: Reader, trip_ids: [TripId]) -> List<List<ReportId>> {
  by_trip = tx.all<Member>("""
    select * from {access.members_to_read(reader)} where trip_id = any({trip_ids}) order by report_id
    """)
    .group_by(member => member.trip_id)
  trip_ids.map(id => {
    own = by_trip.get(id) else panic("a trip has a report")
    own.map(member => member.report_id)
  })
}

// When and where a report says that its trip went.
pub data Outing is Row { trip_id: TripId, boat_id: BoatId, ground_id: GroundId, day: Date }

// Has a row for each report of each current trip, or of just one boat's.
pub fn outings(reader: Reader, boat_id: BoatId?) -> sql.Rows<Outing> {
  rows: sql.Rows<Outing> = """
    select trip_id, report.boat_id, ground_id, day
    from {access.reports_to_read(reader)}
      join {access.members_to_read(reader)} on report_id = report.id
      join {access.trips_to_read(reader)} on trip.id = trip_id
    where state = 'current'
    """

  if boat_id is some(id) { rows.where("boat_id = {id}") } else { rows }
}

fn reports_of(edit tx: Tx, reader: Reader, trip_ids: [TripId]) -> List<List<Original>> {
  report_ids = report_ids_of(edit tx, reader, trip_ids)
  originals = reports.load(edit tx, reader, report_ids.flatten())
  report_ids.map(
    own => own.map(id => copy (originals.get(id) else panic("a report is never deleted")))
  )
}

pub fn tally(originals: [Original]) -> Tally {
  counting.tally(originals.map(original => original.to_count()))
}

// A trip, with all that its count and its doubts depend on.
pub data Loaded { trip: Trip, originals: List<Original>, answer: Answer? }

pub fn load(edit tx: Tx, reader: Reader, wanted: [Trip]) -> List<Loaded> {
  settled_ids = wanted.filter(trip => trip.is_settled).map(trip => trip.id)
  var answers = settlements.last_answers(edit tx, reader, settled_ids), loaded = List<Loaded>()
  for at, originals in take reports_of(edit tx, reader, wanted.map(trip => trip.id)) {
    loaded.push(Loaded { trip: wanted[at], originals, answer: answers.swap_remove(wanted[at].id) })
  }

  loaded
}

pub fn Loaded.standing(self) -> Standing {
  standing.of(@originals.map(original => original.to_count()), @answer, @trip.has_settled_part)
}
