// A dismissal records that two trips were different outings, so that they're no longer suggested.
// It's found by a report of each, and so still holds after either trip is merged with a third.
import json { Json }
import sql { Row }
import server/db { Tx }
import server/http
import server/verbs { Verbs }
import ./access { Reader, Recorder }
import ./ids { TripId }
import ./trips

pub fn add_routes(edit router: http.Router<Text>) {
  router.change("POST /dismissals", dismiss)
  router.change("POST /dismissals/undo", undo_dismissal)
}

type TwoTrips = List<TripId> where it.size == 2 and it[0] != it[1], "must be two different trips"
data Dismissal is Json { trip_ids: TwoTrips }

fn dismiss(recorder: Recorder, edit tx: Tx, dismissal: Dismissal) {
  sides = dismissal.trip_ids.map(id => trips.find_current(edit tx, recorder, id))
  members = access.members(recorder)
  for at, trip in sides {
    other_id = sides[1 - at].id

    // A row that's there already is about these trips or parts of them, so it lasts at least as
    // long.
    tx.execute("""
      insert into {access.dismissals(recorder)} (trip_id, report_id, other_trip_id, other_report_id)
      values (
        {trip.id}, (select min(one.report_id) from {members} one where one.trip_id = {trip.id}),
        {other_id}, (select min(other.report_id) from {members} other where other.trip_id = {other_id}))
      on conflict do nothing
      """)
  }
}

// Ends every dismissal between a report of one trip and a report of the other, so also those that
// were about their parts.
fn undo_dismissal(recorder: Recorder, edit tx: Tx, dismissal: Dismissal) {
  sides = dismissal.trip_ids.map(id => trips.find_current(edit tx, recorder, id))
  members = access.members(recorder)
  for at, trip in sides {
    tx.execute("""
      delete from {access.dismissals(recorder)}
      where report_id in (select one.report_id from {members} one where one.trip_id = {trip.id})
        and other_report_id in (
          select other.report_id from {members} other where other.trip_id = {sides[1 - at].id})
      """)
  }
}

// A trip that's separated wasn't one outing, so its dismissals say nothing about any of its parts.
pub fn forget(edit tx: Tx, recorder: Recorder, id: TripId) {
  tx.execute(
    "delete from {access.dismissals(recorder)} where trip_id = {id} or other_trip_id = {id}"
  )
}

pub data Apart is Row { trip_id: TripId, other_trip_id: TripId }

// The trips that a dismissal keeps apart, each way round. They're any that have its two reports.
pub fn kept_apart(reader: Reader) -> sql.Rows<Apart> {
  members = access.members_to_read(reader)
  """
    select one.trip_id, other.trip_id as other_trip_id
    from {access.dismissals_to_read(reader)}
      join {members} one on one.report_id = dismissal.report_id
      join {members} other on other.report_id = dismissal.other_report_id
    """
}
