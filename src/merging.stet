// Merging makes a new trip and sets the earlier ones aside, untouched. Separating it makes those
// same trips current again, so there's nothing to recompute or to get wrong.
import error
import json { Json }
import server/db { Tx }
import server/http { Created }
import server/verbs { Verbs }
import ./access { Recorder }
import ./dismissals
import ./ids { TripId }
import ./trip_views { TripView }
import ./trips

pub fn add_routes(edit router: http.Router<Text>) {
  router.change("POST /merges", merge)
  router.change("POST /trips/:id/separate", separate)
}

const max_reports = 40

type Parts = List<TripId> where 2 <= it.size <= max_reports
data NewMerge is Json { trip_ids: Parts }

fn merge(recorder: Recorder, edit tx: Tx, new: NewMerge) -> Created<TripView> {
  part_ids = new.trip_ids.sorted()
  error.check(
    Set.of(part_ids).size == part_ids.size,
    "A trip is named twice.",
    code: "repeated_trip",
  )

  parts = part_ids.map(id => trips.find_current(edit tx, recorder, id))
  boat_id = parts[0].boat_id
  if parts.any(part => part.boat_id != boat_id) {
    fail error.conflict("These are trips of different boats.", code: "different_boats")
  }

  report_ids = trips.report_ids_of(edit tx, recorder.caller, part_ids).flatten()
  if report_ids.size > max_reports {
    fail error.conflict(
      "A trip can't have more than {max_reports} reports.",
      code: "too_many_reports",
    )
  }

  has_settled_part = parts.any(part => part.is_settled or part.has_settled_part)
  merged = trips.add(edit tx, recorder, boat_id, report_ids, has_settled_part)
  tx.must_change("""
    update {access.trips(recorder)} set state = 'merged', merged_into = {merged.id}
    where id = any({part_ids})
    """)
  Created(trip_views.show_trip(recorder, edit tx, merged.id))
}

data Restored is Json { trip_ids: List<TripId> }

// Undoes one merge. A part that had been merged before comes back as it was then, still merged.
fn separate(recorder: Recorder, edit tx: Tx, id: TripId) -> Restored {
  trip = trips.find_current(edit tx, recorder, id)
  part_ids =
    tx.all<TripId>("select id from {access.trips(recorder)} where merged_into = {trip.id}").sorted()
  if part_ids.is_empty() {
    fail error.conflict("That trip has only one report.", code: "not_merged")
  }

  trips.check_unsettled(trip)

  tx.must_change("""
    update {access.trips(recorder)} set state = 'current', merged_into = null
    where merged_into = {trip.id}
    """)
  trips.end(edit tx, recorder, trip, :separated)
  dismissals.forget(edit tx, recorder, trip.id)
  Restored { trip_ids: part_ids }
}
