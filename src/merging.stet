// Merging makes a new trip and sets the earlier ones aside, untouched. Separating it makes those
// same trips current again, so there's nothing to recompute or to get wrong.
import error
import json { Json }
import server/db { Tx }
import server/http { Created }
import server/verbs { Verbs }
import ./access { Recorder }
import ./ids { ReportId, TripId }
import ./suggestions
import ./trip_views { TripView }
import ./trips { Trip }
import ./wording { Reason }

pub fn add_routes(edit router: http.Router<Text>) {
  router.change("POST /merges", merge)
  router.change("POST /trips/:id/separate", separate)
  router.change("POST /trips/:id/withdraw", withdraw)
}

const max_reports = 40

type Parts = List<TripId> where 2 <= it.size <= max_reports
data NewMerge is Json { trip_ids: Parts }

fn merge(recorder: Recorder, edit tx: Tx, new: NewMerge) -> Created<TripView> {
  part_ids = new.trip_ids.sorted()
  error.check(
    Set.of(part_ids).size == part_ids.size,
    "A trip is named twice.",
    code: "repeated_trip",
  )

  parts = part_ids.map(id => trips.find_current(edit tx, recorder, id))
  boat_id = parts[0].boat_id
  if parts.any(part => part.boat_id != boat_id) {
    fail error.conflict("These are trips of different boats.", code: "different_boats")
  }

  report_ids = report_ids_of(edit tx, recorder, part_ids)
  if report_ids.size > max_reports {
    fail error.conflict(
      "A trip can't have more than {max_reports} reports.",
      code: "too_many_reports",
    )
  }

  has_settled_part = parts.any(part => part.is_settled or part.has_settled_part)
  merged = trips.add(edit tx, recorder, boat_id, report_ids, has_settled_part)
  tx.must_change("""
    update {access.trips(recorder)} set state = 'merged', merged_into = {merged.id}
    where id = any({part_ids})
    """)
  Created(trip_views.show_trip(recorder, edit tx, merged.id))
}

data Restored is Json { trip_ids: List<TripId> }

// Undoes one merge. A part that had been merged before comes back as it was then, still merged.
fn separate(recorder: Recorder, edit tx: Tx, id: TripId) -> Restored {
  trip = trips.find_current(edit tx, recorder, id)
  part_ids = tx.execute_all<TripId>("""
    update {access.trips(recorder)} set state = 'current', merged_into = null
    where merged_into = {trip.id} returning id
    """)
  if part_ids.is_empty() {
    fail error.conflict("That trip has only one report.", code: "not_merged")
  }

  end_trip(edit tx, recorder, trip, :separated)
  suggestions.forget_dismissals(edit tx, recorder, trip.id)
  Restored { trip_ids: part_ids.sorted() }
}

// The report is named too, since its number is easily taken for its trip's.
data Withdrawal is Json { reason: Reason, report_id: ReportId }

// Takes a mistaken report out of the counts, and keeps it. A merged trip has to be separated first,
// so that nobody else's report goes with it.
fn withdraw(recorder: Recorder, edit tx: Tx, id: TripId, withdrawal: Withdrawal) {
  trip = trips.find_current(edit tx, recorder, id)
  report_ids = report_ids_of(edit tx, recorder, [trip.id])
  if report_ids.size > 1 {
    fail error.conflict("That trip has several reports, so separate it first.", code: "merged")
  }

  if report_ids != [withdrawal.report_id] {
    fail error.conflict("That report isn't in that trip.", code: "wrong_report")
  }

  end_trip(edit tx, recorder, trip, :withdrawn, withdrawal.reason)
}

fn report_ids_of(edit tx: Tx, recorder: Recorder, trip_ids: [TripId]) -> List<ReportId> {
  tx.all<ReportId>(
    "select report_id from {access.members(recorder)} where trip_id = any({trip_ids})"
  )
}

fn end_trip(edit tx: Tx, recorder: Recorder, trip: Trip, state: trips.State, reason: Str? = none) {
  // Its settlement would stop being counted, and leave no doubt behind.
  if trip.is_settled {
    fail error.conflict("That trip is settled, so reopen it first.", code: "settled")
  }

  tx.must_change("""
    update {access.trips(recorder)}
    set state = {state}, withdrawn_because = {reason},
      ended_by = {access.account_id(recorder)}, ended_at = now()
    where id = {trip.id}
    """)
}
