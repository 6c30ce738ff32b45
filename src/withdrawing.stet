// Withdrawing takes a mistaken report out of the counts for good, and keeps it.
import error
import json { Json }
import server/db { Tx }
import server/http
import server/verbs { Verbs }
import ./access { Recorder }
import ./ids { ReportId, TripId }
import ./trips
import ./wording { Reason }

pub fn add_routes(edit router: http.Router<Text>) {
  router.change("POST /trips/:id/withdraw", withdraw)
}

// The report is named too, since its number is easily taken for its trip's.
data Withdrawal is Json { reason: Reason, report_id: ReportId }

// A merged trip has to be separated first, so that nobody else's report goes with it.
fn withdraw(recorder: Recorder, edit tx: Tx, id: TripId, withdrawal: Withdrawal) {
  trip = trips.find_current(edit tx, recorder, id)
  report_ids = trips.report_ids_of(edit tx, recorder.caller, [trip.id])[0]
  if report_ids.size > 1 {
    fail error.conflict("That trip has several reports, so separate it first.", code: "merged")
  }

  if report_ids != [withdrawal.report_id] {
    fail error.conflict("That report isn't in that trip.", code: "wrong_report")
  }

  trips.check_unsettled(trip)
  trips.end(edit tx, recorder, trip, :withdrawn, withdrawal.reason)
}
