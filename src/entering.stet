// A recorder enters a fisher's report, which starts out in a trip of its own.
import error
import json { Json }
import sql
import time { Date }
import server/db { Tx }
import server/http { Created }
import server/verbs { Verbs }
import ./access { Recorder }
import ./counting { Scope }
import ./ids { BoatId, FisherId, GroundId, ReportId, TripId }
import ./reports
import ./sent_catch { SentCatch }
import ./trips

pub fn add_routes(edit router: http.Router<Text>) { router.change("POST /reports", add_report) }

type Note = Text where it.char_count() <= 500

data NewReport {
  fisher_id: FisherId,
  boat_id: BoatId,
  ground_id: GroundId,
  day: Date,
  scope: Scope,
  lines: SentCatch,
  note: Note = "",
}

NewReport is Json { lines as "catch" }

data Added is Json { id: ReportId, trip_id: TripId }

// An earlier day is taken for a slip in the year.
const earliest_day = Date { year: 1950, month: 1, day: 1 }

fn add_report(recorder: Recorder, edit tx: Tx, new: NewReport) -> Created<Added> {
  // A new report is never merged with another.
  claim before trips.add(_, _, _, report_ids, _) { report_ids.size == 1 }

  error.check(
    new.day >= earliest_day,
    "That day is before 1950, so check its year.",
    code: "too_old",
  )
  error.check(has_begun(new.day, Clock.now()), "That day hasn't come yet.", code: "future_day")
  check_registered(edit tx, access.fishers(recorder), "fisher_id", Int(new.fisher_id))
  check_registered(edit tx, access.boats(recorder), "boat_id", Int(new.boat_id))
  check_registered(edit tx, access.grounds(recorder), "ground_id", Int(new.ground_id))
  lines = sent_catch.check(edit tx, recorder, new.lines)

  NewReport { fisher_id, boat_id, ground_id, day, scope, note, .. } = new
  told = reports.Told { fisher_id, boat_id, ground_id, day, scope, lines, note }
  id = reports.add(edit tx, recorder, told)
  trip = trips.add(edit tx, recorder, boat_id, [id], has_settled_part: false)
  Created(Added { id, trip_id: trip.id })
}

// The service doesn't know the atoll's time zone, so it goes by the earliest, which is UTC+14.
fn has_begun(day: Date, now: Moment) -> Bool { day <= time.date(now + 14h) }

fn check_registered<T: sql.Named>(
  edit tx: Tx,
  register: sql.Writable<T, sql.Everyone>,
  field: Str,
  id: Int,
) {
  _ = error.check_field(
    field,
    tx.one<Int>("select id from {register} where id = {id}"),
    "isn't registered",
  )
}
