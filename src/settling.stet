// A recorder settles a trip at the crew's answer, or reopens it.
import error
import json { Json }
import time { Date }
import server/db { Tx }
import server/http
import server/verbs { Verbs }
import ./access { Recorder }
import ./counting { Report }
import ./ids { GroundId, TripId }
import ./sent_catch { SentCatch }
import ./settlements
import ./standing { Answer }
import ./trip_views { TripView }
import ./trips
import ./wording { Reason }

pub fn add_routes(edit router: http.Router<Text>) {
  router.change("POST /trips/:id/settle", settle_trip)
  router.change("POST /trips/:id/reopen", reopen_trip)
}

data NewSettlement {
  reason: Reason,
  lines: SentCatch? = none,
  day: Date? = none,
  ground_id: GroundId? = none,
  overrule: Bool = false,
}

NewSettlement is Json { lines as "catch" }

fn settle_trip(recorder: Recorder, edit tx: Tx, id: TripId, new: NewSettlement) -> TripView {
  trip = trips.find_current(edit tx, recorder, id)
  loaded = trips.load(edit tx, recorder.caller, [trip])[0]
  told = loaded.originals.map(each => each.to_count())

  // What's left out stays as it is.
  present = loaded.answer else as_reported(told)
  answer = Answer {
    day: new.day else present.day,
    ground_id: new.ground_id else present.ground_id,
    lines: if new.lines is some(sent) {
      sent_catch.check(edit tx, recorder, sent)
    } else {
      present.lines
    },
  }

  number = settlements.next_number(edit tx, recorder, trip.id)
  check_answer(answer, told, new.overrule)
  settlements.add(edit tx, recorder, trip.id, number, answer, new.reason)
  tx.must_change("update {access.trips(recorder)} set is_settled = true where id = {trip.id}")
  trip_views.show_trip(recorder, edit tx, trip.id)
}

fn as_reported(told: [Report]) -> Answer {
  reported = counting.tally(told)
  Answer { day: reported.day, ground_id: reported.ground_id, lines: reported.lines }
}

fn check_answer(answer: Answer, told: [Report], overrule: Bool) {
  error.check(
    told.any(report => report.day == answer.day),
    "None of the trip's reports names that day.",
    code: "not_told",
  )
  error.check(
    told.any(report => report.ground_id == answer.ground_id),
    "None of the trip's reports names that ground.",
    code: "not_told",
  )

  if not overrule and not counting.recount(told, answer.lines).shares_fit {
    fail error.conflict("The crew's shares don't fit in that catch.", code: "shares_dont_fit")
  }
}

// The settlement stays in the trip's history.
fn reopen_trip(recorder: Recorder, edit tx: Tx, id: TripId) {
  trip = trips.find_current(edit tx, recorder, id)
  if not trip.is_settled {
    fail error.conflict("That trip isn't settled.", code: "not_settled")
  }

  tx.must_change("update {access.trips(recorder)} set is_settled = false where id = {trip.id}")
}
