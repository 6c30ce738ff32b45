// A settlement records the crew's answer about a trip. It's kept beside the reports, and like them
// is only ever added and read.
import error
import json { Json }
import sql { Row }
import time { Date }
import server/db { Tx }
import server/http
import server/row
import server/row_ids
import server/verbs { Verbs }
import ./access { Reader, Recorder }
import ./catches { Catch, Count, Fish, Line }
import ./counting { Report }
import ./ids { FishId, GroundId, TripId }
import ./registers
import ./reports { LineView }
import ./sent_catch { SentCatch }
import ./standing { Answer }
import ./trips { TripView }
import ./wording { Reason }

pub fn add_routes(edit router: http.Router<Text>) {
  router.change("POST /trips/:id/settle", settle_trip)
  router.change("POST /trips/:id/reopen", reopen_trip)
}

// ## Settling

const max_settlements = 20

data NewSettlement {
  reason: Reason,
  lines: SentCatch? = none,
  day: Date? = none,
  ground_id: GroundId? = none,
  overrule: Bool = false,
}

NewSettlement is Json { lines as "catch" }

fn settle_trip(recorder: Recorder, edit tx: Tx, id: TripId, new: NewSettlement) -> TripView {
  trip = trips.find_current(edit tx, recorder, id)
  loaded = trips.load(edit tx, recorder.caller, [trip])[0]
  told = loaded.originals.map(each => each.to_count())

  // What's left out stays as it is.
  present = loaded.answer else as_reported(told)
  answer = Answer {
    day: new.day else present.day,
    ground_id: new.ground_id else present.ground_id,
    lines: if new.lines is some(sent) {
      sent_catch.check(edit tx, recorder, sent)
    } else {
      present.lines
    },
  }

  number = next_number(edit tx, recorder, trip.id)
  check_answer(answer, told, new.overrule)
  insert(edit tx, recorder, trip.id, number, answer, new.reason)
  tx.must_change("update {access.trips(recorder)} set is_settled = true where id = {trip.id}")
  trips.show_trip(recorder, edit tx, trip.id)
}

fn as_reported(told: [Report]) -> Answer {
  reported = counting.tally(told)
  Answer { day: reported.day, ground_id: reported.ground_id, lines: reported.lines }
}

fn next_number(edit tx: Tx, recorder: Recorder, id: TripId) -> Int {
  last = row.required(
    tx.one<Int>(
      "select coalesce(max(number), 0) from {access.settlements(recorder)} where trip_id = {id}"
    )
  )

  if last >= max_settlements {
    fail error.conflict(
      "A trip can't have more than {max_settlements} settlements.",
      code: "too_many_settlements",
    )
  }

  last + 1
}

fn check_answer(answer: Answer, told: [Report], overrule: Bool) {
  error.check(
    told.any(report => report.day == answer.day),
    "None of the trip's reports names that day.",
    code: "not_told",
  )
  error.check(
    told.any(report => report.ground_id == answer.ground_id),
    "None of the trip's reports names that ground.",
    code: "not_told",
  )

  if not overrule and not counting.recount(told, answer.lines).shares_fit {
    fail error.conflict("The crew's shares don't fit in that catch.", code: "shares_dont_fit")
  }
}

fn insert(edit tx: Tx, recorder: Recorder, id: TripId, number: Int, answer: Answer, reason: Str) {
  fish_ids = answer.lines.map(line => line.fish.id)
  counts = answer.lines.map(line => Int(line.count))
  tx.execute("""
    insert into {access.settlements(recorder)}
      (trip_id, number, day, ground_id, fish_ids, counts, reason, recorded_by)
    values ({id}, {number}, {answer.day}, {answer.ground_id}, {fish_ids}::bigint[],
      {counts}::bigint[], {reason}, {access.account_id(recorder)})
    """)
}

// The settlement stays in the trip's history.
fn reopen_trip(recorder: Recorder, edit tx: Tx, id: TripId) {
  trip = trips.find_current(edit tx, recorder, id)
  if not trip.is_settled {
    fail error.conflict("That trip isn't settled.", code: "not_settled")
  }

  tx.must_change("update {access.trips(recorder)} set is_settled = false where id = {trip.id}")
}

// ## Reading

data StoredAnswer is Row {
  trip_id: TripId,
  day: Date,
  ground_id: GroundId,
  fish_ids: List<FishId>,
  counts: List<Count>,
}

// Returns what the last settlement of each of these trips says.
pub fn last_answers(edit tx: Tx, reader: Reader, trip_ids: [TripId]) -> Map<TripId, Answer> {
  if trip_ids.is_empty() { return Map() }
  stored = tx.all<StoredAnswer>("""
    select distinct on (trip_id) trip_id, day, ground_id, fish_ids, counts
    from {access.settlements_to_read(reader)}
    where trip_id = any({trip_ids}) order by trip_id desc, number desc
    """)

  fish = registers.load_fish(edit tx, reader, Set.of(stored.flat_map(each => each.fish_ids)).keys())
  Map.of(stored, each => (each.trip_id, each.answer(fish)))
}

fn StoredAnswer.answer(self, fish: Map<FishId, Fish>) -> Answer {
  lines = List.filled_by(@fish_ids.size, at => Line {
    fish: fish.get(@fish_ids[at]) else panic("a settlement's fish are registered"),
    count: @counts[at],
  })

  Answer { day: @day, ground_id: @ground_id, lines }
}

data Settlement is Row { answer: StoredAnswer, reason: Text, recorded_by: Int, recorded_at: Moment }

pub data SettlementView {
  lines: List<LineView>,
  day: Date,
  ground_id: GroundId,
  reason: Text,
  recorded_by: Int,
  recorded_at: Moment,
}

pub SettlementView is Json { lines as "catch" }

// A settlement is never deleted, so its reason is always safe to repeat in the reply to a retry.
pub SettlementView is row_ids.Searchable { skip reason }

fn Settlement.view(self) -> SettlementView {
  StoredAnswer { day, ground_id, fish_ids, counts, .. } = @answer
  SettlementView {
    lines: List.filled_by(fish_ids.size, at => LineView {
      fish_id: fish_ids[at],
      count: counts[at],
    }),
    day,
    ground_id,
    reason: @reason,
    recorded_by: @recorded_by,
    recorded_at: @recorded_at,
  }
}

// Returns all the settlements that each of these trips has had, oldest first.
pub fn histories(
  edit tx: Tx,
  recorder: Recorder,
  trip_ids: [TripId],
) -> List<List<SettlementView>> {
  by_trip = tx.all<Settlement>("""
    select * from {access.settlements(recorder)} where trip_id = any({trip_ids}) order by trip_id, number
    """)
    .group_by(each => each.answer.trip_id)
  trip_ids.map(id => if by_trip.get(id) is some(own) { own.map(each => each.view()) } else { [] })
}
