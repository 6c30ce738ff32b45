// A settlement records the crew's answer about a trip. It's kept beside the reports, and like them
// is only ever added and read.
import error
import json { Json }
import sql { Row }
import time { Date }
import server/db { Tx }
import server/row
import server/row_ids
import ./access { Reader, Recorder }
import ./catches { Count, Fish, Line }
import ./ids { FishId, GroundId, TripId }
import ./registers
import ./reports { LineView }
import ./standing { Answer }

// ## Adding

const max_settlements = 20

// Refuses a trip that has had all its settlements.
pub fn next_number(edit tx: Tx, recorder: Recorder, id: TripId) -> Int {
  last = row.required(
    tx.one<Int>(
      "select coalesce(max(number), 0) from {access.settlements(recorder)} where trip_id = {id}"
    )
  )

  if last >= max_settlements {
    fail error.conflict(
      "A trip can't have more than {max_settlements} settlements.",
      code: "too_many_settlements",
    )
  }

  last + 1
}

pub fn add(edit tx: Tx, recorder: Recorder, id: TripId, number: Int, answer: Answer, reason: Str) {
  fish_ids = answer.lines.map(line => line.fish.id)
  counts = answer.lines.map(line => Int(line.count))
  tx.execute("""
    insert into {access.settlements(recorder)}
      (trip_id, number, day, ground_id, fish_ids, counts, reason, recorded_by)
    values ({id}, {number}, {answer.day}, {answer.ground_id}, {fish_ids}::bigint[],
      {counts}::bigint[], {reason}, {access.account_id(recorder)})
    """)
}

// ## Reading

data StoredAnswer is Row {
  trip_id: TripId,
  day: Date,
  ground_id: GroundId,
  fish_ids: List<FishId>,
  counts: List<Count>,
}

fn StoredAnswer.lines(self) -> List<LineView> {
  List.filled_by(@fish_ids.size, at => LineView { fish_id: @fish_ids[at], count: @counts[at] })
}

// Returns what the last settlement of each of these trips says.
pub fn last_answers(edit tx: Tx, reader: Reader, trip_ids: [TripId]) -> Map<TripId, Answer> {
  if trip_ids.is_empty() { return Map() }
  stored = tx.all<StoredAnswer>("""
    select distinct on (trip_id) trip_id, day, ground_id, fish_ids, counts
    from {access.settlements_to_read(reader)}
    where trip_id = any({trip_ids}) order by trip_id desc, number desc
    """)

  fish = registers.load_fish(edit tx, reader, Set.of(stored.flat_map(each => each.fish_ids)).keys())
  Map.of(stored, each => (each.trip_id, each.answer(fish)))
}

fn StoredAnswer.answer(self, fish: Map<FishId, Fish>) -> Answer {
  lines = @lines().map(line => Line {
    fish: fish.get(line.fish_id) else panic("a settlement's fish are registered"),
    count: line.count,
  })

  Answer { day: @day, ground_id: @ground_id, lines }
}

data Settlement is Row { answer: StoredAnswer, reason: Text, recorded_by: Int, recorded_at: Moment }

pub data SettlementView {
  lines: List<LineView>,
  day: Date,
  ground_id: GroundId,
  reason: Text,
  recorded_by: Int,
  recorded_at: Moment,
}

pub SettlementView is Json { lines as "catch" }

// A settlement is never deleted, so its reason is always safe to repeat in the reply to a retry.
pub SettlementView is row_ids.Searchable { skip reason }

fn Settlement.view(self) -> SettlementView {
  SettlementView {
    lines: @answer.lines(),
    day: @answer.day,
    ground_id: @answer.ground_id,
    reason: @reason,
    recorded_by: @recorded_by,
    recorded_at: @recorded_at,
  }
}

// Returns all the settlements that each of these trips has had, oldest first.
pub fn histories(
  edit tx: Tx,
  recorder: Recorder,
  trip_ids: [TripId],
) -> List<List<SettlementView>> {
  by_trip = tx.all<Settlement>("""
    select * from {access.settlements(recorder)} where trip_id = any({trip_ids}) order by trip_id, number
    """)
    .group_by(each => each.answer.trip_id)
  trip_ids.map(id => if by_trip.get(id) is some(own) { own.map(each => each.view()) } else { [] })
}
