// Adds up a month's trips by fishing ground.
import json { Json }
import time { Date, YearMonth }
import ./catches { Catch, number_of, size_of, total }
import ./counting { Disagreement }
import ./ids { FishId, GroundId, TripId }
import ./standing { Doubt, Standing }

// A ground in a month, which is one line of the council's totals.
pub data Cell { month: YearMonth, ground_id: GroundId }

pub fn cell_of(day: Date, ground_id: GroundId) -> Cell {
  Cell { month: YearMonth { year: day.year, month: day.month }, ground_id }
}

// `told` has the cell that each of the trip's reports puts it in.
pub data CountedTrip { id: TripId, standing: Standing, told: List<Cell> }

fn CountedTrip.cell(self) -> Cell { cell_of(@standing.day, @standing.ground_id) }

pub data DisputedMark is Json { trip_id: TripId, count: Int, disagreements: List<Disagreement> }
pub data DoubtfulMark is Json { trip_id: TripId, count: Int, doubts: List<Doubt> }

pub data SettledMark is Json {
  trip_id: TripId,
  count: Int,
  reported_count: Int,
  disagreements: List<Disagreement>,
}

pub data GroundTotal {
  ground_id: GroundId,
  trips: Int = 0,
  lines: Catch = [],
  disputed: List<DisputedMark> = [],
  doubtful: List<DoubtfulMark> = [],
  settled: List<SettledMark> = [],

  // Trips that a report puts here, but that are counted on another ground or in another month.
  counted_elsewhere: List<TripId> = [],

  // Whether an unsettled trip is disputed here, or is counted elsewhere.
  has_disagreements: Bool = false,
}

spec fn belongs(trip: CountedTrip, month: YearMonth, ground_id: GroundId) -> Bool {
  trip.standing.ground_id == ground_id
    and trip.standing.day.year == month.year
    and trip.standing.day.month == month.month
}

// The ground has each of its trips once, and no others.
spec fn has_right_count(ground: GroundTotal, month: YearMonth, trips: [CountedTrip]) -> Bool {
  count = trips.sum(trip => {
    if belongs(trip, month, ground.ground_id) { size_of(trip.standing.lines) } else { 0 }
  })

  size_of(ground.lines) == count
    and ground.trips == trips.count(trip => belongs(trip, month, ground.ground_id))
}

spec fn has_right_kinds(ground: GroundTotal, month: YearMonth, trips: [CountedTrip]) -> Bool {
  every kind: FishId {
    number_of(kind, ground.lines) == trips.sum(trip => {
      if belongs(trip, month, ground.ground_id) { number_of(kind, trip.standing.lines) } else { 0 }
    })
  }
}

spec fn names_those_elsewhere(ground: GroundTotal, month: YearMonth, trips: [CountedTrip]) -> Bool {
  ground.counted_elsewhere
    == trips
      .filter(
        trip => trip.told.has(Cell { month, ground_id: ground.ground_id })
          and not belongs(trip, month, ground.ground_id)
      )
      .map(trip => trip.id)
}

// `disputed` has the ground's unsettled trips whose reports disagree and no others, in order.
spec fn tells_of_disputed(ground: GroundTotal, month: YearMonth, trips: [CountedTrip]) -> Bool {
  disputed = trips.filter(trip => {
    belongs(trip, month, ground.ground_id)
      and not trip.standing.is_settled()
      and trip.standing.disagreements.size > 0
  })

  ground.disputed.size == disputed.size
    and every at in 0..disputed.size { ground.disputed[at].is_of(disputed[at]) }
}

spec fn DisputedMark.is_of(self, trip: CountedTrip) -> Bool {
  @trip_id == trip.id
    and @count == size_of(trip.standing.lines)
    and identical(@disagreements, trip.standing.disagreements)
}

// `settled` has the ground's settled trips and no others, in order, each with both of its counts.
spec fn tells_of_settled(ground: GroundTotal, month: YearMonth, trips: [CountedTrip]) -> Bool {
  settled =
    trips.filter(trip => belongs(trip, month, ground.ground_id) and trip.standing.is_settled())
  ground.settled.size == settled.size
    and every at in 0..settled.size { ground.settled[at].is_of(settled[at]) }
}

spec fn SettledMark.is_of(self, trip: CountedTrip) -> Bool {
  @trip_id == trip.id
    and @count == size_of(trip.standing.lines)
    and @reported_count == trip.standing.reported_count
    and identical(@disagreements, trip.standing.disagreements)
}

// `doubtful` has the ground's trips that have doubts and no others, in order.
spec fn tells_of_doubts(ground: GroundTotal, month: YearMonth, trips: [CountedTrip]) -> Bool {
  doubtful =
    trips.filter(trip => belongs(trip, month, ground.ground_id) and trip.standing.doubts.size > 0)
  ground.doubtful.size == doubtful.size
    and every at in 0..doubtful.size { ground.doubtful[at].is_of(doubtful[at]) }
}

spec fn DoubtfulMark.is_of(self, trip: CountedTrip) -> Bool {
  @trip_id == trip.id
    and @count == size_of(trip.standing.lines)
    and identical(@doubts, trip.standing.doubts)
}

// Only an unsettled trip marks a ground, by being disputed there or by being counted elsewhere.
spec fn is_marked_rightly(ground: GroundTotal, month: YearMonth, trips: [CountedTrip]) -> Bool {
  ground.has_disagreements == trips.any(trip => {
    not trip.standing.is_settled()
      and if belongs(trip, month, ground.ground_id) {
        trip.standing.disagreements.size > 0
      } else {
        trip.told.has(Cell { month, ground_id: ground.ground_id })
      }
  })
}

// Returns a total for each ground that a report names in this month.
pub fn totals(month: YearMonth, trips: [CountedTrip]) -> List<GroundTotal> {
  claim every ground in result { has_right_count(ground, month, trips) }
  claim every ground in result { has_right_kinds(ground, month, trips) }
  claim every ground in result { names_those_elsewhere(ground, month, trips) }
  claim every ground in result { tells_of_disputed(ground, month, trips) }
  claim every ground in result { tells_of_settled(ground, month, trips) }
  claim every ground in result { tells_of_doubts(ground, month, trips) }
  claim every ground in result { is_marked_rightly(ground, month, trips) }

  // A ground that a report names is listed, even if that trip is counted elsewhere.
  claim every trip in trips {
    every cell in trip.told {
      if cell.month == month {
        any ground in result { ground.ground_id == cell.ground_id }
      }
    }
  }

  // No trip of the month is left out, and no ground is listed twice.
  claim every trip in trips {
    if belongs(trip, month, trip.standing.ground_id) {
      any ground in result { ground.ground_id == trip.standing.ground_id }
    }
  }

  claim every i in 0..result.size {
    every j in 0..i { result[i].ground_id != result[j].ground_id }
  }

  grounds_in(month, trips).map(ground_id => total_of(Cell { month, ground_id }, trips))
}

fn grounds_in(month: YearMonth, trips: [CountedTrip]) -> List<GroundId> {
  claim every trip in trips {
    if belongs(trip, month, trip.standing.ground_id) { result.has(trip.standing.ground_id) }
  }

  claim every trip in trips {
    every cell in trip.told {
      if cell.month == month { result.has(cell.ground_id) }
    }
  }

  claim every i in 0..result.size {
    every j in 0..i { result[i] != result[j] }
  }

  var grounds = List<GroundId>()
  cells = trips.map(trip => trip.cell()) + trips.flat_map(trip => trip.told)

  prove every trip in trips {
    every cell in trip.told { cells.has(cell) }
  }

  for cell in cells {
    if cell.month == month { grounds.push_unique(cell.ground_id) }
  }

  grounds
}

fn total_of(cell: Cell, trips: [CountedTrip]) -> GroundTotal {
  claim result.ground_id == cell.ground_id and has_right_count(result, cell.month, trips)
  claim has_right_kinds(result, cell.month, trips) and tells_of_disputed(result, cell.month, trips)
  claim names_those_elsewhere(result, cell.month, trips)
    and is_marked_rightly(result, cell.month, trips)
  claim tells_of_settled(result, cell.month, trips) and tells_of_doubts(result, cell.month, trips)

  var ground = GroundTotal { ground_id: cell.ground_id }
  for at, trip in trips {
    invariant ground.ground_id == cell.ground_id
      and has_right_count(ground, cell.month, trips[..at])

    if trip.cell() == cell {
      ground.add(trip)
    } else if trip.told.has(cell) {
      ground.counted_elsewhere.push(trip.id)
      if not trip.standing.is_settled() { ground.has_disagreements = true }
    }
  }

  ground.lines = catches.by_name(ground.lines)
  ground
}

fn GroundTotal.add(edit self, trip: CountedTrip) {
  Standing { lines, reported_count, disagreements, doubts, .. } = trip.standing
  count = total(lines)
  @trips += 1
  @lines += lines
  if trip.standing.is_settled() {
    @settled.push(SettledMark { trip_id: trip.id, count, reported_count, disagreements })
  } else if not disagreements.is_empty() {
    @disputed.push(DisputedMark { trip_id: trip.id, count, disagreements })
    @has_disagreements = true
  }

  if not doubts.is_empty() {
    @doubtful.push(DoubtfulMark { trip_id: trip.id, count, doubts })
  }
}
