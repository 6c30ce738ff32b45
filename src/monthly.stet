// Adds up a month's trips by fishing ground.
import json { Json }
import time { Date, YearMonth }
import ./catches { Catch, size_of, total }
import ./counting { Disagreement, Tally }
import ./ids { GroundId, TripId }

// A ground in a month, which is one line of the council's totals.
pub data Cell { month: YearMonth, ground_id: GroundId }

pub fn cell_of(day: Date, ground_id: GroundId) -> Cell {
  Cell { month: YearMonth { year: day.year, month: day.month }, ground_id }
}

// `told` has the cell that each of the trip's reports puts it in.
pub data CountedTrip { id: TripId, tally: Tally, told: List<Cell> }

fn CountedTrip.cell(self) -> Cell { cell_of(@tally.day, @tally.ground_id) }

pub data Mark is Json { trip_id: TripId, count: Int, disagreements: List<Disagreement> }

pub data GroundTotal {
  ground_id: GroundId,
  trips: Int = 0,
  lines: Catch = [],
  disputed: List<Mark> = [],

  // Trips that a report puts here, but that are counted on another ground or in another month.
  counted_elsewhere: List<TripId> = [],
}

spec fn belongs(trip: CountedTrip, month: YearMonth, ground_id: GroundId) -> Bool {
  trip.tally.ground_id == ground_id
    and trip.tally.day.year == month.year
    and trip.tally.day.month == month.month
}

// The ground has each of its trips once and no others, and marks those whose reports disagree.
spec fn is_right(ground: GroundTotal, month: YearMonth, trips: [CountedTrip]) -> Bool {
  count = trips.sum(trip => {
    if belongs(trip, month, ground.ground_id) { size_of(trip.tally.lines) } else { 0 }
  })

  size_of(ground.lines) == count
    and ground.trips == trips.count(trip => belongs(trip, month, ground.ground_id))
    and every trip in trips {
      if belongs(trip, month, ground.ground_id) and trip.tally.disagreements.size > 0 {
        any mark in ground.disputed { mark.trip_id == trip.id }
      }
    }
}

// Returns a total for each ground that a report names in this month.
pub fn totals(month: YearMonth, trips: [CountedTrip]) -> List<GroundTotal> {
  claim every ground in result { is_right(ground, month, trips) }

  // No trip of the month is left out, and no ground is listed twice.
  claim every trip in trips {
    if belongs(trip, month, trip.tally.ground_id) {
      any ground in result { ground.ground_id == trip.tally.ground_id }
    }
  }

  claim every i in 0..result.size {
    every j in 0..i { result[i].ground_id != result[j].ground_id }
  }

  grounds_in(month, trips).map(ground_id => total_of(Cell { month, ground_id }, trips))
}

fn grounds_in(month: YearMonth, trips: [CountedTrip]) -> List<GroundId> {
  claim every trip in trips {
    if belongs(trip, month, trip.tally.ground_id) { result.has(trip.tally.ground_id) }
  }

  claim every i in 0..result.size {
    every j in 0..i { result[i] != result[j] }
  }

  var grounds = List<GroundId>()
  for cell in trips.map(trip => trip.cell()) + trips.flat_map(trip => trip.told) {
    if cell.month == month { grounds.push_unique(cell.ground_id) }
  }

  grounds
}

fn total_of(cell: Cell, trips: [CountedTrip]) -> GroundTotal {
  claim result.ground_id == cell.ground_id and is_right(result, cell.month, trips)

  var ground = GroundTotal { ground_id: cell.ground_id }
  for at, trip in trips {
    invariant ground.ground_id == cell.ground_id and is_right(ground, cell.month, trips[..at])

    if trip.cell() == cell {
      ground.add(trip)
    } else if trip.told.has(cell) {
      ground.counted_elsewhere.push(trip.id)
    }
  }

  ground.lines = catches.by_name(ground.lines)
  ground
}

fn GroundTotal.add(edit self, trip: CountedTrip) {
  Tally { lines, disagreements, .. } = trip.tally
  @trips += 1
  @lines += lines
  if not disagreements.is_empty() {
    @disputed.push(Mark { trip_id: trip.id, count: total(lines), disagreements })
  }
}
