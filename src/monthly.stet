// Adds up a month's trips by fishing ground.
import json { Json }
import time { Date, YearMonth }
import ./catches { Catch, total }
import ./counting { Disagreement, Tally }
import ./ids { GroundId, TripId }

// A ground in a month, which is one line of the council's totals.
pub data Cell { month: YearMonth, ground_id: GroundId }

pub fn cell_of(day: Date, ground_id: GroundId) -> Cell {
  Cell { month: YearMonth { year: day.year, month: day.month }, ground_id }
}

// `told` has the cell that each of the trip's reports puts it in.
pub data CountedTrip { id: TripId, tally: Tally, told: List<Cell> }

fn CountedTrip.cell(self) -> Cell { cell_of(@tally.day, @tally.ground_id) }

pub data Mark is Json { trip_id: TripId, count: Int, disagreements: List<Disagreement> }

pub data GroundTotal {
  ground_id: GroundId,
  trips: Int = 0,
  lines: Catch = [],
  disputed: List<Mark> = [],

  // Trips that a report puts here, but that are counted on another ground or in another month.
  counted_elsewhere: List<TripId> = [],
}

// Returns a total for each ground that a report names in this month.
pub fn totals(month: YearMonth, trips: [CountedTrip]) -> List<GroundTotal> {
  grounds_in(month, trips).map(ground_id => total_of(Cell { month, ground_id }, trips))
}

fn grounds_in(month: YearMonth, trips: [CountedTrip]) -> List<GroundId> {
  var grounds = List<GroundId>()
  for trip in trips {
    for cell in [trip.cell()] + trip.told {
      if cell.month == month { grounds.push_unique(cell.ground_id) }
    }
  }

  grounds
}

fn total_of(cell: Cell, trips: [CountedTrip]) -> GroundTotal {
  var ground = GroundTotal { ground_id: cell.ground_id }
  for trip in trips {
    if trip.cell() == cell {
      ground.add(trip)
    } else if trip.told.has(cell) {
      ground.counted_elsewhere.push(trip.id)
    }
  }

  ground.lines = catches.by_name(ground.lines)
  ground
}

fn GroundTotal.add(edit self, trip: CountedTrip) {
  Tally { lines, disagreements, .. } = trip.tally
  @trips += 1
  @lines += lines
  if not disagreements.is_empty() {
    @disputed.push(Mark { trip_id: trip.id, count: total(lines), disagreements })
  }
}
