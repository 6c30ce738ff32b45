// Compares catches whose fish are named more or less exactly. "20 reef fish" may well contain
// someone's "5 parrotfish", but can't contain their "5 tuna".
import ./ids { FishId }

// A species or a group of them, with every broader group that it's in.
pub data Fish { id: FishId, groups: List<FishId> }

// The broadest group, which has all the others in it.
pub const any_fish = Fish { id: FishId(1), groups: [] }

pub type Count = Int where it >= 1
pub data Line { fish: Fish, count: Count }

// The lines of a catch are about different fish, so "3 skipjack, 4 tuna" is 7 tuna.
pub type Catch = List<Line>

// The exact number of fish, for claims.
pub spec fn size_of(lines: [Line]) -> Int {
  claim result >= 0

  lines.sum(line => line.count)
}

pub fn total(lines: [Line]) -> Int {
  claim result == size_of(lines)

  lines.sum(line => line.count)
}

// How many fish go by each name, counting each fish under all of its groups too.
type Census { counts: Map<FishId, Int> = Map() }

fn Census.add(edit self, line: Line) {
  @counts.get_or_insert(line.fish.id, 0) += line.count
  for group in line.fish.groups { @counts.get_or_insert(group, 0) += line.count }
}

fn Census.count_of(self, fish: Fish) -> Int { @counts.get(fish.id) else 0 }

// Some catch has this many of a fish, whether under that name or more exact ones.
data Minimum { fish: Fish, count: Int }

fn minimums_of(lines: [Line]) -> List<Minimum> {
  var census = Census {}
  for line in lines { census.add(line) }
  lines.map(line => Minimum { fish: line.fish, count: census.count_of(line.fish) })
}

// Returns the smallest catch that each of `parts` could be a part of. A fish that several tell of
// is in it once, under its most exact name.
pub fn union(parts: [Catch]) -> Catch {
  claim every part in parts { size_of(part) <= size_of(result) }

  // Narrow names come first, so that a group only gets the fish that they haven't accounted for.
  minimums = parts.flat_map(part => minimums_of(part)).sorted_by(each => -each.fish.groups.size)

  var lines = Catch(), census = Census {}
  for minimum in minimums {
    missing = minimum.count - census.count_of(minimum.fish)
    if missing <= 0 or minimum.fish == any_fish { continue }
    line = Line { fish: minimum.fish, count: missing }
    census.add(line)
    lines.push(line)
  }

  // The broadest group's minimum is a part's whole total.
  for part in parts {
    missing = total(part) - total(lines)
    if missing > 0 { lines.push(Line { fish: any_fish, count: missing }) }
  }

  lines
}

// Returns the same catch with one line for each name, in order of id.
pub fn by_name(lines: [Line]) -> Catch {
  claim size_of(result) == size_of(lines)

  var combined = Catch()
  for line in lines.sorted_by(line => line.fish.id) {
    if edit combined.last() is some(last) and last.fish.id == line.fish.id {
      last.count += line.count
    } else {
      combined.push(line)
    }
  }

  combined
}
