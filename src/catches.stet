// Compares catches whose fish are named more or less exactly. "20 reef fish" may well contain
// someone's "5 parrotfish", but can't contain their "5 tuna".
import ./ids { FishId }

// A species or a group of them, with every broader group that it's in.
pub data Fish { id: FishId, groups: List<FishId> }

// The broadest group, which has all the others in it.
pub const any_fish = Fish { id: FishId(1), groups: [] }

pub fn Fish.is_in(self, group: Fish) -> Bool {
  group.id == any_fish.id or group.id == @id or @groups.has(group.id)
}

pub type Count = Int where it >= 1
pub data Line { fish: Fish, count: Count }

// The lines of a catch are about different fish, so "3 skipjack, 4 tuna" is 7 tuna.
pub type Catch = List<Line>

pub fn total(lines: [Line]) -> Int { lines.sum(line => line.count) }

// How many of the fish are said to be in `group`.
pub fn count_in(lines: [Line], group: Fish) -> Int {
  lines.sum(line => if line.fish.is_in(group) { line.count } else { 0 })
}

// Returns the smallest catch that `a` and `b` could each be a part of. A fish that both tell of is
// in it once, under the more exact name.
pub fn union(a: [Line], b: [Line]) -> Catch {
  named = a.map(line => line.fish) + b.map(line => line.fish) + [any_fish]

  // Narrow names come first, so that a group only gets the fish that they haven't accounted for.
  var lines = Catch()
  for fish in named.sorted_by(fish => -fish.groups.size) {
    missing = max(count_in(a, fish), count_in(b, fish)) - count_in(lines, fish)
    if missing > 0 { lines.push(Line { fish, count: missing }) }
  }

  lines
}

// Adds fish that `lines` doesn't have yet, keeping one line for each name.
pub fn add(edit lines: Catch, more: [Line]) {
  for line in more {
    match lines.find_where(known => known.fish == line.fish) {
      some(at) => lines[at].count += line.count
      none => lines.push(line)
    }
  }
}
