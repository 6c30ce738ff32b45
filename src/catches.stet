// Compares catches whose fish are named more or less exactly. "20 reef fish" may well contain
// someone's "5 parrotfish", but can't contain their "5 tuna".
import ./ids { FishId }

part proofs/catches

// A species or a group of them, with every broader group that it's in.
pub data Fish { id: FishId, groups: List<FishId> }

// The broadest group, which has all the others in it.
pub const any_fish = Fish { id: FishId(1), groups: [] }

pub type Count = Int where it >= 1
pub data Line { fish: Fish, count: Count }

// The lines of a catch are about different fish, so "3 skipjack, 4 tuna" is 7 tuna.
pub type Catch = List<Line>

// The exact number of fish, for claims.
pub spec fn size_of(lines: [Line]) -> Int {
  claim result >= 0

  lines.sum(line => line.count)
}

pub fn total(lines: [Line]) -> Int {
  claim result == size_of(lines)

  lines.sum(line => line.count)
}

// ## Kinds of fish, for claims

// `kind` is the fish's own name or one of its groups.
pub spec fn Fish.is_a(self, kind: FishId) -> Bool { @id == kind or @groups.has(kind) }

pub spec fn number_of(kind: FishId, lines: [Line]) -> Int {
  claim 0 <= result <= size_of(lines)

  lines.sum(line => if line.fish.is_a(kind) { Int(line.count) } else { 0 })
}

// `whole` has at least as many of each species and group as `lines` tells of.
pub spec fn covers(whole: [Line], lines: [Line]) -> Bool {
  size_of(lines) <= size_of(whole)
    and every kind: FishId { number_of(kind, lines) <= number_of(kind, whole) }
}

// The claims about kinds suppose that the fish form one tree. The database sees to that, by the
// fish table's primary key and its rule `fish_is_in_its_group`.
pub spec fn is_tree(register: [Fish]) -> Bool {
  opaque
  register.has(any_fish) and every fish in register {
    (every other in register { other.id != fish.id or other == fish })
      and (fish == any_fish or any group in register { fish.groups == group.groups + [group.id] })
  }
}

pub spec fn is_registered(lines: [Line], register: [Fish]) -> Bool {
  every line in lines { register.has(line.fish) }
}

pub spec fn are_registered(parts: [Catch], register: [Fish]) -> Bool {
  is_tree(register) and every part in parts { is_registered(part, register) }
}

// It has all that any part tells of, and nothing that a catch which has all that could lack.
pub spec fn is_union(lines: [Line], parts: [Catch], register: [Fish]) -> Bool {
  is_registered(lines, register)
    and (every part in parts { covers(lines, part) })
    and every other: Catch {
      if is_registered(other, register) and (every part in parts { covers(other, part) }) {
        covers(other, lines)
      }
    }
}

// ## Comparing catches

// How many fish go by each name, counting each fish under all of its groups too.
type Census { counts: Map<FishId, Int> = Map() }

fn Census.add(edit self, line: Line) {
  claim every kind: FishId {
    if line.fish.has_distinct_groups() {
      @number(kind)
        == (old self).number(kind) + if line.fish.is_a(kind) { Int(line.count) } else { 0 }
    }
  }

  @counts.get_or_insert(line.fish.id, 0) += line.count
  for at, group in line.fish.groups {
    invariant every kind: FishId {
      if line.fish.has_distinct_groups() {
        @number(kind)
          == (old self).number(kind)
            + if kind == line.fish.id or line.fish.groups[..at].has(kind) {
              Int(line.count)
            } else {
              0
            }
      }
    }

    @counts.get_or_insert(group, 0) += line.count
  }
}

fn Census.count_of(self, fish: Fish) -> Int { @counts.get(fish.id) else 0 }

// Some catch has this many of a fish, whether under that name or more exact ones.
data Minimum { fish: Fish, count: Int }

fn minimums_of(lines: [Line]) -> List<Minimum> {
  claim if (every line in lines { line.fish.has_distinct_groups() }) {
    are_minimums_of(result, lines)
  }

  var census = Census {}
  for at, line in lines {
    invariant if (every each in lines { each.fish.has_distinct_groups() }) {
      census.is_of(lines[..at])
    }

    census.add(line)
  }

  lines.map(line => Minimum { fish: line.fish, count: census.count_of(line.fish) })
}

// Returns the smallest catch that each of `parts` could be a part of. A fish that several tell of
// is in it once, under its most exact name.
pub fn union(parts: [Catch]) -> Catch {
  claim every part in parts { size_of(part) <= size_of(result) }
  claim every register: List<Fish> {
    if are_registered(parts, register) { is_union(result, parts, register) }
  }

  minimums = narrowest_first(parts)
  var lines = meet(minimums)
  spec named = lines
  top_up(edit lines, parts)
  prove every register: List<Fish> {
    if are_registered(parts, register) { is_union(lines, parts, register) }
  } by {
    makes_union(parts, minimums, named, lines, register)
  }

  lines
}

// Narrow names come first, so that a group only gets the fish that they haven't accounted for.
fn narrowest_first(parts: [Catch]) -> List<Minimum> {
  claim every register: List<Fish> {
    if are_registered(parts, register) {
      are_in_order(result, register) and are_all_minimums(result, parts)
    }
  }

  prove every register: List<Fish> {
    if are_registered(parts, register) {
      every fish in register { fish.has_distinct_groups() }
    }
  } by {
    tree_is_nested(register)
  }

  parts.flat_map(part => minimums_of(part)).sorted_by(each => -each.fish.groups.size)
}

// Returns the fewest fish that meet the minimums, leaving out the broadest group's.
fn meet(minimums: [Minimum]) -> Catch {
  claim every register: List<Fish> {
    if are_in_order(minimums, register) { just_meets(result, minimums) }
  }

  var lines = Catch(), census = Census {}
  for at, minimum in minimums {
    invariant every register: List<Fish> {
      if are_in_order(minimums, register) {
        census.is_of(lines) and just_meets(lines, minimums[..at])
      }
    }

    missing = minimum.count - census.count_of(minimum.fish)
    if missing <= 0 or minimum.fish == any_fish { continue }
    line = Line { fish: minimum.fish, count: missing }
    prove every register: List<Fish> {
      if are_in_order(minimums, register) {
        line.fish.has_distinct_groups() and just_meets(lines + [line], minimums[..at + 1])
      }
    } by {
      meets_one_more(lines, line, minimums, at, register)
    }

    census.add(line)
    lines.push(line)
  }

  lines
}

// The broadest group's minimum is a part's whole total.
fn top_up(edit lines: Catch, parts: [Catch]) {
  claim is_topped_up(lines, old lines, parts)

  for at, part in parts {
    invariant is_topped_up(lines, old lines, parts[..at])

    missing = total(part) - total(lines)
    if missing > 0 { lines.push(Line { fish: any_fish, count: missing }) }
  }
}

// Returns the same catch with one line for each name, in order of id.
pub fn by_name(lines: [Line]) -> Catch {
  claim size_of(result) == size_of(lines)
  claim every kind: FishId { number_of(kind, result) == number_of(kind, lines) }
  claim every register: List<Fish> {
    if is_registered(lines, register) { is_registered(result, register) }
  }

  var combined = Catch()
  sorted = lines.sorted_by(line => line.fish.id)
  for at, line in sorted {
    invariant every kind: FishId { number_of(kind, combined) == number_of(kind, sorted[..at]) }

    if edit combined.last() is some(last) and last.fish == line.fish {
      last.count += line.count
    } else {
      combined.push(line)
    }
  }

  combined
}
