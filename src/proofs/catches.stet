// Why `union` is the least catch that covers its parts.
part of catches

// ## The tree of fish

// The first migration's register is a tree, and it stays one as fish are added under its groups.
pub proof fn registering_keeps_a_tree(register: [Fish], fish: Fish, group: Fish) {
  claim is_tree([any_fish])
  claim if is_tree(register)
      and register.has(group)
      and fish.groups == group.groups + [group.id]
      and (every other in register { other.id != fish.id }) {
    is_tree(register + [fish])
  }
}

spec fn Fish.has_distinct_groups(self) -> Bool {
  not @groups.has(@id) and every i in 0..@groups.size {
    every j in 0..i { @groups[i] != @groups[j] }
  }
}

// A fish's list of groups has each one's own groups before it.
proof fn group_is_registered(fish: Fish, at: Int, register: [Fish]) {
  require is_tree(register), register.has(fish), 0 <= at < fish.groups.size
  decreases fish.groups.size
  claim any group in register {
    group.id == fish.groups[at] and group.groups == fish.groups[..at]
  }

  if register.first_where(group => fish.groups == group.groups + [group.id]) is some(group) {
    if at < group.groups.size { group_is_registered(group, at, register) }
  }
}

proof fn group_comes_after_its_own(fish: Fish, at: Int, group: Fish, register: [Fish]) {
  require is_tree(register), register.has(fish), register.has(group)
  require 0 <= at < fish.groups.size, fish.groups[at] == group.id
  claim group.groups == fish.groups[..at]

  group_is_registered(fish, at, register)
}

proof fn groups_are_distinct(fish: Fish, register: [Fish]) {
  require is_tree(register), register.has(fish)
  decreases fish.groups.size
  claim fish.has_distinct_groups() and fish.is_a(any_fish.id)

  if fish.groups.find(fish.id) is some(at) { group_comes_after_its_own(fish, at, fish, register) }
  if register.first_where(group => fish.groups == group.groups + [group.id]) is some(group) {
    groups_are_distinct(group, register)
  }
}

proof fn tree_is_nested(register: [Fish]) {
  require is_tree(register)
  claim register.has(any_fish)
  claim every fish in register { fish.has_distinct_groups() and fish.is_a(any_fish.id) } by {
    groups_are_distinct(fish, register)
  }
}

proof fn is_inside(fish: Fish, group: Fish, register: [Fish]) {
  require is_tree(register), register.has(fish), register.has(group), fish.is_a(group.id)
  claim fish == group or group.groups.size < fish.groups.size
  claim every kind: FishId {
    if group.is_a(kind) { fish.is_a(kind) }
  }

  if fish.groups.find(group.id) is some(at) { group_comes_after_its_own(fish, at, group, register) }
}

proof fn groups_never_cross(fish: Fish, a: Fish, b: Fish, register: [Fish]) {
  require is_tree(register), register.has(fish), register.has(a), register.has(b)
  require fish.is_a(a.id), fish.is_a(b.id), b.groups.size <= a.groups.size
  claim a.is_a(b.id)

  is_inside(fish, a, register)
  if fish.groups.find(a.id) is some(i) and fish.groups.find(b.id) is some(j) {
    group_comes_after_its_own(fish, i, a, register)
    group_comes_after_its_own(fish, j, b, register)
  }
}

// ## It's enough to compare the kinds that a catch names

spec fn without(kind: FishId, lines: [Line]) -> [Line] {
  lines.filter(line => not line.fish.is_a(kind))
}

proof fn taking_out_group(group: Fish, kind: FishId, lines: [Line], register: [Fish]) {
  require is_tree(register), register.has(group), is_registered(lines, register), group.is_a(kind)
  claim is_registered(without(group.id, lines), register)
  claim number_of(kind, lines)
    == number_of(kind, without(group.id, lines)) + number_of(group.id, lines)

  prove every line in lines {
    if line.fish.is_a(group.id) { line.fish.is_a(kind) }
  } by {
    is_inside(line.fish, group, register)
  }
}

proof fn taking_out_neighbor(group: Fish, fish: Fish, lines: [Line], register: [Fish]) {
  require is_tree(register), register.has(group), register.has(fish), is_registered(lines, register)
  require group.groups.size <= fish.groups.size, not fish.is_a(group.id)
  claim number_of(fish.id, lines) == number_of(fish.id, without(group.id, lines))

  prove every line in lines {
    if line.fish.is_a(group.id) { not line.fish.is_a(fish.id) }
  } by {
    if line.fish.is_a(fish.id) { groups_never_cross(line.fish, fish, group, register) }
  }
}

// By induction, taking the broadest name of that kind out of both catches.
proof fn has_enough_of(kind: FishId, whole: [Line], lines: [Line], register: [Fish]) {
  require is_tree(register), is_registered(whole, register), is_registered(lines, register)
  require every line in lines {
    if line.fish.is_a(kind) {
      number_of(line.fish.id, lines) <= number_of(line.fish.id, whole)
    }
  }

  decreases lines.size
  claim number_of(kind, lines) <= number_of(kind, whole)

  if broadest(kind, lines) is some(group) {
    (rest, rest_of_whole) = (without(group.id, lines), without(group.id, whole))
    taking_out_group(group, kind, lines, register)
    taking_out_group(group, kind, whole, register)
    prove every line in rest {
      if line.fish.is_a(kind) {
        number_of(line.fish.id, rest) <= number_of(line.fish.id, rest_of_whole)
      }
    } by {
      prove lines.has(line)
      taking_out_neighbor(group, line.fish, lines, register)

      // The group that was taken out had none of this kind, in either catch.
      taking_out_neighbor(group, line.fish, whole, register)
    }

    has_enough_of(kind, rest_of_whole, rest, register)
  }
}

spec fn broadest(kind: FishId, lines: [Line]) -> Fish? {
  claim if result is some(fish) {
    fish.is_a(kind) and any line in lines { line.fish == fish }
  }

  claim every line in lines {
    if line.fish.is_a(kind) {
      result is some(fish) and fish.groups.size <= line.fish.groups.size
    }
  }

  last = lines.last() else return none
  earlier = broadest(kind, lines[..lines.size - 1])
  if not last.fish.is_a(kind) { return earlier }
  if earlier is some(fish) and fish.groups.size <= last.fish.groups.size {
    earlier
  } else {
    last.fish
  }
}

proof fn covers_by_names(whole: [Line], lines: [Line], register: [Fish]) {
  require is_tree(register), is_registered(whole, register), is_registered(lines, register)
  require size_of(lines) <= size_of(whole) or every line in lines { line.fish != any_fish }
  require every line in lines {
    line.fish == any_fish or number_of(line.fish.id, lines) <= number_of(line.fish.id, whole)
  }

  claim covers(whole, lines)

  all_are_fish(whole, register)
  prove every kind: FishId { number_of(kind, lines) <= number_of(kind, whole) } by {
    has_enough_of(kind, whole, lines, register)
  }
}

proof fn all_are_fish(lines: [Line], register: [Fish]) {
  require is_tree(register), is_registered(lines, register)
  claim number_of(any_fish.id, lines) == size_of(lines)

  tree_is_nested(register)
}

// ## The steps of `union`

spec fn Census.number(self, kind: FishId) -> Int { @counts.get(kind) else 0 }

spec fn Census.is_of(self, lines: [Line]) -> Bool {
  every kind: FishId { @number(kind) == number_of(kind, lines) }
}

spec fn are_minimums_of(minimums: [Minimum], lines: [Line]) -> Bool {
  minimums.size == lines.size and every at in 0..lines.size {
    minimums[at].fish == lines[at].fish
      and minimums[at].count == number_of(lines[at].fish.id, lines)
  }
}

spec fn are_all_minimums(minimums: [Minimum], parts: [Catch]) -> Bool {
  (every minimum in minimums {
    any part in parts { minimum.count == number_of(minimum.fish.id, part) }
  })
    and every part in parts {
      every line in part {
        any minimum in minimums {
          minimum.fish == line.fish and minimum.count == number_of(line.fish.id, part)
        }
      }
    }
}

spec fn are_in_order(minimums: [Minimum], register: [Fish]) -> Bool {
  is_tree(register) and every i in 0..minimums.size {
    register.has(minimums[i].fish)
      and every j in 0..i { minimums[i].fish.groups.size <= minimums[j].fish.groups.size }
  }
}

// Every minimum is met, and no kind that's named has any fish to spare.
spec fn just_meets(lines: [Line], minimums: [Minimum]) -> Bool {
  (every minimum in minimums {
    minimum.fish == any_fish or minimum.count <= number_of(minimum.fish.id, lines)
  })
    and every line in lines {
      line.fish != any_fish and any minimum in minimums {
        minimum.fish == line.fish and minimum.count == number_of(line.fish.id, lines)
      }
    }
}

// A later line is no narrower than an earlier one, so it adds to that kind only if it's the same.
proof fn meets_one_more(lines: [Line], line: Line, minimums: [Minimum], at: Int, register: [Fish]) {
  require 0 <= at < minimums.size,
    are_in_order(minimums, register),
    just_meets(lines, minimums[..at])
  require line.fish == minimums[at].fish, line.fish != any_fish
  require line.count == minimums[at].count - number_of(line.fish.id, lines)
  claim line.fish.has_distinct_groups() and just_meets(lines + [line], minimums[..at + 1])

  groups_are_distinct(line.fish, register)
  prove every earlier in lines {
    if line.fish.is_a(earlier.fish.id) { line.fish == earlier.fish }
  } by {
    is_inside(line.fish, earlier.fish, register)
  }
}

spec fn is_topped_up(lines: [Line], named: [Line], parts: [Catch]) -> Bool {
  (every part in parts { size_of(part) <= size_of(lines) })
    and (size_of(lines) == size_of(named) or any part in parts { size_of(lines) == size_of(part) })
    and (every line in lines { line.fish == any_fish or named.has(line) })
    and every kind: FishId {
      kind == any_fish.id or number_of(kind, lines) == number_of(kind, named)
    }
}

proof fn makes_union(
  parts: [Catch],
  minimums: [Minimum],
  named: [Line],
  lines: [Line],
  register: [Fish],
) {
  require are_registered(parts, register), are_in_order(minimums, register)
  require are_all_minimums(minimums, parts), just_meets(named, minimums)
  require is_topped_up(lines, named, parts)
  claim is_union(lines, parts, register)

  prove is_registered(named, register)
  prove is_registered(lines, register)
  prove every part in parts { covers(lines, part) } by { covers_by_names(lines, part, register) }
  prove every other: Catch {
    if is_registered(other, register) and (every part in parts { covers(other, part) }) {
      covers(other, lines)
    }
  } by {
    // `other` meets every minimum, and `named` has no more of any kind than one of those.
    covers_by_names(other, named, register)
    all_are_fish(other, register)
  }
}
