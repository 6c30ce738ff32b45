import ./samples { Name, catch_of, figures_of, group_of }

fn union_of(a: [(Int, Name)], b: [(Int, Name)]) -> List<(Int, Name)> {
  figures_of(by_name(union([catch_of(a), catch_of(b)])))
}

test "a species is found inside its group" {
  expect union_of([(20, :reef_fish)], [(5, :parrotfish)]) == [(15, :reef_fish), (5, :parrotfish)]
  expect union_of([(20, :fish)], [(5, :skipjack)]) == [(15, :fish), (5, :skipjack)]
}

test "a group is found among its species" {
  species: List<(Int, Name)> = [(4, :parrotfish), (3, :snapper)]
  expect union_of(species, [(7, :reef_fish)]) == species
  expect union_of(species, [(8, :reef_fish)]) == [(1, :reef_fish), (4, :parrotfish), (3, :snapper)]
}

test "one fish of a group can't be two species" {
  expect union_of([(10, :reef_fish)], [(8, :parrotfish), (7, :snapper)])
    == [(8, :parrotfish), (7, :snapper)]
}

test "unrelated fish are kept apart" {
  expect union_of([(10, :tuna)], [(3, :snapper)]) == [(10, :tuna), (3, :snapper)]
  expect union_of([], []).is_empty()
}

test "lines of the same name are combined" {
  lines = by_name(catch_of([(2, :tuna), (1, :snapper), (3, :tuna), (4, :skipjack)]))
  expect figures_of(lines) == [(5, :tuna), (4, :skipjack), (1, :snapper)]
}

fn is_under(name: Name, group: Name) -> Bool {
  name == group or (group_of(name) is some(broader) and is_under(broader, group))
}

// A slow model, which tries every way of pairing single fish that could be the same one.
fn most_pairs(a: [Name], b: [Name]) -> Int {
  first = a.first() else return 0
  var best = most_pairs(a[1..], b)
  for at, other in b {
    if is_under(first, other) or is_under(other, first) {
      best = max(best, 1 + most_pairs(a[1..], b[..at] + b[at + 1..]))
    }
  }

  best
}

type Basket = List<Name> where it.size <= 6

fn counted(basket: Basket) -> Catch {
  catch_of(
    Name.all
      .filter(name => basket.has(name))
      .map(name => (basket.count(each => each == name), name))
  )
}

test "a union has as few fish as pairing them one by one can leave" (a: Basket, b: Basket) {
  both = union([counted(a), counted(b)])
  expect total(both) == a.size + b.size - most_pairs(a, b)
  expect by_name(both) == by_name(union([counted(b), counted(a)]))
  expect by_name(both) == by_name(union([both, counted(a)]))
}

test "a union of three is the same as one made two at a time" (a: Basket, b: Basket, c: Basket) {
  in_steps = union([union([counted(a), counted(b)]), counted(c)])
  expect by_name(union([counted(a), counted(b), counted(c)])) == by_name(in_steps)
}
