// A few fish, for the tests that need no server.
import ./catches { Catch, Fish, Line }
import ./ids { FishId }

pub table Name | id: Int {
  fish         | 1
  tuna         | 2
  skipjack     | 3
  reef_fish    | 4
  parrotfish   | 5
  snapper      | 6
}

pub table group_of(name: Name) -> Name? {
  :fish                   => none
  :tuna or :reef_fish     => :fish
  :skipjack               => :tuna
  :parrotfish or :snapper => :reef_fish
}

fn fish_named(name: Name) -> Fish {
  group = fish_named(group_of(name) else return catches.any_fish)
  Fish { id: FishId(name.id), groups: group.groups + [group.id] }
}

pub fn catch_of(figures: [(Int, Name)]) -> Catch {
  figures.map(((count, name)) => Line { fish: fish_named(name), count })
}

// Returns a catch's lines in the order of Name.
pub fn figures_of(lines: [Line]) -> List<(Int, Name)> {
  lines
    .sorted_by(line => line.fish.id)
    .map(line => (Int(line.count), Name.all[Int(line.fish.id) - 1]))
}
