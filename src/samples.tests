// A few fish and reports, for the tests that need no server.
import time { Date }
import ./catches { Catch, Fish, Line }
import ./counting { Report }
import ./ids { FishId, FisherId, GroundId, ReportId }

pub table Name | id: Int {
  fish         | 1
  tuna         | 2
  skipjack     | 3
  reef_fish    | 4
  parrotfish   | 5
  snapper      | 6
}

pub table group_of(name: Name) -> Name? {
  :fish                   => none
  :tuna or :reef_fish     => :fish
  :skipjack               => :tuna
  :parrotfish or :snapper => :reef_fish
}

fn fish_named(name: Name) -> Fish {
  group = fish_named(group_of(name) else return catches.any_fish)
  Fish { id: FishId(name.id), groups: group.groups + [group.id] }
}

pub fn catch_of(figures: [(Int, Name)]) -> Catch {
  figures.map(((count, name)) => Line { fish: fish_named(name), count })
}

pub fn figures_of(lines: [Line]) -> List<(Int, Name)> {
  lines.map(line => (Int(line.count), Name.all[Int(line.fish.id) - 1]))
}

pub fn date(text: Str) -> Date { Date.read(text) else panic("that's a date") }

// Each fisher makes one report, unless a test changes `fisher_id`.
pub fn share(id: Int, figures: [(Int, Name)]) -> Report {
  Report {
    id: ReportId(id),
    fisher_id: FisherId(id),
    ground_id: GroundId(1),
    day: date("2027-02-10"),
    scope: :share,
    lines: catch_of(figures),
  }
}

pub fn boat_total(id: Int, figures: [(Int, Name)]) -> Report {
  Report { ..share(id, figures), scope: :boat_total }
}
