// A slow model of how a trip is counted, written from README.md and NOTES.md. It shares no logic
// with the program.
import json { Json }
import ./samples { Name, group_of }

// `fish` has one item for each fish.
pub data PlainReport {
  id: Int,
  fisher: Int,
  ground: Int,
  day: Text,
  is_total: Bool,
  fish: List<Name>,
}

pub data Flag is Json { problem: Text, report_ids: List<Int>, difference: Int? = none }

// Neither the order of the flags nor that of their reports is a rule.
pub fn described(flags: [Flag]) -> List<Text> {
  flags
    .map(flag => "{flag.problem} {flag.report_ids.sorted()} by {flag.difference else -1}")
    .sorted()
}

pub data PlainCount { fish: List<Name> = [], counted_ids: List<Int> = [], flags: List<Flag> = [] }

fn is_under(name: Name, group: Name) -> Bool {
  name == group or (group_of(name) is some(broader) and is_under(broader, group))
}

// The fewest fish of this group that each of the baskets could have come from.
fn fewest(baskets: [List<Name>], group: Name = :fish) -> List<Name> {
  var fish = List<Name>()
  for name in Name.all {
    if group_of(name) == group { fish += fewest(baskets, name) }
  }

  while baskets.any(basket => basket.count(name => is_under(name, group)) > fish.size) {
    fish.push(group)
  }

  fish
}

// The report that says when and where the trip went.
pub fn lead(reports: [PlainReport]) -> PlainReport {
  reports.sorted_by(report => (not report.is_total, -report.fish.size, report.id))[0]
}

fn count_once(reports: [PlainReport], problem: Str) -> PlainCount {
  if reports.is_empty() { return PlainCount {} }
  (largest, all_told) = (lead(reports), fewest(reports.map(report => report.fish)))
  lacking = reports.map(report => all_told.size - report.fish.size).max() else 0
  if lacking == 0 {
    return PlainCount { fish: all_told, counted_ids: [largest.id] }
  }

  flag = Flag { problem, report_ids: reports.map(report => report.id), difference: lacking }
  PlainCount { fish: largest.fish, counted_ids: [largest.id], flags: [flag] }
}

pub fn count(reports: [PlainReport]) -> PlainCount {
  var shares = PlainCount {}
  for fisher in Set.of(reports.map(report => report.fisher)) {
    told = reports.filter(report => not report.is_total and report.fisher == fisher)
    own = count_once(told, "own_shares_differ")
    shares.fish += own.fish
    shares.counted_ids += own.counted_ids
    shares.flags += own.flags
  }

  report_ids = reports.map(report => report.id)
  if reports.any(report => report.ground != reports[0].ground) {
    shares.flags.push(Flag { problem: "grounds_differ", report_ids })
  }

  if reports.any(report => report.day != reports[0].day) {
    shares.flags.push(Flag { problem: "days_differ", report_ids })
  }

  if not lead(reports).is_total { return shares }

  var boat = count_once(reports.filter(report => report.is_total), "boat_totals_differ")
  boat.flags += shares.flags
  both = fewest([boat.fish, shares.fish])
  if both.size == boat.fish.size {
    boat.fish = both
  } else {
    // An excess is about every report, apart from those that lost to another of the same fish.
    chosen = boat.counted_ids + shares.counted_ids
    in_conflict =
      boat.flags.filter(flag => flag.difference is not none).flat_map(flag => flag.report_ids)
    boat.flags.push(Flag {
      problem: "shares_exceed_total",
      report_ids: report_ids.filter(id => chosen.has(id) or not in_conflict.has(id)),
      difference: both.size - boat.fish.size,
    })
  }

  boat
}

// Counts a settled catch as the trip's only boat total. Also says whether the shares fit in it.
pub fn count_settled(reports: [PlainReport], fish: [Name]) -> (List<Name>, Bool) {
  only_total = PlainReport { ..reports[0], id: -1, is_total: true, fish }
  counted = count(reports.filter(report => not report.is_total) + [only_total])
  (counted.fish, counted.flags.all(flag => flag.problem != "shares_exceed_total"))
}

// One figure for each name, in order of id.
pub fn figures(fish: [Name]) -> List<(Int, Name)> {
  Name.all.filter(name => fish.has(name)).map(name => (fish.count(each => each == name), name))
}
