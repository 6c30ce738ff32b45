import ./plain_count { Flag, PlainReport, described }
import ./samples { Name, boat_total, catch_of, date, figures_of, share }
import ./standing { Treatment }

fn Tally.problems(self) -> List<(Problem, Int?)> {
  @disagreements.map(each => (each.problem, each.difference))
}

// How each report is shown in a trip of them all that isn't settled.
fn treatments(reports: [Report]) -> List<Treatment> {
  stands = standing.of(reports, none, has_settled_part: false)
  reports.map(report => stands.treatment_of(report.id))
}

test "shares are contained in the boat total, and name its fish more exactly" {
  reports = [
    share(1, [(5, :parrotfish)]),
    boat_total(2, [(20, :reef_fish), (6, :skipjack)]),
    share(3, [(4, :snapper), (2, :tuna)]),
  ]
  trip = tally(reports)
  expect figures_of(trip.lines)
    == [(6, :skipjack), (11, :reef_fish), (5, :parrotfish), (4, :snapper)]
  expect treatments(reports) == [:contained, :counted, :contained]
  expect trip.disagreements.is_empty()
}

test "with no boat total, equal shares of different fishers add up" {
  reports = [share(1, [(5, :tuna)]), share(2, [(5, :tuna)])]
  trip = tally(reports)
  expect figures_of(trip.lines) == [(10, :tuna)] and trip.disagreements.is_empty()
  expect treatments(reports) == [:counted, :counted]
}

test "shares may come to the boat total, but one fish more is flagged" {
  (boat, first) = (boat_total(1, [(10, :tuna)]), share(2, [(6, :skipjack)]))
  expect tally([boat, first, share(3, [(4, :tuna)])]).disagreements.is_empty()

  reports = [boat, first, share(3, [(5, :tuna)])]
  trip = tally(reports)
  expect figures_of(trip.lines) == [(10, :tuna)] and trip.problems() == [(:shares_exceed_total, 1)]
  expect treatments(reports) == [:counted, :disputed, :disputed]
}

test "a share of fish that the boat total has no room for is flagged" {
  trip = tally([boat_total(1, [(10, :tuna)]), share(2, [(3, :snapper)])])
  expect figures_of(trip.lines) == [(10, :tuna)] and trip.problems() == [(:shares_exceed_total, 3)]
}

test "a boat total of nothing is still the boat total" {
  trip = tally([boat_total(1, []), share(2, [(3, :snapper)])])
  expect trip.lines.is_empty() and trip.problems() == [(:shares_exceed_total, 3)]
}

test "boat totals that differ only in how exact they are agree" {
  reports = [boat_total(1, [(9, :fish)]), boat_total(2, [(4, :tuna), (5, :snapper)])]
  trip = tally(reports)
  expect figures_of(trip.lines) == [(4, :tuna), (5, :snapper)] and trip.disagreements.is_empty()
  expect treatments(reports) == [:counted, :contained]
}

test "of boat totals that differ, the larger is counted, or else the first" {
  larger = tally([boat_total(1, [(10, :tuna)]), boat_total(2, [(12, :tuna)])])
  expect figures_of(larger.lines) == [(12, :tuna)]
    and larger.problems() == [(:boat_totals_differ, 2)]

  tied = tally([boat_total(2, [(10, :tuna)]), boat_total(1, [(10, :snapper)])])
  expect figures_of(tied.lines) == [(10, :snapper)]
    and tied.problems() == [(:boat_totals_differ, 10)]
}

test "a share that's told twice is counted once" {
  count = each(5, 7)
  again = Report { ..share(3, [(count, :tuna)]), fisher_id: FisherId(1) }
  trip = tally([share(1, [(5, :tuna)]), share(2, [(1, :tuna)]), again])
  expect figures_of(trip.lines) == [(count + 1, :tuna)]
  expect trip.problems() == if count == 5 { [] } else { [(:own_shares_differ, 2)] }
}

test "a fisher may give both the boat total and their own share" {
  trip = tally([
    boat_total(1, [(10, :tuna)]),
    Report { ..share(2, [(3, :tuna)]), fisher_id: FisherId(1) },
  ])
  expect figures_of(trip.lines) == [(10, :tuna)] and trip.disagreements.is_empty()
}

test "the boat total says where and when, or else the largest share does" {
  other = Report { ..share(1, [(3, :tuna)]), ground_id: GroundId(2), day: date("2027-01-31") }
  reports = [other, boat_total(2, [(3, :tuna)])]
  trip = tally(reports)
  expect trip.ground_id == GroundId(1) and trip.day == date("2027-02-10")
  expect trip.problems() == [(:grounds_differ, none), (:days_differ, none)]
  expect treatments(reports) == [:contained, :counted]
  expect tally([share(0, [(2, :tuna)]), other]).ground_id == GroundId(2)
}

type Small = Int where 1 <= it <= 3
data Told { fisher: Small, scope: Scope, figures: List<(Small, Name)> }

test "the order of the reports doesn't matter" (first: Told, others: List<Told>) {
  var reports = List<Report>()
  for id, told in [first] + others {
    figures = told.figures.first_items(3).map(((count, name)) => (Int(count), name))
    reports.push(Report {
      ..share(id, figures),
      fisher_id: FisherId(told.fisher),
      scope: told.scope,
    })
  }

  (forward, backward) = (tally(reports), tally(reports.reversed()))
  expect figures_of(forward.lines) == figures_of(backward.lines)
  expect Set.of(forward.problems()) == Set.of(backward.problems())
  treated = treatments(reports)
  expect treated == treatments(reports.reversed()).reversed()

  counted = reports.filter(report => treated[Int(report.id)] == :counted)
  expect counted.sum(report => total(report.lines)) == total(forward.lines)
}

type Basket = List<Name> where it.size <= 4
data Telling { fisher: Small, ground: Small, day: Small, is_total: Bool, fish: Basket }
type Tellings = List<Telling> where 1 <= it.size <= 6

fn report_of(plain: PlainReport) -> Report {
  Report {
    ..share(plain.id, plain.fish.map(name => (1, name))),
    fisher_id: FisherId(plain.fisher),
    ground_id: GroundId(plain.ground),
    day: date(plain.day),
    scope: if plain.is_total { :boat_total } else { :share },
  }
}

test "a tally agrees with a plain model, down to each difference" (tellings: Tellings) {
  plain = List.filled_by(tellings.size, id => {
    Telling { fisher, ground, day, is_total, fish } = tellings[id]
    PlainReport { id, fisher, ground, day: "2027-02-0{day}", is_total, fish }
  })

  (trip, expected) = (tally(plain.map(each => report_of(each))), plain_count.count(plain))
  raised = trip.disagreements.map(each => Flag {
    problem: each.problem.name,
    report_ids: each.report_ids.map(id => Int(id)),
    difference: each.difference,
  })

  expect figures_of(trip.lines) == plain_count.figures(expected.fish)
  expect trip.counted_ids.map(id => Int(id)).sorted() == expected.counted_ids.sorted()
  expect described(raised) == described(expected.flags)
}

test "an excess names the report that told of the fish in question, even if another is as large" {
  vague = share(2, [(5, :fish)])
  exact = Report { ..share(3, [(5, :snapper)]), fisher_id: vague.fisher_id }
  reports = [boat_total(1, [(10, :tuna)]), vague, exact]
  trip = tally(reports)
  expect trip.problems() == [(:shares_exceed_total, 5)]
  expect treatments(reports) == [:counted, :disputed, :disputed]

  other =
    tally([boat_total(1, [(9, :fish)]), boat_total(2, [(9, :snapper)]), share(3, [(6, :tuna)])])
  expect other.problems() == [(:shares_exceed_total, 6)]
  expect other.disagreements[0].report_ids == [ReportId(1), ReportId(2), ReportId(3)]
}

// Each report has two fish, so reports of the same fish often agree and differ only in their names.
data Naming { fisher: Small, scope: Scope, fish: [Name; 2] }
type Namings = List<Naming> where 1 <= it.size <= 5

fn reports_of(namings: [Naming]) -> List<Report> {
  List.filled_by(namings.size, id => {
    Naming { fisher, scope, fish } = namings[id]
    Report { ..share(id, fish.map(name => (1, name))), fisher_id: FisherId(fisher), scope }
  })
}

test "a report that isn't shown as disputed has all of its fish in the count" (namings: Namings) {
  reports = reports_of(namings)
  (trip, treated) = (tally(reports), treatments(reports))
  for at, report in reports {
    if treated[at] == :disputed { continue }
    expect total(catches.union([trip.lines, report.lines])) == total(trip.lines)
  }
}

test "the reports that a disagreement names are enough to show it" (namings: Namings) {
  reports = reports_of(namings)
  for disagreement in tally(reports).disagreements {
    named = reports.filter(report => disagreement.report_ids.has(report.id))
    expect tally(named).problems().has((disagreement.problem, disagreement.difference))
  }
}

// ## Stated catches

test "a stated catch replaces the boat totals, and takes its exact names from shares that fit" {
  reports = [boat_total(1, [(25, :snapper)]), share(2, [(5, :parrotfish)]), share(3, [(1, :fish)])]
  roomy = recount(reports, catch_of([(23, :reef_fish)]))
  expect figures_of(roomy.lines) == [(18, :reef_fish), (5, :parrotfish)] and roomy.shares_fit
  tight = recount(reports, catch_of([(6, :fish)]))
  expect figures_of(tight.lines) == [(1, :fish), (5, :parrotfish)] and tight.shares_fit

  stated = each((5, Name.reef_fish), (23, Name.tuna))
  unfit = recount(reports, catch_of([stated]))
  expect figures_of(unfit.lines) == [stated] and not unfit.shares_fit
}

test "a stated catch is counted just as the only boat total would be" (
  namings: Namings,
  fish: List<Name>,
) {
  (reports, stated) = (reports_of(namings), fish.map(name => (1, name)))
  expected = tally(reports.filter(report => report.scope == :share) + [boat_total(9, stated)])
  counted = recount(reports, catch_of(stated))
  expect figures_of(counted.lines) == figures_of(expected.lines)
  expect counted.shares_fit
    == expected.problems().all(((problem, _)) => problem != :shares_exceed_total)
}

test "stating what the reports count changes nothing, and fails just if their shares exceed it" (
  namings: Namings,
) {
  reports = reports_of(namings)
  trip = tally(reports)
  counted = recount(reports, trip.lines)
  expect figures_of(counted.lines) == figures_of(trip.lines)
  expect counted.shares_fit
    == trip.problems().all(((problem, _)) => problem != :shares_exceed_total)
}
