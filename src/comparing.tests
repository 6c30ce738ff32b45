// Checks that the service shows just what the model says it should.
import server/scenarios { TestClient }
import ./model { Match, Model, likenesses }
import ./moves { months }
import ./plain_count { described }
import ./replies { ShownDoubtful, ShownLine, ShownMonth, ShownSettlement }
import ./samples { Name }
import ./village

fn lines_of(fish: [Name]) -> List<ShownLine> {
  plain_count.figures(fish).map(((count, name)) => ShownLine { fish_id: name.id, count })
}

fn expect_trips(model: Model, recorder: TestClient, flagged: Bool) {
  listed = replies.trips(recorder, "flagged={flagged}")
  expected = model.trips.filter(trip => trip.is_disputed() == flagged).sorted_by(trip => -trip.id)
  expect listed.map(trip => trip.id) == expected.map(trip => trip.id)
  for at, trip in expected {
    (shown, counted) = (listed[at], trip.count())
    expect shown.boat_id == trip.boat
      and shown.day == trip.day()
      and shown.ground_id == trip.ground()
    expect shown.count == trip.fish().size and shown.lines == lines_of(trip.fish())
    expect shown.reported_count == counted.fish.size and shown.is_settled == trip.is_settled
    expect shown.doubts == trip.doubts()
    expect described(shown.disagreements) == described(counted.flags)
    expect shown.reports.map(report => report.id) == trip.report_ids()
    expect shown.reports.all(report => (report.treatment == "settled") == trip.is_settled)
    expect shown.settlements == trip.settlements.map(each => ShownSettlement {
      lines: each.figures.map(((count, name)) => ShownLine { fish_id: name.id, count }),
      day: each.day,
      ground_id: each.ground,
      reason: each.reason,
    })
  }
}

fn expect_doubtful(model: Model, recorder: TestClient, doubtful: Bool) {
  expected = model.trips.filter(trip => trip.doubts().is_empty() != doubtful).map(trip => trip.id)
  expect village.listed(recorder, "doubtful={doubtful}") == expected.sorted().reversed()
}

pub fn expect_suggestions(model: Model, recorder: TestClient, month: Str, is_dismissed: Bool) {
  listed = replies.suggestions(recorder, "month={month}&dismissed={is_dismissed}")
  expected = model.matches(month, is_dismissed)
  expect listed.map(each => "{each.trip_ids} {each.likeness}")
    == expected.map(each => "{[each.a.id, each.b.id]} {likenesses[each.rank]}")

  for at, shown in listed {
    Match { a, b, .. } = expected[at]
    merged = plain_count.count(a.reports + b.reports)
    expect shown.count_apart == a.fish().size + b.fish().size
    expect shown.count_if_merged == merged.fish.size
    expect described(shown.disagreements_if_merged) == described(merged.flags)
  }
}

fn expect_totals(model: Model, totals: ShownMonth, month: Str) {
  in_month = model.trips.filter(trip => trip.day().starts_with(month))
  expect totals.count == in_month.sum(trip => trip.fish().size)
  expect totals.open_suggestions == model.matches(month, is_dismissed: false).size
  expect totals.grounds.map(ground => ground.ground_id)
    == [1, 2].filter(ground => not model.told_at(month, ground).is_empty())

  for ground in totals.grounds {
    told = model.told_at(month, ground.ground_id)
    here = told.filter(trip => trip.is_at(month, ground.ground_id))
    fish = here.flat_map(trip => trip.fish())
    expect ground.trips == here.size
      and ground.count == fish.size
      and ground.lines == lines_of(fish)
    expect ground.has_disagreements == told.any(trip => trip.is_disputed())
    expect ground.counted_elsewhere == told.filter(trip => not here.has(trip)).map(trip => trip.id)
    expect ground.disputed.map(mark => (mark.trip_id, mark.count, described(mark.disagreements)))
      == here
        .filter(trip => trip.is_disputed())
        .map(trip => (trip.id, Int(trip.count().fish.size), described(trip.count().flags)))
    expect ground.doubtful
      == here.filter(trip => not trip.doubts().is_empty()).map(trip => ShownDoubtful {
        trip_id: trip.id,
        count: trip.fish().size,
        doubts: trip.doubts(),
      })

    settled = here.filter(trip => trip.is_settled)
    expect ground.settled.map(mark => mark.trip_id) == settled.map(trip => trip.id)
    for at, mark in ground.settled {
      reported = settled[at].count()
      expect mark.count == settled[at].fish().size and mark.reported_count == reported.fish.size
      expect described(mark.disagreements) == described(reported.flags)
    }
  }
}

pub fn expect_all(model: Model, recorder: TestClient, council: TestClient) {
  for is_wanted in [true, false] {
    expect_trips(model, recorder, flagged: is_wanted)
    expect_doubtful(model, recorder, doubtful: is_wanted)
  }

  for month in months + [""] {
    for is_dismissed in [false, true] { expect_suggestions(model, recorder, month, is_dismissed) }
  }

  for month in months { expect_totals(model, replies.totals(council, month), month) }
}

// Has a ground and a name for each fish in these totals.
fn each_fish(totals: [ShownMonth]) -> List<(Int, Int)> {
  totals
    .flat_map(each => each.landed())
    .flat_map(((ground, count, name)) => List.filled(count, (ground, name.id)))
    .sorted()
}

pub fn expect_boats(model: Model, recorder: TestClient, month: Str) {
  whole = replies.totals(recorder, month)
  boats = [1, 2].map(boat => replies.totals(recorder, "{month}?boat_id={boat}"))
  for at, totals in boats {
    expect totals.boat_id == at + 1
    expect_totals(model.of_boat(at + 1), totals, month)
  }

  expect each_fish(boats) == each_fish([whole])
  expect boats.sum(totals => totals.count) == whole.count
  expect boats.sum(totals => totals.open_suggestions) == whole.open_suggestions
}
