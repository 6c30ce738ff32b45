// Runs the service beside a plain model, and compares what they show after every move.
import keys
import server/scenarios { TestClient }
import ./moves { Move, Proposal, Stated, Telling, days, months }
import ./plain_count { PlainCount, PlainReport, described }
import ./replies { ShownDoubtful, ShownLine, ShownMonth, ShownSettlement }
import ./samples { Name }
import ./village { Ruling, refusal, with_server }

with scenarios
with Keys, keys.KeyChecks = village.fake_keys()

// ## The model

data ModelSettlement { figures: List<(Int, Name)>, day: Text, ground: Int, reason: Text }

fn fish_of(figures: [(Int, Name)]) -> List<Name> {
  figures.flat_map(((count, name)) => List.filled(count, name))
}

fn has_repeats(figures: [(Int, Name)]) -> Bool {
  figures.any(((_, name)) => figures.count(((_, other)) => other == name) > 1)
}

// `shown` is what the service said of the trip when it was made, or last settled or reopened.
data ModelTrip {
  id: Int,
  boat: Int,
  reports: List<PlainReport>,
  parts: List<ModelTrip>,
  shown: Text,
  settlements: List<ModelSettlement> = [],
  is_settled: Bool = false,
}

// `trips` has the current ones, and `dismissed` has the pairs that the recorder named.
data Model { trips: List<ModelTrip> = [], dismissed: List<(Int, Int)> = [] }

fn ModelTrip.count(self) -> PlainCount { plain_count.count(@reports) }
fn ModelTrip.lead(self) -> PlainReport { plain_count.lead(@reports) }
fn ModelTrip.is_disputed(self) -> Bool { not @is_settled and not @count().flags.is_empty() }
fn ModelTrip.report_ids(self) -> List<Int> { @reports.map(report => report.id).sorted() }

fn ModelTrip.settlement(self) -> ModelSettlement? {
  if @is_settled { @settlements.last() } else { none }
}

fn ModelTrip.fish(self) -> List<Name> {
  settlement = @settlement() else return @count().fish
  plain_count.count_settled(@reports, fish_of(settlement.figures)).0
}

fn ModelTrip.day(self) -> Text { @settlement()?.day else @lead().day }
fn ModelTrip.ground(self) -> Int { @settlement()?.ground else @lead().ground }

fn ModelTrip.has_settled_part(self) -> Bool {
  @parts.any(part => part.is_settled or part.has_settled_part())
}

fn ModelTrip.doubts(self) -> List<Text> {
  var doubts = List<Text>()
  if @is_settled { return doubts }
  if @is_disputed() { doubts.push("disagreement") }
  if not @reports.any(report => report.is_total) { doubts.push("shares_only") }
  if @has_settled_part() { doubts.push("settled_part") }
  doubts
}

fn ModelTrip.includes(self, id: Int) -> Bool { @id == id or @parts.any(part => part.includes(id)) }

fn is_at(report: PlainReport, month: Str, ground: Int) -> Bool {
  report.day.starts_with(month) and report.ground == ground
}

const likenesses: List<Text> = ["same_day_and_ground", "same_day", "next_day"]

fn rank_of(a: PlainReport, b: PlainReport) -> Int? {
  gap = (try days.find(a.day)) - (try days.find(b.day))
  if gap == 0 {
    return if a.ground == b.ground { 0 } else { 1 }
  }

  if gap.abs() == 1 and a.ground == b.ground { 2 } else { none }
}

data Match { rank: Int, a: ModelTrip, b: ModelTrip }

// An empty `month` stands for all of them.
fn Model.matches(self, month: Str, is_dismissed: Bool) -> List<Match> {
  var found = List<Match>()
  for a in @trips {
    for b in @trips {
      if a.id >= b.id or a.boat != b.boat { continue }
      if not (a.reports + b.reports).any(report => report.day.starts_with(month)) { continue }
      if @dismissed.any(((x, y)) => a.includes(x) and b.includes(y)) != is_dismissed { continue }
      ranks = a.reports.flat_map(one => b.reports.filter_map(other => rank_of(one, other)))
      if ranks.min() is some(rank) { found.push(Match { rank, a, b }) }
    }
  }

  found.sorted_by(each => (each.rank, each.a.id, each.b.id))
}

// ## Moves

fn Model.enter(edit self, recorder: TestClient, boat: Int, telling: Telling) {
  var told = telling.told(boat)

  // A recorder who's refused for repeating a fish adds up its lines, and tries again.
  fish = fish_of(told.figures)
  if has_repeats(told.figures) {
    expect refusal(recorder.post("/reports", told.body())) == "400 repeated_fish"
    told.figures = plain_count.figures(fish)
  }

  reply = recorder.post("/reports", told.body())
  Telling { fisher, ground, is_total, .. } = telling
  report = PlainReport { id: reply.int_at("id"), fisher, ground, day: told.day, is_total, fish }
  id = reply.int_at("trip_id")
  @trips.push(ModelTrip {
    id,
    boat,
    reports: [report],
    parts: [],
    shown: recorder.get("/trips/{id}").body,
  })
}

fn Model.merge(edit self, recorder: TestClient, take parts: List<ModelTrip>) {
  reply = village.merge(recorder, parts.map(part => part.id))
  boat = parts[0].boat
  if parts.any(part => part.boat != boat) {
    expect refusal(reply) == "409 different_boats"
    @trips += parts
  } else {
    reports = parts.flat_map(part => part.reports)
    @trips.insert(0, ModelTrip { id: reply.int_at("id"), boat, reports, parts, shown: reply.body })
  }
}

fn ModelTrip.settle(edit self, recorder: TestClient, proposed: Ruling) {
  var ruled = Ruling { ..copy proposed, reason: "answer {@settlements.size}" }
  if ruled.figures is some(figures) and has_repeats(figures) {
    expect refusal(village.settle(recorder, @id, ruled)) == "400 repeated_fish"
    ruled.figures = plain_count.figures(fish_of(figures))
  }

  settlement = ModelSettlement {
    figures: ruled.figures else @settlement()?.figures else plain_count.figures(@count().fish),
    day: ruled.day else @day(),
    ground: ruled.ground else @ground(),
    reason: ruled.reason,
  }

  is_told = @reports.any(report => report.day == settlement.day)
    and @reports.any(report => report.ground == settlement.ground)
  shares_fit = plain_count.count_settled(@reports, fish_of(settlement.figures)).1
  reply = village.settle(recorder, @id, ruled)
  if not is_told {
    expect refusal(reply) == "400 not_told"
  } else if not shares_fit and not ruled.overrule {
    expect refusal(reply) == "409 shares_dont_fit"
  } else {
    expect reply.status() == 200
    @settlements.push(settlement)
    @is_settled = true
    @shown = reply.body
  }

  expect recorder.get("/trips/{@id}").body == @shown
}

fn ModelTrip.reopen(edit self, recorder: TestClient) {
  expect village.reopen(recorder, @id).status() == if @is_settled { 204 } else { 409 }
  @is_settled = false
  @shown = recorder.get("/trips/{@id}").body
}

fn Model.separate(edit self, recorder: TestClient, take trip: ModelTrip) {
  reply = village.separate(recorder, trip.id)
  if trip.parts.is_empty() or trip.is_settled {
    expect refusal(reply) == if trip.parts.is_empty() { "409 not_merged" } else { "409 settled" }
    return @trips.push(trip)
  }

  expect reply.status() == 200
  for earlier in trip.parts {
    expect recorder.get("/trips/{earlier.id}").body == earlier.shown
  }

  @trips += trip.parts
}

fn Model.withdraw(edit self, recorder: TestClient, take trip: ModelTrip) {
  report_id = trip.reports[0].id
  expect refusal(village.withdraw_report(recorder, trip.id, report_id + 1))
    == if trip.parts.is_empty() { "409 wrong_report" } else { "409 merged" }

  reply = village.withdraw_report(recorder, trip.id, report_id)
  if not trip.parts.is_empty() {
    expect refusal(reply) == "409 merged"
  } else if trip.is_settled {
    expect refusal(reply) == "409 settled"
  } else {
    expect reply.status() == 204
    return
  }

  @trips.push(trip)
}

fn Model.dismiss(edit self, recorder: TestClient, a: ModelTrip, b: ModelTrip) {
  expect village.dismiss(recorder, [a.id, b.id]).status() == 204
  @dismissed += [(a.id, b.id), (b.id, a.id)]
}

fn Model.undo(edit self, recorder: TestClient, a: ModelTrip, b: ModelTrip) {
  expect village.undo_dismissal(recorder, [a.id, b.id]).status() == 204
  @dismissed.retain(((x, y)) => {
    not ((a.includes(x) and b.includes(y)) or (a.includes(y) and b.includes(x)))
  })
}

// Skips a move that there are too few trips for.
fn Model.make(edit self, recorder: TestClient, move: Move) {
  if @trips.size < min(move.picks().size, 2) { return }
  var named = move.take_named(edit @trips)
  match move {
    :enter(boat, telling) => return @enter(recorder, boat, telling)
    :merge(_, _) | :merge_several(_) => return @merge(recorder, named)
    :separate(_) => return @separate(recorder, named[0])
    :withdraw(_) => return @withdraw(recorder, named[0])
    :dismiss(_, _) => @dismiss(recorder, named[0], named[1])
    :undo(_, _) => @undo(recorder, named[0], named[1])
    :reopen(_) => named[0].reopen(recorder)
    :settle(_, _) | :overrule(_, _) | :amend(_, _, _, _) =>
      named[0].settle(recorder, move.ruling() else panic("it's a settlement"))
  }

  // These go first, where the next move is likely to pick them again.
  @trips = named + @trips
}

// ## Comparing

fn lines_of(fish: [Name]) -> List<ShownLine> {
  plain_count.figures(fish).map(((count, name)) => ShownLine { fish_id: name.id, count })
}

fn Model.expect_trips(self, recorder: TestClient, flagged: Bool) {
  listed = replies.trips(recorder, "flagged={flagged}")
  expected = @trips.filter(trip => trip.is_disputed() == flagged).sorted_by(trip => -trip.id)
  expect listed.map(trip => trip.id) == expected.map(trip => trip.id)
  for at, trip in expected {
    (shown, counted) = (listed[at], trip.count())
    expect shown.boat_id == trip.boat
      and shown.day == trip.day()
      and shown.ground_id == trip.ground()
    expect shown.count == trip.fish().size and shown.lines == lines_of(trip.fish())
    expect shown.reported_count == counted.fish.size and shown.is_settled == trip.is_settled
    expect shown.doubts == trip.doubts()
    expect described(shown.disagreements) == described(counted.flags)
    expect shown.reports.map(report => report.id) == trip.report_ids()
    expect shown.reports.all(report => (report.treatment == "settled") == trip.is_settled)
    expect shown.settlements == trip.settlements.map(each => ShownSettlement {
      lines: each.figures.map(((count, name)) => ShownLine { fish_id: name.id, count }),
      day: each.day,
      ground_id: each.ground,
      reason: each.reason,
    })
  }
}

fn Model.expect_doubtful(self, recorder: TestClient, doubtful: Bool) {
  expected = @trips.filter(trip => trip.doubts().is_empty() != doubtful).map(trip => trip.id)
  expect village.listed(recorder, "doubtful={doubtful}") == expected.sorted().reversed()
}

fn Model.expect_suggestions(self, recorder: TestClient, month: Str, is_dismissed: Bool) {
  listed = replies.suggestions(recorder, "month={month}&dismissed={is_dismissed}")
  expected = @matches(month, is_dismissed)
  expect listed.map(each => "{each.trip_ids} {each.likeness}")
    == expected.map(each => "{[each.a.id, each.b.id]} {likenesses[each.rank]}")

  for at, shown in listed {
    Match { a, b, .. } = expected[at]
    merged = plain_count.count(a.reports + b.reports)
    expect shown.count_apart == a.fish().size + b.fish().size
    expect shown.count_if_merged == merged.fish.size
    expect described(shown.disagreements_if_merged) == described(merged.flags)
  }
}

fn ModelTrip.is_at(self, month: Str, ground: Int) -> Bool {
  @day().starts_with(month) and @ground() == ground
}

// The trips that are counted there, or that a report puts there.
fn Model.told_at(self, month: Str, ground: Int) -> List<ModelTrip> {
  @trips
    .filter(
      trip => trip.is_at(month, ground) or trip.reports.any(report => is_at(report, month, ground))
    )
    .sorted_by(trip => trip.id)
}

fn Model.expect_totals(self, totals: ShownMonth, month: Str) {
  in_month = @trips.filter(trip => trip.day().starts_with(month))
  expect totals.count == in_month.sum(trip => trip.fish().size)
  expect totals.open_suggestions == @matches(month, is_dismissed: false).size
  expect totals.grounds.map(ground => ground.ground_id)
    == [1, 2].filter(ground => not @told_at(month, ground).is_empty())

  for ground in totals.grounds {
    told = @told_at(month, ground.ground_id)
    here = told.filter(trip => trip.is_at(month, ground.ground_id))
    fish = here.flat_map(trip => trip.fish())
    expect ground.trips == here.size
      and ground.count == fish.size
      and ground.lines == lines_of(fish)
    expect ground.has_disagreements == told.any(trip => trip.is_disputed())
    expect ground.counted_elsewhere == told.filter(trip => not here.has(trip)).map(trip => trip.id)
    expect ground.disputed.map(mark => (mark.trip_id, mark.count, described(mark.disagreements)))
      == here
        .filter(trip => trip.is_disputed())
        .map(trip => (trip.id, Int(trip.count().fish.size), described(trip.count().flags)))
    expect ground.doubtful
      == here.filter(trip => not trip.doubts().is_empty()).map(trip => ShownDoubtful {
        trip_id: trip.id,
        count: trip.fish().size,
        doubts: trip.doubts(),
      })

    settled = here.filter(trip => trip.is_settled)
    expect ground.settled.map(mark => mark.trip_id) == settled.map(trip => trip.id)
    for at, mark in ground.settled {
      reported = settled[at].count()
      expect mark.count == settled[at].fish().size and mark.reported_count == reported.fish.size
      expect described(mark.disagreements) == described(reported.flags)
    }
  }
}

fn Model.expect_all(self, recorder: TestClient, council: TestClient) {
  for is_wanted in [true, false] {
    @expect_trips(recorder, flagged: is_wanted)
    @expect_doubtful(recorder, doubtful: is_wanted)
  }

  for month in months + [""] {
    for is_dismissed in [false, true] { @expect_suggestions(recorder, month, is_dismissed) }
  }

  for month in months { @expect_totals(replies.totals(council, month), month) }
}

test "trips, suggestions and totals agree with a plain model" (
  tellings: [Telling; 7],
  drawn: [Move; 18],
) {
  set_time_limit(5m)
  with_server(() => {
    (recorder, council) = (village.set_up(), village.add_account("elder", "council"))
    var model = Model {}
    for telling in tellings { model.enter(recorder, 1, telling) }

    // Every run starts with a merge of a merge.
    opening: List<Move> = [:merge(0, 0), :merge(0, 0)]
    for move in opening + drawn {
      model.make(recorder, move)
      model.expect_all(recorder, council)
    }
  })
}

// There are few trips, so moves often name one that's settled or has a settled part.
type SettlingMove = Move
  where it is :settle(_, _) | :overrule(_, _) | :reopen(_) | :merge(_, _) | :separate(_)

test "settled trips agree with a plain model, and no report changes" (
  tellings: [Telling; 4],
  first: Stated,
  drawn: [SettlingMove; 12],
) {
  set_time_limit(5m)
  with_server(() => {
    (recorder, council) = (village.set_up(), village.add_account("elder", "council"))
    var model = Model {}
    for telling in tellings { model.enter(recorder, 1, telling) }
    originals = List.filled_by(4, at => recorder.get("/reports/{at + 1}").body)

    // Every run starts with a merge of a settled merge.
    opening: List<Move> = [:merge(0, 0), :overrule(0, first), :merge(0, 0)]
    for move in opening + drawn {
      model.make(recorder, move)
      model.expect_all(recorder, council)
    }

    expect List.filled_by(4, at => recorder.get("/reports/{at + 1}").body) == originals
  })
}

// The log as it would be with only this boat's trips.
fn Model.of_boat(self, boat: Int) -> Model {
  Model { trips: @trips.filter(trip => trip.boat == boat), dismissed: @dismissed }
}

// Has a ground and a name for each fish in these totals.
fn each_fish(totals: [ShownMonth]) -> List<(Int, Int)> {
  totals
    .flat_map(each => each.landed())
    .flat_map(((ground, count, name)) => List.filled(count, (ground, name.id)))
    .sorted()
}

fn Model.expect_boats(self, recorder: TestClient, month: Str) {
  whole = replies.totals(recorder, month)
  boats = [1, 2].map(boat => replies.totals(recorder, "{month}?boat_id={boat}"))
  for at, totals in boats {
    expect totals.boat_id == at + 1
    @of_boat(at + 1).expect_totals(totals, month)
  }

  expect each_fish(boats) == each_fish([whole])
  expect boats.sum(totals => totals.count) == whole.count
  expect boats.sum(totals => totals.open_suggestions) == whole.open_suggestions
}

test "each boat's totals agree with a plain model, and add up to the month's" (
  tellings: [Telling; 8],
  settled_at: Proposal,
  drawn: [Move; 14],
) {
  set_time_limit(5m)
  with_server(() => {
    recorder = village.set_up()
    var model = Model {}
    for at, telling in tellings { model.enter(recorder, 1 + at / 4, telling) }

    // Every run starts with a merge for each boat, and an attempt to settle the second's.
    opening: List<Move> = [:merge(0, 0), :merge(3, 3), :settle(0, settled_at)]
    for move in opening + drawn {
      model.make(recorder, move)
      for month in months { model.expect_boats(recorder, month) }
    }
  })
}

// All of these trips match, and there are few of them, so moves often name the same pair.
type DismissingMove = Move where it is :dismiss(_, _) | :undo(_, _) | :merge(_, _) | :separate(_)

// Everything that's shown of the reports, the trips and their fish.
fn counts_shown_to(recorder: TestClient) -> List<Text> {
  totals = recorder.get("/totals/2026-10")
  [recorder.get("/trips").body, totals.json_at("count"), totals.json_at("grounds")]
}

test "each matching pair is in just one list, and moving it changes no count" (
  drawn: [DismissingMove; 12],
) {
  set_time_limit(5m)
  with_server(() => {
    recorder = village.set_up()
    var model = Model {}
    for fisher in [1, 2, 3, 1, 2] {
      telling = Telling { fisher, ground: 1, day: 0, is_total: false, figures: [(fisher, :tuna)] }
      model.enter(recorder, 1, telling)
    }

    // Every run starts with two dismissals, of which one is about a part of a merged trip.
    opening: List<Move> = [:dismiss(0, 0), :dismiss(0, 1), :merge(1, 2)]
    for move in opening + drawn {
      earlier = counts_shown_to(recorder)
      model.make(recorder, move)
      if move is :dismiss(_, _) | :undo(_, _) { expect counts_shown_to(recorder) == earlier }

      ids = model.trips.map(trip => trip.id).sorted()
      listed =
        [false, true].flat_map(dismissed => replies.suggestions(recorder, "dismissed={dismissed}"))
      expect listed.map(each => (each.trip_ids[0], each.trip_ids[1])).sorted()
        == ids.flat_map(a => ids.filter(b => a < b).map(b => (a, b)))
      model.expect_suggestions(recorder, "", is_dismissed: true)
    }
  })
}
