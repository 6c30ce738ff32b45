import keys
import sql
import tasks
import server/scenarios { TestClient }
import ./comparing
import ./lockstep
import ./model { Model }
import ./moves { Move, Telling }
import ./older
import ./replies { suggested, totals }
import ./village { Told, boat_total, enter, refusal, set_up, share, with_server }

with scenarios
with Keys, keys.KeyChecks = village.fake_keys()

test "a dismissal outlasts a merge with a third trip, but doesn't forbid merging" {
  with_server(() => {
    recorder = set_up()
    for fisher in 1..=3 { _ = enter(recorder, share(fisher, [])) }
    expect village.dismiss(recorder, [1, 1]).status() == 400
    for _ in 0..2 { expect village.dismiss(recorder, [3, 1]).status() == 204 }
    expect suggested(recorder) == ["[1,2] same_day_and_ground", "[2,3] same_day_and_ground"]

    merged = village.merge(recorder, [1, 2]).int_at("id")
    expect suggested(recorder).is_empty()
    expect village.merge(recorder, [merged, 3]).status() == 201
  })
}

test "trips of different boats can be dismissed, which changes nothing that's shown" {
  with_server(() => {
    recorder = set_up()
    for boat in [1, 1, 2] { _ = enter(recorder, Told { ..share(1, [(2, :tuna)]), boat }) }
    before = recorder.get("/totals/2027-02").body
    expect village.dismiss(recorder, [2, 3]).status() == 204
    expect recorder.get("/totals/2027-02").body == before
    expect suggested(recorder, "dismissed=true").is_empty()
  })
}

test "a share that was merged with the wrong outing is suggested for the right one again" {
  with_server(() => {
    recorder = set_up()
    morning_share = enter(recorder, share(1, [(4, :tuna)]))
    evening = enter(recorder, boat_total(2, [(30, :reef_fish)]))
    morning = enter(recorder, boat_total(3, [(10, :tuna)]))

    mistake = village.merge(recorder, [morning_share, evening]).int_at("id")
    _ = village.dismiss(recorder, [mistake, morning])
    _ = village.separate(recorder, mistake)
    for outing in [morning_share, morning] { _ = village.dismiss(recorder, [outing, evening]) }

    expect suggested(recorder) == ["[{morning_share},{morning}] same_day_and_ground"]
    expect recorder.get("/totals/2027-02").int_at("open_suggestions") == 1
  })
}

// ## Taking a dismissal back

fn open_pairs(recorder: TestClient) -> List<List<Int>> {
  replies.suggestions(recorder).map(each => each.trip_ids)
}

fn dismissed_pairs(recorder: TestClient) -> List<List<Int>> {
  replies.suggestions(recorder, "dismissed=true").map(each => each.trip_ids)
}

fn enter_in_december(recorder: TestClient, told: Told) -> Int {
  enter(recorder, Told { ..told, day: "2026-12-05" })
}

test "a dismissed pair is listed just as it was suggested" {
  with_server(() => {
    recorder = set_up()
    a = enter_in_december(recorder, boat_total(1, [(10, :fish)]))
    b = enter_in_december(recorder, share(2, [(4, :fish)]))
    as_suggested = recorder.get("/suggestions").body
    expect recorder.get("/suggestions?dismissed=false").body == as_suggested
    _ = village.dismiss(recorder, [a, b])

    expect totals(recorder, "2026-12").summary() == "14 fish, 0 open"
    expect suggested(recorder, "dismissed=true") == ["[{a},{b}] same_day_and_ground"]
    listed = recorder.get("/suggestions?dismissed=true")
    expect listed.body == as_suggested
    expect listed.int_at("items.0.count_apart") == 14
      and listed.int_at("items.0.count_if_merged") == 10
    expect suggested(recorder, "dismissed=true&month=2026-12") == ["[{a},{b}] same_day_and_ground"]
    expect suggested(recorder, "dismissed=true&month=2026-11").is_empty()
    expect suggested(recorder, "dismissed=false").is_empty()
  })
}

test "a recorder takes back a mistaken dismissal, and the pair is suggested again" {
  with_server(() => {
    (recorder, council) = (set_up(), village.add_account("elder", "council"))
    a = enter_in_december(recorder, boat_total(1, [(10, :fish)]))
    b = enter_in_december(recorder, share(2, [(4, :fish)]))
    _ = village.dismiss(recorder, [a, b])
    expect village.undo_dismissal(council, [b, a]).status() == 403
    expect totals(recorder, "2026-12").summary() == "14 fish, 0 open"

    for _ in 0..2 {
      expect village.undo_dismissal(recorder, [b, a]).status() == 204
      expect dismissed_pairs(recorder).is_empty() and open_pairs(recorder) == [[a, b]]
      expect totals(recorder, "2026-12").summary() == "14 fish, 1 open"
    }
  })
}

test "an undo ends the dismissals of two trips and their parts for good, and no others" {
  with_server(() => {
    recorder = set_up()
    a = enter_in_december(recorder, boat_total(1, [(10, :fish)]))
    b = enter_in_december(recorder, share(2, [(4, :fish)]))
    c = enter_in_december(recorder, share(3, [(3, :fish)]))
    for other in [b, c] { _ = village.dismiss(recorder, [a, other]) }
    expect village.undo_dismissal(recorder, [a, c]).status() == 204
    expect open_pairs(recorder) == [[a, c], [b, c]] and dismissed_pairs(recorder) == [[a, b]]
    _ = village.dismiss(recorder, [a, c])
    expect dismissed_pairs(recorder) == [[a, b], [a, c]]

    merged = village.merge(recorder, [b, c]).int_at("id")
    expect open_pairs(recorder).is_empty() and dismissed_pairs(recorder) == [[a, merged]]
    listed = recorder.get("/suggestions?dismissed=true")
    expect listed.int_at("items.0.count_apart") == 17
      and listed.int_at("items.0.count_if_merged") == 10

    expect village.undo_dismissal(recorder, [a, merged]).status() == 204
    _ = village.separate(recorder, merged)
    expect open_pairs(recorder) == [[a, b], [a, c], [b, c]] and dismissed_pairs(recorder).is_empty()
    expect totals(recorder, "2026-12").summary() == "17 fish, 3 open"
  })
}

test "an undo is refused just as a dismissal is" {
  with_server(() => {
    recorder = set_up()
    for _ in 1..=4 { _ = enter(recorder, share(1, [])) }
    _ = village.merge(recorder, [2, 3])
    _ = village.withdraw(recorder, 4)

    refused: List<(List<Int>, Int)> = [
      ([1, 2], 409),
      ([4, 1], 409),
      ([1, 1], 400),
      ([1], 400),
      ([1, 5, 2], 400),
      ([1, 99], 404),
    ]
    for (trip_ids, status) in refused {
      reply = village.undo_dismissal(recorder, trip_ids)
      expect reply.status() == status and reply.body == village.dismiss(recorder, trip_ids).body
      if status == 409 { expect refusal(reply) == "409 not_current" }
    }
  })
}

test "an undo that races a merge is made whole or refused, in any order of tasks" {
  set_time_limit(5m)
  with_server(() => {
    recorder = set_up()
    for fisher in 1..=3 { _ = enter(recorder, share(fisher, [])) }
    _ = village.dismiss(recorder, [1, 2])
    raced = simulate(only: [], () => tasks.map_index(2, at => {
      if at == 0 {
        village.undo_dismissal(recorder, [1, 2])
      } else {
        village.merge(recorder, [1, 3])
      }
    }))

    pair: List<Int> = [2, raced[1].int_at("id")]
    outcome = (raced[0].status(), open_pairs(recorder), dismissed_pairs(recorder))
    expect outcome == (204, [pair], []) or outcome == (409, [], [pair])
  })
}

// ## Whatever the recorder does

// All of these trips match, and there are few of them, so moves often name the same pair.
type DismissingMove = Move where it is :dismiss(_, _) | :undo(_, _) | :merge(_, _) | :separate(_)

// Everything that's shown of the reports, the trips and their fish.
fn counts_shown_to(recorder: TestClient) -> List<Text> {
  month = recorder.get("/totals/2026-10")
  [recorder.get("/trips").body, month.json_at("count"), month.json_at("grounds")]
}

test "each matching pair is in just one list, and moving it changes no count" (
  drawn: [DismissingMove; 12],
) {
  set_time_limit(5m)
  with_server(() => {
    recorder = set_up()
    var model = Model {}
    for fisher in [1, 2, 3, 1, 2] {
      telling = Telling { fisher, ground: 1, day: 0, is_total: false, figures: [(fisher, :tuna)] }
      lockstep.enter(edit model, recorder, 1, telling)
    }

    // Every run starts with two dismissals, of which one is about a part of a merged trip.
    opening: List<Move> = [:dismiss(0, 0), :dismiss(0, 1), :merge(1, 2)]
    for move in opening + drawn {
      earlier = counts_shown_to(recorder)
      lockstep.make(edit model, recorder, move)
      if move is :dismiss(_, _) | :undo(_, _) { expect counts_shown_to(recorder) == earlier }

      ids = model.trips.map(trip => trip.id).sorted()
      listed =
        [false, true].flat_map(dismissed => replies.suggestions(recorder, "dismissed={dismissed}"))
      expect listed.map(each => (each.trip_ids[0], each.trip_ids[1])).sorted()
        == ids.flat_map(a => ids.filter(b => a < b).map(b => (a, b)))
      comparing.expect_suggestions(model, recorder, "", is_dismissed: true)
    }
  })
}

// ## Older dismissals

// Reports 1 to 4 are of one boat and day. Trip 5 was made of 1 and 2, and has been separated. Trip
// 6 is made of 3 and 4. Reports 1 and 2 have each been dismissed against it.
fn older_dismissals() -> List<Sql> {
  dismissed: Sql = "insert into dismissal values (1, 3), (3, 1), (2, 3), (3, 2)"
  older.registers
    + List.filled(4, older.report("2027-02-10", :share, []))
    + [older.merge([1, 2]), older.merge([3, 4]), older.separate(5), dismissed]
}

test "a dismissal that doesn't name its trips is kept, unless one of them may have been separated" {
  older.with_server(:before_dismissals_named_trips, older_dismissals(), () => {
    recorder = village.admin()
    expect suggested(recorder) == ["[1,2] same_day_and_ground", "[1,6] same_day_and_ground"]
    _ = village.separate(recorder, 6)
    expect suggested(recorder).size == 6
  })
}

test "a dismissal from an older build is listed, and can be taken back" {
  older.with_server(:before_dismissals_named_trips, older_dismissals(), () => {
    recorder = village.admin()
    expect dismissed_pairs(recorder) == [[2, 6]]
    expect village.undo_dismissal(recorder, [2, 6]).status() == 204
    expect dismissed_pairs(recorder).is_empty() and open_pairs(recorder) == [[1, 2], [1, 6], [2, 6]]
  })
}
