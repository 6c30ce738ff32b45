import keys
import tasks
import server/scenarios { TestClient }
import ./village { Told, boat_total, enter, refusal, set_up, share, with_server }

with scenarios
with Keys, keys.KeyChecks = village.fake_keys()

test "a merged trip counts the boat total, and shows the share as contained in it" {
  with_server(() => {
    recorder = set_up()
    parts = [boat_total(1, [(20, :reef_fish)]), share(2, [(5, :parrotfish)])].map(
      told => enter(recorder, told)
    )
    trip = village.merge(recorder, parts)
    expect trip.status() == 201
      and trip.int_at("count") == 20
      and trip.json_at("disagreements") == "[]"
    expect trip.json_at("catch") == `[{"fish_id":4,"count":15},{"fish_id":5,"count":5}]`
    expect trip.text_at("reports.1.treatment") == "contained"
    expect recorder.get("/trips/{parts[0]}").int_at("merged_into") == trip.int_at("id")
    expect recorder.get("/trips").int_at("items.size") == 1
  })
}

test "the recorder finds shares that exceed the boat total among the flagged trips" {
  with_server(() => {
    recorder = set_up()
    parts = [
      boat_total(1, [(10, :tuna)]),
      share(2, [(7, :tuna)]),
      share(3, [(6, :skipjack)]),
      share(3, []),
    ].map(told => enter(recorder, told))
    _ = village.merge(recorder, parts[..3])

    flagged = recorder.get("/trips?flagged=true")
    expect flagged.int_at("items.size") == 1 and flagged.int_at("items.0.count") == 10
    expect flagged.json_at("items.0.disagreements")
      == `[{"problem":"shares_exceed_total","report_ids":[1,2,3],"difference":3}]`
  })
}

test "a share that its teller contradicts is disputed, but still names the boat's fish" {
  with_server(() => {
    recorder = set_up()
    id = village.enter_trip(recorder, [
      boat_total(1, [(20, :reef_fish)]),
      share(2, [(5, :parrotfish)]),
      share(2, [(5, :snapper)]),
    ])

    trip = recorder.get("/trips/{id}")
    expect trip.json_at("catch") == `[{"fish_id":4,"count":15},{"fish_id":5,"count":5}]`
    expect trip.json_at("disagreements")
      == `[{"problem":"own_shares_differ","report_ids":[2,3],"difference":5}]`
    expect [0, 1, 2].map(at => trip.text_at("reports.{at}.treatment"))
      == ["counted", "disputed", "disputed"]
  })
}

test "separating undoes one merge at a time, and restores every byte" {
  with_server(() => {
    recorder = set_up()
    parts = [share(1, [(4, :tuna)]), share(2, [(5, :tuna)]), boat_total(3, [(8, :fish)])].map(
      told => enter(recorder, told)
    )
    at_first = recorder.get("/trips").body
    inner = village.merge(recorder, parts[..2]).int_at("id")
    in_between = recorder.get("/trips").body
    outer = village.merge(recorder, [inner, parts[2]]).int_at("id")

    expect refusal(village.separate(recorder, inner)) == "409 not_current"
    expect village.separate(recorder, outer).json_at("trip_ids") == "[{parts[2]},{inner}]"
    expect recorder.get("/trips").body == in_between
    expect refusal(village.separate(recorder, outer)) == "409 not_current"
    expect village.separate(recorder, inner).status() == 200
    expect recorder.get("/trips").body == at_first
    expect refusal(village.separate(recorder, parts[0])) == "409 not_merged"
  })
}

test "only different current trips of one boat can be merged" {
  with_server(() => {
    recorder = set_up()
    for boat in [1, 1, 1, 2] { _ = enter(recorder, Told { ..share(1, []), boat }) }
    expect village.merge(recorder, [1]).status() == 400
    expect refusal(village.merge(recorder, [1, 1])) == "400 repeated_trip"
    expect village.merge(recorder, [1, 99]).status() == 404
    expect refusal(village.merge(recorder, [1, 4])) == "409 different_boats"
    expect village.merge(recorder, [1, 2]).status() == 201
    expect village.merge(recorder, [2, 3]).text_at("error") == "Trip 2 has been merged."
  })
}

// The access test can't make up a merge that would work, so this one sends it.
test "the council can't make a merge that a recorder can" {
  with_server(() => {
    (recorder, council) = (set_up(), village.add_account("elder", "council"))
    parts = [1, 2].map(fisher => enter(recorder, share(fisher, [])))
    expect village.merge(council, parts).status() == 403
    expect village.merge(recorder, parts).status() == 201
  })
}

test "a trip can have 40 reports, and no more" {
  set_time_limit(120s)
  with_server(() => {
    recorder = set_up()
    parts = List.filled_by(41, _ => enter(recorder, share(1, [])))
    full = village.merge(recorder, parts[..40]).int_at("id")
    expect refusal(village.merge(recorder, [full, parts[40]])) == "409 too_many_reports"
  })
}

test "when recorders merge overlapping trips at once, only one merge is made" {
  with_server(() => {
    recorder = set_up()
    parts = [1, 2, 3].map(fisher => enter(recorder, share(fisher, [(1, :tuna)])))
    statuses =
      tasks.map_index(3, at => village.merge(recorder, [parts[at], parts[(at + 1) % 3]]).status())
    expect statuses.sorted() == [201, 409, 409]
    expect recorder.get("/trips").int_at("items.size") == 2
  })
}

test "a trip can't be separated and merged at once" {
  with_server(() => {
    recorder = set_up()
    parts = [1, 2, 3].map(fisher => enter(recorder, share(fisher, [(1, :tuna)])))
    merged = village.merge(recorder, parts[..2]).int_at("id")
    statuses = tasks.map_index(2, at => {
      reply = if at == 0 {
        village.separate(recorder, merged)
      } else {
        village.merge(recorder, [merged, parts[2]])
      }

      reply.status()
    })

    outcome = (statuses[0], statuses[1], recorder.get("/trips").int_at("items.size"))
    expect outcome == (200, 409, 3) or outcome == (409, 201, 1)
  })
}

test "a merge is made whole and once, whatever fails" {
  set_time_limit(5m)
  with_server(() => {
    recorder = set_up()
    parts = [1, 2].map(fisher => enter(recorder, share(fisher, [(3, :tuna)])))
    retrying = recorder.with_header("idempotency-key", "k")
    _ = simulate(() => village.merge(retrying, parts))
    expect village.merge(retrying, parts).status() == 201

    listed = recorder.get("/trips")
    expect listed.int_at("items.size") == 1 and listed.int_at("items.0.count") == 6
  })
}

// The numbers pick among the current trips other than the one that's being built up.
type Detour = merge_with(u8) | dismiss_from(u8)

fn shown_to(recorder: TestClient) -> List<Text> {
  ["/trips", "/suggestions", "/totals/2027-02"].map(path => recorder.get(path).body)
}

test "separating restores the trips, suggestions and totals, whatever was said of the merged trip" (
  first: u8,
  detours: [Detour; 5],
) {
  set_time_limit(5m)
  with_server(() => {
    recorder = set_up()
    var others = List.filled_by(7, at => enter(recorder, share(at % 3 + 1, [(at + 1, :tuna)])))
    var trip = others.remove(Int(first) % others.size), undoings = List<(Int, List<Text>)>()
    for detour in detours {
      match detour {
        :merge_with(number) => {
          earlier = shown_to(recorder)
          trip =
            village.merge(recorder, [trip, others.remove(Int(number) % others.size)]).int_at("id")
          undoings.push((trip, earlier))
        }
        :dismiss_from(number) => {
          expect village.dismiss(recorder, [trip, others[Int(number) % others.size]]).status()
            == 204
        }
      }
    }

    for (merged, earlier) in undoings.reversed() {
      expect village.separate(recorder, merged).status() == 200
      expect shown_to(recorder) == earlier
    }
  })
}
