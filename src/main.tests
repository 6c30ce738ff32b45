// Tests of the service as a whole.
import json
import server/access_test { Customer }
import server/request_search
import server/scenarios { TestClient, anonymous }
import ./village { Told, add_account, admin, enter, with_server }

with scenarios
with Keys, KeyChecks = village.fake_keys()

test "only the admin hands out tokens, and a new token ends the last one" {
  with_server(() => {
    recorder = add_account("mere", "recorder")
    expect recorder.get("/grounds").status() == 200 and anonymous().get("/grounds").status() == 401
    expect recorder.post("/accounts", `{"name":"me","role":"admin"}`).status() == 403
    expect recorder.post("/accounts/2/token", "").status() == 403
    expect admin().post("/accounts/2/token", "").status() == 201
    expect recorder.get("/grounds").status() == 401
  })
}

// ## Every route

// The whole village shares one log, so each "customer" is just another boat with its own people.
fn set_up_boat(name: Str) -> Customer {
  (recorder, council) = (add_account(name, "recorder"), add_account("{name}'s elder", "council"))
  body = json.object().put("name", name).finish()
  ids = ["/fishers", "/boats", "/grounds", "/fish"].map(
    path => recorder.post(path, body).int_at("id")
  )
  _ = recorder.post(
    "/fish",
    json.object().put("name", "red {name}").put("group_id", ids[3]).finish(),
  )

  told = Told { ..village.share(ids[0], [(2, :fish)]), boat: ids[1], ground: ids[2] }
  trip_ids = List.filled_by(7, _ => enter(recorder, told))
  _ = village.separate(recorder, village.merge(recorder, trip_ids[..2]).int_at("id"))
  _ = village.merge(recorder, trip_ids[2..4])
  _ = village.dismiss(recorder, trip_ids[4..6])
  _ = village.withdraw(recorder, trip_ids[6])
  _ = council.get("/totals/2027-02")

  Customer {
    people: [admin(), recorder, council],
    refused: [
      (recorder, "/accounts/*"),
      (council, "POST /*"),
      (council, "GET /* except /totals/* /grounds /fish /healthz"),
    ],
  }
}

test "the council only reads totals, grounds and fish" {
  set_time_limit(5m)
  access_test.run(with_server, set_up_boat, [:shared("/*")])
}

test "no request breaks a rule or gets a 500" (seed: request_search.Seed) {
  set_time_limit(5m)
  request_search.run(with_server, seed, set_up_boat)
}

// ## Against a plain model

type OneOrTwo = Int where 1 <= it <= 2
type Few = Int where 1 <= it <= 5
data Telling { fisher: OneOrTwo, ground: OneOrTwo, month: OneOrTwo, is_total: Bool, tuna: Few }

// The numbers pick among the current trips.
type Action = merge(u8, u8) | separate(u8) | withdraw(u8)
type Actions = List<Action> where it.size <= 10

data ModelTrip { id: Int, reports: List<(Int, Telling)>, parts: List<ModelTrip> = [] }

fn ModelTrip.tellings(self) -> List<Telling> {
  @reports.sorted_by(each => each.0).map(each => each.1)
}

fn ModelTrip.lead(self) -> Telling {
  @tellings().sorted_by(told => (not told.is_total, -told.tuna))[0]
}

fn ModelTrip.shares(self) -> Int {
  [1, 2].sum(fisher => {
    own = @tellings().filter(told => not told.is_total and told.fisher == fisher)
    own.map(told => Int(told.tuna)).max() else 0
  })
}

fn ModelTrip.count(self) -> Int {
  if @lead().is_total { @lead().tuna } else { @shares() }
}

fn ModelTrip.is_disputed(self) -> Bool {
  @shares() > @count() or @tellings().any(a => @tellings().any(b => clash(a, b)))
}

fn clash(a: Telling, b: Telling) -> Bool {
  are_same_fish = a.is_total == b.is_total and (a.is_total or a.fisher == b.fisher)
  a.ground != b.ground or a.month != b.month or (are_same_fish and a.tuna != b.tuna)
}

fn act(recorder: TestClient, edit model: List<ModelTrip>, action: Action) {
  match action {
    :merge(one, other) => if model.size >= 2 {
      a = model.remove(Int(one) % model.size)
      b = model.remove(Int(other) % model.size)
      id = village.merge(recorder, [a.id, b.id]).int_at("id")
      model.insert(0, ModelTrip { id, reports: a.reports + b.reports, parts: [a, b] })
    }
    :separate(pick) => if not model.is_empty() {
      trip = model.remove(Int(pick) % model.size)
      expect village.separate(recorder, trip.id).status()
        == if trip.parts.is_empty() { 409 } else { 200 }
      if trip.parts.is_empty() { model.push(trip) } else { model += trip.parts }
    }
    :withdraw(pick) => if not model.is_empty() {
      trip = model.remove(Int(pick) % model.size)
      expect village.withdraw(recorder, trip.id).status()
        == if trip.parts.is_empty() { 204 } else { 409 }
      if not trip.parts.is_empty() { model.push(trip) }
    }
  }
}

fn expect_totals(recorder: TestClient, model: [ModelTrip], month: Int) {
  totals = recorder.get("/totals/2027-0{month}")
  in_month = model.filter(trip => trip.lead().month == month)
  expect totals.int_at("count") == in_month.sum(trip => trip.count())
  for at in 0..totals.int_at("grounds.size") {
    here = in_month.filter(trip => trip.lead().ground == totals.int_at("grounds.{at}.ground_id"))
    expect totals.int_at("grounds.{at}.trips") == here.size
    expect totals.int_at("grounds.{at}.count") == here.sum(trip => trip.count())
    expect totals.int_at("grounds.{at}.disputed.size") == here.count(trip => trip.is_disputed())
  }
}

test "the totals and flags agree with a plain model" (tellings: [Telling; 6], actions: Actions) {
  set_time_limit(5m)
  with_server(() => {
    recorder = village.set_up()
    var model = List<ModelTrip>()
    for at, telling in tellings {
      told = Told {
        fisher: telling.fisher,
        scope: if telling.is_total { :boat_total } else { :share },
        figures: [(telling.tuna, :tuna)],
        ground: telling.ground,
        day: if telling.month == 1 { "2027-01-31" } else { "2027-02-01" },
      }

      model.push(ModelTrip { id: enter(recorder, told), reports: [(at, telling)] })
    }

    // Every run starts with a merge of a merge.
    opening: List<Action> = [:merge(0, 0), :merge(0, 0)]
    for action in opening + actions {
      act(recorder, edit model, action)
      for month in 1..=2 { expect_totals(recorder, model, month) }
      expect recorder.get("/trips?flagged=true").int_at("items.size")
        == model.count(trip => trip.is_disputed())
    }
  })
}
