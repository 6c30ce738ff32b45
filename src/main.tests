// Tests of the service as a whole.
import json
import server/access_test { Customer }
import server/request_search
import server/scenarios { TestClient, anonymous }
import ./comparing
import ./lockstep
import ./model { Model }
import ./moves { Move, Telling }
import ./village { Told, add_account, admin, enter, refusal, with_server }

with scenarios
with Keys, KeyChecks = village.fake_keys()

test "only the admin hands out tokens, and a new token ends the last one" {
  with_server(() => {
    recorder = add_account("mere", "recorder")
    expect recorder.get("/grounds").status() == 200 and anonymous().get("/grounds").status() == 401
    expect recorder.post("/accounts", `{"name":"me","role":"admin"}`).status() == 403
    expect recorder.post("/accounts/2/token", "").status() == 403
    expect admin().post("/accounts/2/token", "").status() == 201
    expect recorder.get("/grounds").status() == 401
  })
}

test "the first admin's token can't be replaced by a call, since it's a setting" {
  with_server(() => {
    reply = admin().post("/accounts/1/token", "")
    expect refusal(reply) == "409 set_by_setting"
  })
}

type AccountId = Int where 1 <= it <= 3

test "an account's only working token is the last that it was given" (asked_for: [AccountId; 4]) {
  with_server(() => {
    // Each account's tokens, oldest first.
    var given: List<List<TestClient>> = [
      [admin()],
      [add_account("mere", "recorder")],
      [add_account("elder", "council")],
    ]
    for id in asked_for {
      reply = admin().post("/accounts/{id}/token", "")
      if reply.status() == 201 {
        given[id - 1].push(village.with_token("account {id}", reply.text_at("token")))
      }

      for clients in given {
        for at, client in clients {
          expect client.get("/grounds").status() == if at == clients.size - 1 { 200 } else { 401 }
        }
      }
    }
  })
}

// ## Against the model

test "trips, suggestions and totals agree with a plain model" (
  tellings: [Telling; 7],
  drawn: [Move; 18],
) {
  set_time_limit(5m)
  with_server(() => {
    (recorder, council) = (village.set_up(), add_account("elder", "council"))
    var model = Model {}
    for telling in tellings { lockstep.enter(edit model, recorder, 1, telling) }

    // Every run starts with a merge of a merge.
    opening: List<Move> = [:merge(0, 0), :merge(0, 0)]
    for move in opening + drawn {
      lockstep.make(edit model, recorder, move)
      comparing.expect_all(model, recorder, council)
    }
  })
}

// ## Every route

// The whole village shares one log, so each "customer" is just another boat with its own people.
fn set_up_boat(name: Str) -> Customer {
  (recorder, council) = (add_account(name, "recorder"), add_account("{name}'s elder", "council"))
  body = json.object().put("name", name).finish()
  ids = ["/fishers", "/boats", "/grounds", "/fish"].map(
    path => recorder.post(path, body).int_at("id")
  )
  _ = recorder.post(
    "/fish",
    json.object().put("name", "red {name}").put("group_id", ids[3]).finish(),
  )

  told = Told { ..village.share(ids[0], [(2, :fish)]), boat: ids[1], ground: ids[2] }
  trip_ids = List.filled_by(7, _ => enter(recorder, told))
  _ = village.separate(recorder, village.merge(recorder, trip_ids[..2]).int_at("id"))
  _ = village.merge(recorder, trip_ids[2..4])
  for id in trip_ids[4..6] {
    _ = village.settle(recorder, id, village.ruling([(9, :fish)]))
  }

  _ = village.reopen(recorder, trip_ids[5])
  _ = village.dismiss(recorder, trip_ids[4..6])
  _ = village.undo_dismissal(recorder, trip_ids[..2])
  _ = village.withdraw(recorder, trip_ids[6])
  _ = council.get("/totals/2027-02")

  Customer {
    people: [admin(), recorder, council],
    refused: [
      (recorder, "/accounts/*"),
      (council, "POST /*"),
      (council, "GET /* except /totals/* /grounds /fish /healthz"),
    ],
  }
}

test "the council only reads totals, grounds and fish" {
  set_time_limit(5m)
  access_test.run(with_server, set_up_boat, [:shared("/*")])
}

test "no request breaks a rule or gets a 500" (seed: request_search.Seed) {
  set_time_limit(5m)
  request_search.run(with_server, seed, set_up_boat)
}
