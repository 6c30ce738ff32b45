import keys
import server/scenarios { kill, start }
import server/test_db
import ./village { Told, boat_total, set_up, share, with_server }
import ./samples

with scenarios
with Keys, keys.KeyChecks = village.fake_keys()

test "a report reads back as it was told, even after a restart" {
  with_server(() => {
    recorder = set_up()
    told = Told {
      ..share(2, [(4, :snapper), (1, :tuna), (2, :snapper)]),
      ground: 3,
      note: " at dawn",
    }

    id = recorder.post("/reports", told.body()).int_at("id")
    kill()
    start([])

    (kept, sent) = (recorder.get("/reports/{id}"), json.parse(told.body()))
    for field in ["fisher_id", "boat_id", "ground_id", "day", "scope", "catch", "note"] {
      expect kept.json_at(field) == sent.at(field).json()
    }

    expect kept.int_at("recorded_by") == 2
    expect recorder.get("/reports/{id + 1}").status() == 404
  })
}

test "a report has to name what's registered" {
  with_server(() => {
    recorder = set_up()
    body = share(1, [(1, :fish)]).body()
    for field in ["fisher_id", "boat_id", "ground_id", "fish_id"] {
      reply = recorder.post("/reports", body.replace("\"{field}\":1", "\"{field}\":99"))
      expect reply.status() == 400 and reply.text_at("field").ends_with(field)
    }
  })
}

test "a count has to be in range, but a catch may be empty" {
  with_server(() => {
    recorder = set_up()
    for (count, status) in [(-1, 400), (0, 400), (1, 201), (1_000_000, 201), (1_000_001, 400)] {
      expect recorder.post("/reports", share(1, [(count, :tuna)]).body()).status() == status
    }

    expect recorder.post("/reports", boat_total(1, []).body()).status() == 201
  })
}

test "a day has to be real, and to have begun somewhere" {
  expect has_begun(samples.date("1970-01-02"), Moment.epoch() + 10h)
  expect not has_begun(samples.date("1970-01-02"), Moment.epoch() + 10h - 1s)
  with_server(() => {
    recorder = set_up()
    for (day, status) in [
      ("2027-03-01", 201),
      ("2027-03-02", 400),
      ("2027-02-30", 400),
      ("0000-01-01", 400),
    ] {
      expect recorder.post("/reports", Told { ..share(1, []), day }.body()).status() == status
    }
  })
}

test "a retry doesn't add a report twice, even if a reply is lost" {
  with_server(() => {
    (recorder, body) = (set_up().with_header("idempotency-key", "k"), share(1, [(3, :tuna)]).body())
    _ = simulate(only: [:lost_reply], () => recorder.post("/reports", body))
    expect recorder.post("/reports", body).status() == 201
    expect test_db.rows("select id from report").size == 1
  })
}

test "a report may have 50 lines and a note of 500 characters, and no more" {
  with_server(() => {
    recorder = set_up()
    for (lines, letters, status) in [(50, 500, 201), (51, 500, 400), (50, 501, 400)] {
      told = Told {
        ..share(1, List.filled(lines, (1, samples.Name.tuna))),
        note: "é".repeat(letters),
      }

      expect recorder.post("/reports", told.body()).status() == status
    }
  })
}
