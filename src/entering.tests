import keys
import server/scenarios { kill, start }
import server/test_db
import ./older
import ./replies
import ./village { Told, boat_total, refusal, set_up, share, with_server }
import ./samples

with scenarios
with Keys, keys.KeyChecks = village.fake_keys()

test "a report reads back as it was told, even after a restart" {
  with_server(() => {
    recorder = set_up()
    told = Told {
      ..share(2, [(4, :snapper), (1, :tuna), (2, :reef_fish)]),
      ground: 3,
      note: " at dawn",
    }

    id = recorder.post("/reports", told.body()).int_at("id")
    kill()
    start([])

    (kept, sent) = (recorder.get("/reports/{id}"), json.parse(told.body()))
    for field in ["fisher_id", "boat_id", "ground_id", "day", "scope", "catch", "note"] {
      expect kept.json_at(field) == sent.at(field).json()
    }

    expect kept.int_at("recorded_by") == 2
    expect recorder.get("/reports/{id + 1}").status() == 404
  })
}

test "a report has to name what's registered" {
  with_server(() => {
    recorder = set_up()
    body = share(1, [(1, :fish)]).body()
    for field in ["fisher_id", "boat_id", "ground_id", "fish_id"] {
      reply = recorder.post("/reports", body.replace("\"{field}\":1", "\"{field}\":99"))
      expect reply.status() == 400 and reply.text_at("field").ends_with(field)
    }
  })
}

test "a day has to be real, and to have begun somewhere" {
  expect has_begun(samples.date("1970-01-02"), Moment.epoch() + 10h)
  expect not has_begun(samples.date("1970-01-02"), Moment.epoch() + 10h - 1s)
  with_server(() => {
    recorder = set_up()
    for (day, status) in [
      ("2027-03-01", 201),
      ("2027-03-02", 400),
      ("2027-02-30", 400),
      ("0000-01-01", 400),
    ] {
      expect recorder.post("/reports", Told { ..share(1, []), day }.body()).status() == status
    }
  })
}

test "a day before 1950 is refused, and nothing is stored" {
  with_server(() => {
    (recorder, told) = (set_up(), share(1, [(2, :fish)]))
    for day in ["0026-12-05", "1949-12-31", "0000-01-01"] {
      reply = recorder.post("/reports", Told { ..told, day }.body())
      expect refusal(reply) == "400 too_old"
    }

    expect test_db.rows("select id from report union all select id from trip").is_empty()
    expect recorder.post("/reports", Told { ..told, day: "1950-01-01" }.body()).status() == 201
    expect replies.totals(recorder, "1950-01").count == 2
  })
}

test "a report is counted in its month if it's from 1950 to today, and is otherwise refused" (
  drawn: [Date; 4],
) {
  with_server(() => {
    recorder = set_up()
    var stored = List<Text>()

    // Few drawn years are plausible, so each day is also tried in a year near either limit.
    for day in drawn.flat_map(each => [each.year, 1949, 1950, 2027].map(year => {
      "{year.zero_pad(4)}-{each.month.zero_pad(2)}-{min(each.day, 28).zero_pad(2)}"
    })) {
      reply = recorder.post("/reports", Told { ..share(1, [(1, :fish)]), day }.body())
      if "1950-01-01" <= day <= "2027-03-01" {
        stored.push(day)
        expect reply.status() == 201
        expect replies.totals(recorder, "{day[..7]}").count
          == stored.count(other => other[..7] == day[..7])
      } else {
        expect refusal(reply) == if day < "1950" { "400 too_old" } else { "400 future_day" }
      }
    }

    expect test_db.rows("select id from report").size == stored.size
  })
}

test "a report from before 1950 that's already stored can be read, merged and withdrawn" {
  rows = older.registers + List.filled(2, older.report("0026-12-05", :share, [3]))
  older.with_server(:before_name_and_day_checks, rows, () => {
    recorder = village.admin()
    expect recorder.get("/reports/1").text_at("day") == "0026-12-05"
    expect replies.totals(recorder, "0026-12").count == 6
    merged = village.merge(recorder, [1, 2])
    expect merged.text_at("day") == "0026-12-05" and merged.int_at("count") == 3
    expect village.separate(recorder, merged.int_at("id")).status() == 200
    expect village.withdraw(recorder, 1).status() == 204
    expect replies.totals(recorder, "0026-12").count == 3
  })
}

test "a retry doesn't add a report twice, even if a reply is lost" {
  with_server(() => {
    (recorder, body) = (set_up().with_header("idempotency-key", "k"), share(1, [(3, :tuna)]).body())
    _ = simulate(only: [:lost_reply], () => recorder.post("/reports", body))
    expect recorder.post("/reports", body).status() == 201
    expect test_db.rows("select id from report").size == 1
  })
}

test "a report may have 50 lines and a note of 500 characters, and no more" {
  with_server(() => {
    recorder = set_up()
    lines = List.filled_by(51, at => {
      id = recorder.post("/fish", json.object().put("name", "fish {at}").finish()).int_at("id")
      json.object().put("fish_id", id).put("count", 1).finish()
    })

    for (size, letters, status) in [(50, 500, 201), (51, 500, 400), (50, 501, 400)] {
      told = Told { ..share(1, []), note: "é".repeat(letters) }
      body = told.body().replace("[]", "[{lines[..size].join(",")}]")
      expect recorder.post("/reports", body).status() == status
    }
  })
}
