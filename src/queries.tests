import keys
import server/scenarios { Reply, anonymous }
import ./replies
import ./village { refusal, set_up, with_server }

with scenarios
with Keys, keys.KeyChecks = village.fake_keys()

// Each route that takes a query, with the names that README.md gives it.
const routes: List<(Text, List<Text>)> = [
  ("/totals/2027-02", ["boat_id"]),
  ("/trips", ["limit", "after", "state", "flagged", "doubtful", "boat_id", "report_id"]),
  ("/suggestions", ["limit", "after", "month", "dismissed"]),
  ("/grounds", ["limit", "after"]),
  ("/boats", ["limit", "after"]),
  ("/fishers", ["limit", "after"]),
  ("/fish", ["limit", "after"]),
]

table good_value(name: Str) -> Str {
  "after"                                => ""
  "state"                                => "current"
  "month"                                => "2027-02"
  "flagged" or "doubtful" or "dismissed" => "true"
  else                                   => "1"
}

fn is_unknown(reply: Reply, name: Str) -> Bool {
  refusal(reply) == "400 unknown_name" and reply.text_at("field") == name
}

test "a query name that the route doesn't take is refused, as in a body" {
  with_server(() => {
    recorder = set_up()
    for count in [15, 70] {
      _ = village.enter(recorder, village.boat_total(1, [(count, :tuna)]))
    }

    for (path, name) in [
      ("/totals/2027-02?boat=1", "boat"),
      ("/totals/2027-02?boat_id=1&limit=5", "limit"),
      ("/trips?month=2026-11", "month"),
      ("/suggestions?boat_id=1", "boat_id"),
      ("/fish?name=tuna", "name"),
    ] {
      expect is_unknown(recorder.get(path), name)
    }

    expect recorder.get("/trips?month=2026-11").body
      == recorder.post("/merges", `{"trip_ids":[1,2],"month":"2026-11"}`).body
    expect replies.totals(recorder, "2027-02?boat_id=1").count == 85
    expect village.listed(recorder, "doubtful=false&limit=1") == [2]
    next = recorder.get("/trips?doubtful=false&limit=1").text_at("next")
    expect village.listed(recorder, "doubtful=false&limit=1&after={next}") == [1]
  })
}

test "a caller who may not ask is refused for that, whatever else the query names" {
  with_server(() => {
    _ = set_up()
    council = village.add_account("elder", "council")
    for path in [
      "/totals/2027-02?boat_id=1", "/totals/2027-02?boat_id=1&limit=5", "/trips?month=1",
    ] {
      expect council.get(path).status() == 403 and anonymous().get(path).status() == 401
    }

    expect council.get("/totals/2027-02?boat=1").status() == 400
  })
}

type Letter = u8 where 'a' <= it <= 'z'
type Word = List<Letter> where 1 <= it.size <= 12

test "each route takes its own query names, and refuses any other" (drawn: [Word; 3]) {
  set_time_limit(120s)
  with_server(() => {
    recorder = set_up()
    known = Set.of(routes.flat_map(((_, names)) => names)).keys()
    others = drawn.map(word => word.map(letter => "{Char(letter)}").join(""))
    for (path, taken) in routes {
      for name in known + others {
        (pair, good) = ("{name}={good_value(name)}", "{taken[0]}=1")
        if taken.has(name) {
          expect recorder.get("{path}?{pair}").status() == 200
          continue
        }

        for query in [pair, name, "{good}&{pair}", "{pair}&{good}"] {
          expect is_unknown(recorder.get("{path}?{query}"), name)
        }
      }
    }
  })
}

test "a filter is either applied or refused, however it's spelt" {
  with_server(() => {
    recorder = set_up()
    for query in ["boat%5Fid=1", "boat_id=1&", "&boat_id=1"] {
      expect recorder.get("/totals/2027-02?{query}").int_at("boat_id") == 1
    }

    for (query, name) in [
      ("BOAT_ID=1", "BOAT_ID"),
      ("boat-id=1", "boat-id"),
      ("boat+id=1", "boat id"),
      ("boat_id%5B%5D=1", "boat_id[]"),
      ("?boat_id=1", "?boat_id"),
      ("x=2;boat_id=1", "x"),
      ("b%C5%8Dat=1", "bōat"),
    ] {
      expect is_unknown(recorder.get("/totals/2027-02?{query}"), name)
    }

    for query in ["=1", "%ff=1", "%zz=1", "%00=1"] {
      expect refusal(recorder.get("/totals/2027-02?{query}")) == "400 unknown_name"
    }
  })
}

test "an empty filter on a list filters nothing, but an empty boat_id on the totals is refused" {
  with_server(() => {
    recorder = set_up()
    for _ in 1..=2 { _ = village.enter(recorder, village.share(1, [])) }
    for (path, name) in [("/trips", "boat_id"), ("/suggestions", "month")] {
      whole = recorder.get(path)
      expect whole.int_at("items.size") > 0 and recorder.get("{path}?{name}=").body == whole.body
    }

    expect village.listed(recorder, "boat_id=999").is_empty()
    expect recorder.get("/totals/2027-02?boat_id=").status() == 400
  })
}
