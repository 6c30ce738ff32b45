import json
import keys
import sim
import sql
import tasks
import server/scenarios { Reply }
import ./older
import ./replies
import ./village { admin, refusal, with_server }

with scenarios
with Keys, keys.KeyChecks = village.fake_keys()

// ## Names

fn register(path: Str, name: Str) -> Reply {
  admin().post(path, json.object().put("name", name).finish())
}

fn is_taken(reply: Reply) -> Bool { refusal(reply) == "409 name_taken" }

test "a name is one name, whichever keyboard typed it" {
  with_server(() => {
    for name in ["Ta'a", "Taa", "Vaka Ura"] { expect register("/boats", name).status() == 201 }
    for name in ["Ta’a", "TAʻA", "Taʼa", "Vaka  Ura", "Vaka\u{a0}Ura", "Vaka \u{200b} Ura"] {
      expect is_taken(register("/boats", name))
    }

    expect register("/boats", "\u{200b}").status() == 400
    for name in ["Mata", "Māta"] { expect register("/fishers", name).status() == 201 }
    expect register("/grounds", "Ta’a").status() == 201
    expect admin().get("/grounds").text_at("items.0.name") == "Ta’a"
  })
}

// In that build, a name's key was just its `unicode.name_key`.
test "names that an older build registered are kept, and a new one that matches is refused" {
  inserts: List<Sql> = [
    "insert into boat (name, name_key) values ('Ta''a', 'ta''a'), ('Ta’a', 'ta’a'), ('Ho’e', 'ho’e')",
  ]
  older.with_server(:before_name_and_day_checks, inserts, () => {
    for name in ["Taʻa", "Ta’a", "Ho'e", "Ho’e"] { expect is_taken(register("/boats", name)) }
    expect admin().get("/boats").json_at("items")
      == `[{"id":1,"name":"Ta'a"},{"id":2,"name":"Ta’a"},{"id":3,"name":"Ho’e"}]`
  })
}

const marks: Str = "'`ʻʼ‘’"
const invisibles: Str = "\u{ad}\u{200b}\u{200c}\u{200d}\u{2060}\u{feff}"

fn each_char(text: Str) -> List<Text> { text.char_list().map(c => "{c}") }

fn spaces() -> List<Text> {
  List
    .filled_by(0x3001, code => Char.of(u32(code)) else 'a')
    .filter(c => c.is_space())
    .map(c => "{c}")
}

// What a name is made of, however it's typed.
type Sound = a | long_a | stop | gap

fn ways_to_type(sound: Sound) -> List<Text> {
  match sound {
    :a => ["a", "A"]
    :long_a => ["ā", "Ā", "a\u{304}", "a\u{200d}\u{304}"]
    :stop => each_char(marks)
    :gap => spaces()
  }
}

fn type_somehow(sounds: [Sound]) -> Text {
  var typed = ""
  for sound in sounds {
    typed.add(sim.one_of(ways_to_type(sound)))
    if Sim.below(3) == 0 { typed.add(sim.one_of(each_char(invisibles))) }
  }

  typed
}

// A gap only counts between two words.
fn words_of(sounds: [Sound]) -> List<Text> {
  sounds
    .map(sound => if sound == :gap { " " } else { "<{sound}>" })
    .join("")
    .words()
    .map(word => copy word)
}

// Such a name is never blank.
fn after_a(sounds: [Sound]) -> List<Sound> {
  var name: List<Sound> = [:a]
  name.extend(sounds)
  name
}

// Registers a name in all four registers, as an older build did.
fn older_entry(name: Str) -> Sql {
  (shown, key) = (unicode.trim(name), unicode.name_key(name))
  """
    with grounds as (insert into ground (name, name_key) values ({shown}, {key})),
      boats as (insert into boat (name, name_key) values ({shown}, {key})),
      fishers as (insert into fisher (name, name_key) values ({shown}, {key}))
    insert into fish (name, name_key, groups) values ({shown}, {key}, array[1])
    """
}

const paths: List<Text> = ["/grounds", "/boats", "/fishers", "/fish"]

test "a name is accepted just if it says something new, however it and the others were typed" (
  stored: [Sound; 3],
  newer: [[Sound; 3]; 4],
) {
  set_time_limit(120s)
  older_name = after_a(stored)
  inserts = [older_entry(type_somehow(older_name))]
  older.with_server(:before_name_and_day_checks, inserts, () => {
    for path in paths {
      var said = Set.of([words_of(older_name)])
      for sounds in newer.flat_map(each => [copy each[..], after_a(each)]) + [older_name] {
        words = words_of(sounds)
        for _ in 0..2 {
          typed = type_somehow(sounds)
          reply = register(path, typed)
          if words.is_empty() {
            expect reply.status() == 400
          } else if said.has(words) {
            expect is_taken(reply)
          } else {
            expect reply.status() == 201
            listed = admin().get(path)
            expect listed.text_at("items.{listed.int_at("items.size") - 1}.name")
              == unicode.trim(typed)
            said.add(words)
          }
        }
      }
    }
  })
}

test "every mark, space and invisible character is seen through, in an older name or a new one" {
  set_time_limit(120s)
  alike = each_char(marks).map(mark => (mark, copy "'"))
    + (spaces() + ["  "]).map(space => (space, copy " "))
    + each_char(invisibles).map(invisible => (invisible, copy ""))
  inserts = List.filled_by(alike.size, at => older_entry("old{alike[at].0}{at}"))
  older.with_server(:before_name_and_day_checks, inserts, () => {
    for path in paths {
      for at, (typed, plain) in alike {
        expect register(path, "new{typed}{at}").status() == 201
        for age in ["old", "new"] { expect is_taken(register(path, "{age}{plain}{at}")) }
      }
    }
  })
}

test "when recorders type one name in six ways at once, it's registered once" {
  with_server(() => {
    names = each_char(marks).map(mark => "Ta{mark}a")
    statuses = tasks.map_index(names.size, at => register("/boats", names[at]).status())
    expect statuses.sorted() == [201, 409, 409, 409, 409, 409]
  })
}

test "names that differ in other ways are different names" {
  with_server(() => {
    for name in [
      "Ta'a",
      "Ta''a",
      "Ta´a",
      "Ta′a",
      "Taʽa",
      "Ta a",
      "Ta-a",
      "Taa",
      "Ta\u{200e}a",
      "Tā'a",
    ] {
      expect register("/boats", name).status() == 201
    }
  })
}

// ## Reasons

test "a settlement or a withdrawal is refused if its reason is blank" {
  with_server(() => {
    recorder = village.set_up()
    id = village.enter(recorder, village.boat_total(1, [(70, :reef_fish)]))
    for reason in [" ", "\u{200b}"] {
      for reply in [
        village.settle(recorder, id, village.Ruling { reason }),
        village.withdraw_report(recorder, id, report_id: 1, reason: reason),
      ] {
        expect reply.status() == 400 and reply.text_at("field") == "reason"
      }
    }

    expect replies.totals(recorder, "2027-02").count == 70
  })
}

test "a reason is kept as it's typed, unless it would be blank as a name" (
  drawn: [List<Sound>; 4],
) {
  set_time_limit(120s)
  with_server(() => {
    recorder = village.set_up()
    for sounds in drawn.flat_map(each => [copy each.first_items(3), [:gap, :gap]]) {
      reason = sim.one_of(each_char(invisibles) + spaces()) + type_somehow(sounds)
      added = recorder.post("/reports", village.share(1, []).body())
      id = added.int_at("trip_id")
      settled = village.settle(recorder, id, village.Ruling { reason })
      _ = village.reopen(recorder, id)
      withdrawn = village.withdraw_report(recorder, id, added.int_at("id"), reason)

      if words_of(sounds).is_empty() {
        for reply in [settled, withdrawn] {
          expect reply.status() == 400 and reply.text_at("field") == "reason"
        }
      } else {
        trip = recorder.get("/trips/{id}")
        expect trip.text_at("settlements.0.reason") == reason
        expect trip.text_at("withdrawn_because") == reason
      }
    }
  })
}
