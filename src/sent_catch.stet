// A catch as a recorder sends it, in a report or a settlement. Its lines are private, so the only
// way to use one is to check it.
import error
import json { Json }
import server/db { Tx }
import ./access { Recorder }
import ./catches { Catch, Line }
import ./ids { FishId }
import ./registers

type SentCount = Int where 1 <= it <= 1_000_000

pub type SentLine { fish_id: FishId, count: SentCount }
pub SentLine is Json

pub type SentCatch = List<SentLine> where it.size <= 50

// Refuses a fish that isn't registered, or else one that's on two lines.
pub fn check(edit tx: Tx, recorder: Recorder, sent: SentCatch) -> Catch {
  fish = registers.load_fish(edit tx, recorder.caller, sent.map(line => line.fish_id))
  lines = List.filled_by(sent.size, at => Line {
    fish: error.check_field(field_of(at), fish.get(sent[at].fish_id), "isn't registered"),
    count: sent[at].count,
  })

  // A catch's lines are added up, so one that's entered twice would be counted twice.
  for at, line in sent {
    if sent[..at].any(earlier => earlier.fish_id == line.fish_id) {
      repeat = error.bad_request("is on an earlier line too", code: "repeated_fish")
      fail error.with_field(repeat, field_of(at))
    }
  }

  lines
}

fn field_of(at: Int) -> Text { "catch[{at}].fish_id" }
