// The names that reports refer to. Each is registered once, so that two reports of the same thing
// have the same id however it was typed.
import error
import json { Json }
import sql { Row }
import unicode
import server/db { Page, Tx }
import server/http { Created }
import server/owned
import server/verbs { Verbs }
import ./access { Reader, Recorder }
import ./catches
import ./ids { FishId }

pub fn add_routes(edit router: http.Router<Text>) {
  router.read("GET /grounds", list_grounds)
  router.change("POST /grounds", add_ground)
  router.read("GET /boats", list_boats)
  router.change("POST /boats", add_boat)
  router.read("GET /fishers", list_fishers)
  router.change("POST /fishers", add_fisher)
  router.read("GET /fish", list_fish)
  router.change("POST /fish", add_fish)
}

type Paging = owned.Wanted<500>
type Name = Text where is_name(it), "must have 1 to 100 characters, and not be blank"

fn is_name(text: Str) -> Bool {
  text.char_count() <= 100 and not unicode.trim(text).is_empty()
}

data NewEntry is Json { name: Name }
data Entry is Json, Row { id: Int, name: Text }
data Added is Json, Row { id: Int }

fn list_grounds(reader: Reader, paging: Paging) -> Page<Entry> {
  db.page<Entry>(access.grounds_to_read(reader), "id", paging.page())
}

fn add_ground(recorder: Recorder, edit tx: Tx, new: NewEntry) -> Created<Added> {
  add_entry(edit tx, access.grounds(recorder), new.name)
}

fn list_boats(recorder: Recorder, paging: Paging) -> Page<Entry> {
  db.page<Entry>(access.boats(recorder), "id", paging.page())
}

fn add_boat(recorder: Recorder, edit tx: Tx, new: NewEntry) -> Created<Added> {
  add_entry(edit tx, access.boats(recorder), new.name)
}

fn list_fishers(recorder: Recorder, paging: Paging) -> Page<Entry> {
  db.page<Entry>(access.fishers(recorder), "id", paging.page())
}

fn add_fisher(recorder: Recorder, edit tx: Tx, new: NewEntry) -> Created<Added> {
  add_entry(edit tx, access.fishers(recorder), new.name)
}

fn add_entry<T: sql.Named>(
  edit tx: Tx,
  register: sql.Writable<T, sql.Everyone>,
  name: Str,
) -> Created<Added> {
  added = tx.execute_one<Added>("""
    insert into {register} (name, name_key) values ({unicode.trim(name)}, {unicode.name_key(name)})
    on conflict (name_key) do nothing returning *
    """)
  Created(added else fail name_taken())
}

const max_groups = 8

data NewFish is Json { name: Name, group_id: FishId = catches.any_fish.id }
data FishEntry is Json, Row { id: FishId, name: Text, groups: List<FishId> }

fn list_fish(reader: Reader, paging: Paging) -> Page<FishEntry> {
  db.page<FishEntry>(access.fish_to_read(reader), "id", paging.page())
}

fn add_fish(recorder: Recorder, edit tx: Tx, new: NewFish) -> Created<Added> {
  fish = access.fish(recorder)
  group = error.check_field("group_id", tx.find<FishEntry>(fish, new.group_id), "isn't registered")
  error.check(
    group.groups.size < max_groups,
    "Groups can't be nested that deeply.",
    code: "too_deep",
  )

  added = tx.execute_one<Added>("""
    insert into {fish} (name, name_key, groups)
    values ({unicode.trim(new.name)}, {unicode.name_key(new.name)}, {group.groups + [group.id]}::bigint[])
    on conflict (name_key) do nothing returning *
    """)
  Created(added else fail name_taken())
}

fn name_taken() -> error.Error {
  error.conflict("That name is already registered.", code: "name_taken")
}
