// The names that reports refer to. Each is registered once, so that two reports of the same thing
// have the same id however it was typed.
import error
import json { Json }
import sql { Row }
import unicode
import server/db { Page, Tx }
import server/http { Created }
import server/owned
import server/verbs { Verbs }
import ./access { Reader, Recorder }
import ./catches { Fish }
import ./database
import ./ids { FishId }
import ./queries
import ./wording { Name, key_of }

pub fn add_routes(edit router: http.Router<Text>) {
  router.read("GET /grounds", list_grounds)
  router.change("POST /grounds", add_ground)
  router.read("GET /boats", list_boats)
  router.change("POST /boats", add_boat)
  router.read("GET /fishers", list_fishers)
  router.change("POST /fishers", add_fisher)
  router.read("GET /fish", list_fish)
  router.change("POST /fish", add_fish)
}

type Paging = owned.Wanted<500>

data NewEntry is Json { name: Name }
data Entry is Json, Row { id: Int, name: Text }
data Added is Json, Row { id: Int }

fn list_grounds(reader: Reader, request: http.Request, paging: Paging) -> Page<Entry> {
  db.page<Entry>(access.grounds_to_read(reader), "id", queries.page(request, paging))
}

fn add_ground(recorder: Recorder, edit tx: Tx, new: NewEntry) -> Created<Added> {
  add_entry(edit tx, access.grounds(recorder), new.name)
}

fn list_boats(recorder: Recorder, request: http.Request, paging: Paging) -> Page<Entry> {
  db.page<Entry>(access.boats(recorder), "id", queries.page(request, paging))
}

fn add_boat(recorder: Recorder, edit tx: Tx, new: NewEntry) -> Created<Added> {
  add_entry(edit tx, access.boats(recorder), new.name)
}

fn list_fishers(recorder: Recorder, request: http.Request, paging: Paging) -> Page<Entry> {
  db.page<Entry>(access.fishers(recorder), "id", queries.page(request, paging))
}

fn add_fisher(recorder: Recorder, edit tx: Tx, new: NewEntry) -> Created<Added> {
  add_entry(edit tx, access.fishers(recorder), new.name)
}

fn add_entry<T: sql.Named>(
  edit tx: Tx,
  register: sql.Writable<T, sql.Everyone>,
  name: Str,
) -> Created<Added> {
  add_if_new(edit tx, register, name, (shown, key) => """
    insert into {register} (name, name_key) values ({shown}, {key})
    on conflict (name_key) do nothing returning *
    """)
}

// Refuses a name that's taken. `insert` gives the statement that stores a name under its key, with
// whatever other columns the register has. It has to return no row if that key is there already.
fn add_if_new<T: sql.Named>(
  edit tx: Tx,
  register: sql.Writable<T, sql.Everyone>,
  name: Str,
  insert: fn(Str, Str) -> sql.Statement<sql.Returning<Added>>,
) -> Created<Added> {
  key = key_of(name)

  // The register's unique index can't see a name that's stored under an outdated key.
  older = tx.all<Text>("select name from {register} where {database.has_outdated_key}")
  if older.any(other => key_of(other) == key) { fail name_taken() }
  Created(tx.execute_one<Added>(insert(unicode.trim(name), key)) else fail name_taken())
}

fn name_taken() -> error.Error {
  error.conflict("That name is already registered.", code: "name_taken")
}

const max_groups = 8

data NewFish is Json { name: Name, group_id: FishId = catches.any_fish.id }
data FishEntry is Json, Row { id: FishId, name: Text, groups: List<FishId> }

fn list_fish(reader: Reader, request: http.Request, paging: Paging) -> Page<FishEntry> {
  db.page<FishEntry>(access.fish_to_read(reader), "id", queries.page(request, paging))
}

// Returns those of the fish that are registered.
pub fn load_fish(edit tx: Tx, reader: Reader, wanted: [FishId]) -> Map<FishId, Fish> {
  if wanted.is_empty() { return Map() }
  entries =
    tx.all<FishEntry>("select * from {access.fish_to_read(reader)} where id = any({wanted})")
  Map.of(entries, entry => (entry.id, Fish { id: entry.id, groups: entry.groups }))
}

fn add_fish(recorder: Recorder, edit tx: Tx, new: NewFish) -> Created<Added> {
  fish = access.fish(recorder)
  group = error.check_field("group_id", tx.find<FishEntry>(fish, new.group_id), "isn't registered")
  error.check(
    group.groups.size < max_groups,
    "Groups can't be nested that deeply.",
    code: "too_deep",
  )

  add_if_new(edit tx, fish, new.name, (shown, key) => """
    insert into {fish} (name, name_key, groups)
    values ({shown}, {key}, {group.groups + [group.id]}::bigint[])
    on conflict (name_key) do nothing returning *
    """)
}
