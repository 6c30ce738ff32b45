// Who is calling, and which tables they may reach. A statement takes each table from one of these
// functions, which asks for a caller of the right role, so a handler can't forget the check.

import error
import json { Json }
import keys
import sql { Row }
import server/auth
import server/http { SignedIn, Staff }
import server/tables
import server/verbs

// ## Callers

// In order of rank, since the library knows a role by its number.
pub type Role = council | recorder | admin
pub Role is Json
pub Role is Row

// A handler's first parameter is one of these. Each also admits the roles above it.
pub type Reader = SignedIn<Text>
pub type Recorder = verbs.HasRole<Text, 1>
pub type Admin = Staff<Text>

expect Int(Role.recorder) == 1

pub fn account_id(recorder: Recorder) -> Int {
  recorder.caller.id.to_int() else panic("a caller's id is their account's")
}

// The first migration adds this account.
pub const first_admin_id = 1

data TokenOwner is Row { id: Int, role: Role }

// The first admin's token is a setting. Every other is stored, as its hash.
pub fn sign_in(request: http.SignInRequest, admin_token: keys.Key) -> auth.SignIn<Text> {
  proof = auth.verify_key("ADMIN_TOKEN", request.bearer(), admin_token) catch e {
    return auth.key_unavailable(e)
  }

  if proof is not none {
    return auth.by_proof_lookup(proof, _ => :found("{first_admin_id}", Int(Role.admin)))
  }

  auth.by_hash(request.bearer(), hash => {
    owner = Accounts.whole().find_by_token<TokenOwner>("token_hash", hash) else return :unknown
    :found("{owner.id}", Int(owner.role))
  })
}

// ## Tables
// The log is the whole village's, so only an account has an owner. A Reader's totals are worked
// out from the reports and trips, but a route that shows those themselves has to take a Recorder.

pub type Accounts {}

Accounts is tables.OfMember {
  name = "account"
  member_column = "id"
}

pub fn accounts(admin: Admin) -> sql.Writable<Accounts, sql.Everyone> {
  Accounts.whole().for_staff(admin)
}

pub type Grounds {}
Grounds is tables.Shared { name = "ground" }

pub fn grounds(_: Recorder) -> sql.Writable<Grounds, sql.Everyone> { Grounds.rows() }
pub fn grounds_to_read(_: Reader) -> sql.Rows<Grounds> { Grounds.rows().read_only() }

pub type FishNames {}
FishNames is tables.Shared { name = "fish" }

pub fn fish(_: Recorder) -> sql.Writable<FishNames, sql.Everyone> { FishNames.rows() }
pub fn fish_to_read(_: Reader) -> sql.Rows<FishNames> { FishNames.rows().read_only() }

pub type Boats {}
Boats is tables.Shared { name = "boat" }

pub fn boats(_: Recorder) -> sql.Writable<Boats, sql.Everyone> { Boats.rows() }

// For a route that the council may also call. It refuses them, since they aren't shown which boat
// made a catch.
pub fn boats_to_single_out(reader: Reader) -> sql.Rows<Boats> {
  if reader.role < Int(Role.recorder) {
    fail error.forbidden("Only a recorder may ask about one boat.")
  }

  Boats.rows().read_only()
}

pub type Fishers {}
Fishers is tables.Shared { name = "fisher" }

pub fn fishers(_: Recorder) -> sql.Writable<Fishers, sql.Everyone> { Fishers.rows() }

pub type Reports {}
Reports is tables.Shared { name = "report" }

pub fn reports(_: Recorder) -> sql.Writable<Reports, sql.Everyone> { Reports.rows() }
pub fn reports_to_read(_: Reader) -> sql.Rows<Reports> { Reports.rows().read_only() }

pub type ReportLines {}
ReportLines is tables.Shared { name = "report_line" }

pub fn report_lines(_: Recorder) -> sql.Writable<ReportLines, sql.Everyone> { ReportLines.rows() }
pub fn report_lines_to_read(_: Reader) -> sql.Rows<ReportLines> { ReportLines.rows().read_only() }

pub type Trips {}
Trips is tables.Shared { name = "trip" }

pub fn trips(_: Recorder) -> sql.Writable<Trips, sql.Everyone> { Trips.rows() }
pub fn trips_to_read(_: Reader) -> sql.Rows<Trips> { Trips.rows().read_only() }

// Which reports are in which trips.
pub type Members {}
Members is tables.Shared { name = "member" }

pub fn members(_: Recorder) -> sql.Writable<Members, sql.Everyone> { Members.rows() }
pub fn members_to_read(_: Reader) -> sql.Rows<Members> { Members.rows().read_only() }

pub type Dismissals {}
Dismissals is tables.Shared { name = "dismissal" }

pub fn dismissals(_: Recorder) -> sql.Writable<Dismissals, sql.Everyone> { Dismissals.rows() }
pub fn dismissals_to_read(_: Reader) -> sql.Rows<Dismissals> { Dismissals.rows().read_only() }

pub type Settlements {}
Settlements is tables.Shared { name = "settlement" }

pub fn settlements(_: Recorder) -> sql.Writable<Settlements, sql.Everyone> { Settlements.rows() }
pub fn settlements_to_read(_: Reader) -> sql.Rows<Settlements> { Settlements.rows().read_only() }
