// The original reports. They're only ever added and read.
import error
import format { Flat }
import json { Json }
import sql { Row }
import time { Date }
import server/db { Tx }
import server/http { Created }
import server/row
import server/row_ids
import server/verbs { Verbs }
import ./access { Reader, Recorder }
import ./catches { Catch, Count, Fish, Line }
import ./counting { Scope }
import ./ids { BoatId, FishId, FisherId, GroundId, ReportId, TripId }
import ./sent_catch { SentCatch }
import ./trips

pub fn add_routes(edit router: http.Router<Text>) {
  router.change("POST /reports", add_report)
  router.query("GET /reports/:id", show_report)
}

// ## Adding

type Note = Text where it.char_count() <= 500

data NewReport {
  fisher_id: FisherId,
  boat_id: BoatId,
  ground_id: GroundId,
  day: Date,
  scope: Scope,
  lines: SentCatch,
  note: Note = "",
}

NewReport is Json { lines as "catch" }

data NewLine is Row { report_id: ReportId, position: Int, fish_id: FishId, count: Int }
data Added is Json { id: ReportId, trip_id: TripId }

// An earlier day is taken for a slip in the year.
const earliest_day = Date { year: 1950, month: 1, day: 1 }

fn add_report(recorder: Recorder, edit tx: Tx, new: NewReport) -> Created<Added> {
  // A new report is never merged with another.
  claim before trips.add(_, _, _, report_ids, _) { report_ids.size == 1 }

  error.check(
    new.day >= earliest_day,
    "That day is before 1950, so check its year.",
    code: "too_old",
  )
  error.check(has_begun(new.day, Clock.now()), "That day hasn't come yet.", code: "future_day")
  check_registered(edit tx, access.fishers(recorder), "fisher_id", Int(new.fisher_id))
  check_registered(edit tx, access.boats(recorder), "boat_id", Int(new.boat_id))
  check_registered(edit tx, access.grounds(recorder), "ground_id", Int(new.ground_id))
  lines = sent_catch.check(edit tx, recorder, new.lines)

  total = catches.total(lines)
  id = row.required(tx.execute_one<ReportId>("""
    insert into {access.reports(recorder)}
      (fisher_id, boat_id, ground_id, day, scope, total, note, recorded_by)
    values ({new.fisher_id}, {new.boat_id}, {new.ground_id}, {new.day}, {new.scope}, {total},
      {new.note}, {access.account_id(recorder)})
    returning id
    """))

  rows = List.filled_by(lines.size, at => {
    NewLine { report_id: id, position: at, fish_id: lines[at].fish.id, count: lines[at].count }
  })

  _ = tx.insert_all(access.report_lines(recorder), rows)
  trip = trips.add(edit tx, recorder, new.boat_id, [id], has_settled_part: false)
  Created(Added { id, trip_id: trip.id })
}

// The service doesn't know the atoll's time zone, so it goes by the earliest, which is UTC+14.
fn has_begun(day: Date, now: Moment) -> Bool { day <= time.date(now + 14h) }

fn check_registered<T: sql.Named>(
  edit tx: Tx,
  register: sql.Writable<T, sql.Everyone>,
  field: Str,
  id: Int,
) {
  _ = error.check_field(
    field,
    tx.one<Int>("select id from {register} where id = {id}"),
    "isn't registered",
  )
}

// ## Reading

pub data Heading is Json, Row {
  id: ReportId,
  fisher_id: FisherId,
  boat_id: BoatId,
  ground_id: GroundId,
  day: Date,
  scope: Scope,
  note: Text,
  recorded_by: Int,
  recorded_at: Moment,
}

// A report is never deleted, so its note is always safe to repeat in the reply to a retry.
pub Heading is row_ids.Searchable { skip note }

pub data Original { heading: Heading, lines: Catch }

pub fn Original.to_count(self) -> counting.Report {
  Heading { id, fisher_id, ground_id, day, scope, .. } = @heading
  counting.Report { id, fisher_id, ground_id, day, scope, lines: @lines }
}

data StoredLine is Row { report_id: ReportId, fish_id: FishId, groups: List<FishId>, count: Count }

// Returns those of the reports that exist.
pub fn load(edit tx: Tx, reader: Reader, wanted: [ReportId]) -> Map<ReportId, Original> {
  headings =
    tx.all<Heading>("select * from {access.reports_to_read(reader)} where id = any({wanted})")
  lines = tx.all<StoredLine>("""
    select report_id, fish_id, groups, count
    from {access.report_lines_to_read(reader)} join {access.fish_to_read(reader)} on fish.id = fish_id
    where report_id = any({wanted}) order by report_id, position
    """)

  var originals = Map.of(headings, heading => (heading.id, Original { heading, lines: [] }))
  for line in lines {
    edit original = originals.get(line.report_id) else panic("a line has its report")
    original.lines.push(Line {
      fish: Fish { id: line.fish_id, groups: line.groups },
      count: line.count,
    })
  }

  originals
}

pub data LineView is Json { fish_id: FishId, count: Int }

pub fn view_of(lines: [Line]) -> List<LineView> {
  lines.map(line => LineView { fish_id: line.fish.id, count: line.count })
}

pub data ReportView { heading: Flat<Heading>, lines: List<LineView> }
pub ReportView is Json { lines as "catch" }

pub fn Original.view(self) -> ReportView {
  ReportView { heading: Flat(@heading), lines: view_of(@lines) }
}

fn show_report(recorder: Recorder, edit tx: Tx, id: ReportId) -> ReportView {
  error.found(load(edit tx, recorder.caller, [id]).get(id)).view()
}
