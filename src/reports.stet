// The original reports. They're only ever added and read.
import error
import format { Flat }
import json { Json }
import sql { Row }
import time { Date }
import server/db { Tx }
import server/http
import server/row
import server/row_ids
import server/verbs { Verbs }
import ./access { Reader, Recorder }
import ./catches { Catch, Count, Fish, Line }
import ./counting { Scope }
import ./ids { BoatId, FishId, FisherId, GroundId, ReportId }

pub fn add_routes(edit router: http.Router<Text>) { router.query("GET /reports/:id", show_report) }

// ## Adding

pub data Told {
  fisher_id: FisherId,
  boat_id: BoatId,
  ground_id: GroundId,
  day: Date,
  scope: Scope,
  lines: Catch,
  note: Text,
}

data NewLine is Row { report_id: ReportId, position: Int, fish_id: FishId, count: Int }

// The database won't commit the report until it's in a trip.
pub fn add(edit tx: Tx, recorder: Recorder, told: Told) -> ReportId {
  Told { fisher_id, boat_id, ground_id, day, scope, lines, note } = told
  id = row.required(tx.execute_one<ReportId>("""
    insert into {access.reports(recorder)}
      (fisher_id, boat_id, ground_id, day, scope, total, note, recorded_by)
    values ({fisher_id}, {boat_id}, {ground_id}, {day}, {scope}, {catches.total(lines)}, {note},
      {access.account_id(recorder)})
    returning id
    """))

  rows = List.filled_by(lines.size, at => {
    NewLine { report_id: id, position: at, fish_id: lines[at].fish.id, count: lines[at].count }
  })

  _ = tx.insert_all(access.report_lines(recorder), rows)
  id
}

// ## Reading

pub data Heading is Json, Row {
  id: ReportId,
  fisher_id: FisherId,
  boat_id: BoatId,
  ground_id: GroundId,
  day: Date,
  scope: Scope,
  note: Text,
  recorded_by: Int,
  recorded_at: Moment,
}

// A report is never deleted, so its note is always safe to repeat in the reply to a retry.
pub Heading is row_ids.Searchable { skip note }

pub data Original { heading: Heading, lines: Catch }

pub fn Original.to_count(self) -> counting.Report {
  Heading { id, fisher_id, ground_id, day, scope, .. } = @heading
  counting.Report { id, fisher_id, ground_id, day, scope, lines: @lines }
}

data StoredLine is Row { report_id: ReportId, fish_id: FishId, groups: List<FishId>, count: Count }

// Returns those of the reports that exist.
pub fn load(edit tx: Tx, reader: Reader, wanted: [ReportId]) -> Map<ReportId, Original> {
  headings =
    tx.all<Heading>("select * from {access.reports_to_read(reader)} where id = any({wanted})")
  lines = tx.all<StoredLine>("""
    select report_id, fish_id, groups, count
    from {access.report_lines_to_read(reader)} join {access.fish_to_read(reader)} on fish.id = fish_id
    where report_id = any({wanted}) order by report_id, position
    """)

  var originals = Map.of(headings, heading => (heading.id, Original { heading, lines: [] }))
  for line in lines {
    edit original = originals.get(line.report_id) else panic("a line has its report")
    original.lines.push(Line {
      fish: Fish { id: line.fish_id, groups: line.groups },
      count: line.count,
    })
  }

  originals
}

pub data LineView is Json { fish_id: FishId, count: Count }

pub fn view_of(lines: [Line]) -> List<LineView> {
  lines.map(line => LineView { fish_id: line.fish.id, count: line.count })
}

pub data ReportView { heading: Flat<Heading>, lines: List<LineView> }
pub ReportView is Json { lines as "catch" }

pub fn Original.view(self) -> ReportView {
  ReportView { heading: Flat(@heading), lines: view_of(@lines) }
}

fn show_report(recorder: Recorder, edit tx: Tx, id: ReportId) -> ReportView {
  error.found(load(edit tx, recorder.caller, [id]).get(id)).view()
}
