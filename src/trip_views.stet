// Shows a trip to a recorder, with its count, its reports and its settlements, and lists trips.
import format { Flat }
import json { Json }
import time { Date }
import server/db { Page, Tx }
import server/http
import server/owned
import server/verbs { Verbs }
import ./access { Recorder }
import ./catches
import ./counting { Disagreement }
import ./ids { GroundId, TripId }
import ./queries
import ./reports { LineView, ReportView }
import ./settlements { SettlementView }
import ./standing { Doubt, Treatment }
import ./trips { Loaded, State, Trip }

pub fn add_routes(edit router: http.Router<Text>) {
  // A full page of the largest trips comes close to the usual limit.
  router.with(http.Options { cpu: 2s }, group => group.query("GET /trips", list_trips))
  router.query("GET /trips/:id", show_trip)
}

pub data TreatedReport is Json { report: Flat<ReportView>, treatment: Treatment }

pub data TripView {
  trip: Flat<Trip>,
  day: Date,
  ground_id: GroundId,
  count: Int,
  reported_count: Int,
  lines: List<LineView>,
  disagreements: List<Disagreement>,
  doubts: List<Doubt>,
  reports: List<TreatedReport>,
  settlements: List<SettlementView>,
}

pub TripView is Json { lines as "catch" }

fn view_of(loaded: Loaded, take history: List<SettlementView>) -> TripView {
  stands = loaded.standing()
  TripView {
    trip: Flat(loaded.trip),
    day: stands.day,
    ground_id: stands.ground_id,
    count: catches.total(stands.lines),
    reported_count: stands.reported_count,
    lines: reports.view_of(stands.lines),
    disagreements: stands.disagreements,
    doubts: stands.doubts,
    reports: loaded.originals.map(original => TreatedReport {
      report: Flat(original.view()),
      treatment: stands.treatment_of(original.heading.id),
    }),
    settlements: history,
  }
}

fn views_of(edit tx: Tx, recorder: Recorder, shown: [Trip]) -> List<TripView> {
  loaded = trips.load(edit tx, recorder.caller, shown)
  histories = settlements.histories(edit tx, recorder, shown.map(trip => trip.id))
  List.filled_by(shown.size, at => view_of(loaded[at], histories[at]))
}

pub fn show_trip(recorder: Recorder, edit tx: Tx, id: TripId) -> TripView {
  trip = trips.find(edit tx, recorder, id)
  views_of(edit tx, recorder, [trip])[0]
}

data Filter is http.Query {
  state: State = :current,
  flagged: Bool? = none,
  doubtful: Bool? = none,
  boat_id: Int? = none,
  report_id: Int? = none,
}

fn list_trips(
  recorder: Recorder,
  edit tx: Tx,
  request: http.Request,
  filter: Filter,
  paging: owned.Wanted<50>,
) -> Page<TripView> {
  wanted = queries.page(request, paging, queries.names_of<Filter>)
  var rows = access.trips(recorder).where("state = {filter.state}")
  if filter.flagged is some(flagged) {
    rows = rows.where("(is_flagged and not is_settled) = {flagged}")
  }

  if filter.doubtful is some(doubtful) {
    // This has to agree with `standing.of`.
    rows = rows.where("""
      {doubtful} = (not is_settled and (is_flagged or has_settled_part or not exists (
        select 1 from {access.members(recorder)}
          join {access.reports(recorder)} on report.id = member.report_id
        where member.trip_id = trip.id and report.scope = 'boat_total')))
      """)
  }

  if filter.boat_id is some(boat_id) { rows = rows.where("boat_id = {boat_id}") }
  if filter.report_id is some(report_id) {
    rows = rows.where(
      "id in (select trip_id from {access.members(recorder)} where report_id = {report_id})"
    )
  }

  page = tx.page<Trip>(rows, "id desc", wanted)
  Page { items: views_of(edit tx, recorder, page.items), next: page.next }
}
