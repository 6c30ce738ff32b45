// Makes each move in both the service and the model, and checks the service's reply.
import server/scenarios { TestClient }
import ./model { Model, ModelSettlement, ModelTrip, fish_of }
import ./moves { Move, Telling }
import ./plain_count { PlainReport }
import ./samples { Name }
import ./village { Ruling, refusal }

// Skips a move that there are too few trips for.
pub fn make(edit model: Model, recorder: TestClient, move: Move) {
  if model.trips.size < min(move.picks().size, 2) { return }
  var named = move.take_named(edit model.trips)
  match move {
    :enter(boat, telling) => return enter(edit model, recorder, boat, telling)
    :merge(_, _) | :merge_several(_) => return model.merge(recorder, named)
    :separate(_) => return model.separate(recorder, named[0])
    :withdraw(_) => return model.withdraw(recorder, named[0])
    :dismiss(_, _) => model.dismiss(recorder, named[0], named[1])
    :undo(_, _) => model.undo(recorder, named[0], named[1])
    :reopen(_) => named[0].reopen(recorder)
    :settle(_, _) | :overrule(_, _) | :amend(_, _, _, _) =>
      named[0].settle(recorder, move.ruling() else panic("it's a settlement"))
  }

  // These go first, where the next move is likely to pick them again.
  model.trips = named + model.trips
}

pub fn enter(edit model: Model, recorder: TestClient, boat: Int, telling: Telling) {
  var told = telling.told(boat)

  // A recorder who's refused for repeating a fish adds up its lines, and tries again.
  fish = fish_of(told.figures)
  if has_repeats(told.figures) {
    expect refusal(recorder.post("/reports", told.body())) == "400 repeated_fish"
    told.figures = plain_count.figures(fish)
  }

  reply = recorder.post("/reports", told.body())
  Telling { fisher, ground, is_total, .. } = telling
  report = PlainReport { id: reply.int_at("id"), fisher, ground, day: told.day, is_total, fish }
  id = reply.int_at("trip_id")
  model.trips.push(ModelTrip {
    id,
    boat,
    reports: [report],
    parts: [],
    shown: recorder.get("/trips/{id}").body,
  })
}

fn has_repeats(figures: [(Int, Name)]) -> Bool {
  figures.any(((_, name)) => figures.count(((_, other)) => other == name) > 1)
}

fn Model.merge(edit self, recorder: TestClient, take parts: List<ModelTrip>) {
  reply = village.merge(recorder, parts.map(part => part.id))
  boat = parts[0].boat
  if parts.any(part => part.boat != boat) {
    expect refusal(reply) == "409 different_boats"
    @trips += parts
  } else {
    reports = parts.flat_map(part => part.reports)
    @trips.insert(0, ModelTrip { id: reply.int_at("id"), boat, reports, parts, shown: reply.body })
  }
}

fn ModelTrip.settle(edit self, recorder: TestClient, proposed: Ruling) {
  var ruled = Ruling { ..copy proposed, reason: "answer {@settlements.size}" }
  if ruled.figures is some(figures) and has_repeats(figures) {
    expect refusal(village.settle(recorder, @id, ruled)) == "400 repeated_fish"
    ruled.figures = plain_count.figures(fish_of(figures))
  }

  settlement = ModelSettlement {
    figures: ruled.figures else @settlement()?.figures else plain_count.figures(@count().fish),
    day: ruled.day else @day(),
    ground: ruled.ground else @ground(),
    reason: ruled.reason,
  }

  is_told = @reports.any(report => report.day == settlement.day)
    and @reports.any(report => report.ground == settlement.ground)
  shares_fit = plain_count.count_settled(@reports, fish_of(settlement.figures)).1
  reply = village.settle(recorder, @id, ruled)
  if not is_told {
    expect refusal(reply) == "400 not_told"
  } else if not shares_fit and not ruled.overrule {
    expect refusal(reply) == "409 shares_dont_fit"
  } else {
    expect reply.status() == 200
    @settlements.push(settlement)
    @is_settled = true
    @shown = reply.body
  }

  expect recorder.get("/trips/{@id}").body == @shown
}

fn ModelTrip.reopen(edit self, recorder: TestClient) {
  expect village.reopen(recorder, @id).status() == if @is_settled { 204 } else { 409 }
  @is_settled = false
  @shown = recorder.get("/trips/{@id}").body
}

fn Model.separate(edit self, recorder: TestClient, take trip: ModelTrip) {
  reply = village.separate(recorder, trip.id)
  if trip.parts.is_empty() or trip.is_settled {
    expect refusal(reply) == if trip.parts.is_empty() { "409 not_merged" } else { "409 settled" }
    return @trips.push(trip)
  }

  expect reply.status() == 200
  for earlier in trip.parts {
    expect recorder.get("/trips/{earlier.id}").body == earlier.shown
  }

  @trips += trip.parts
}

fn Model.withdraw(edit self, recorder: TestClient, take trip: ModelTrip) {
  report_id = trip.reports[0].id
  expect refusal(village.withdraw_report(recorder, trip.id, report_id + 1))
    == if trip.parts.is_empty() { "409 wrong_report" } else { "409 merged" }

  reply = village.withdraw_report(recorder, trip.id, report_id)
  if not trip.parts.is_empty() {
    expect refusal(reply) == "409 merged"
  } else if trip.is_settled {
    expect refusal(reply) == "409 settled"
  } else {
    expect reply.status() == 204
    return
  }

  @trips.push(trip)
}

fn Model.dismiss(edit self, recorder: TestClient, a: ModelTrip, b: ModelTrip) {
  expect village.dismiss(recorder, [a.id, b.id]).status() == 204
  @dismissed += [(a.id, b.id), (b.id, a.id)]
}

fn Model.undo(edit self, recorder: TestClient, a: ModelTrip, b: ModelTrip) {
  expect village.undo_dismissal(recorder, [a.id, b.id]).status() == 204
  @dismissed.retain(((x, y)) => {
    not ((a.includes(x) and b.includes(y)) or (a.includes(y) and b.includes(x)))
  })
}
