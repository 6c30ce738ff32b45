import ./ids { GroundId }
import ./samples { boat_total, share }

fn doubts_of(reports: [Report]) -> List<Doubt> { of(reports, none, has_settled_part: false).doubts }

test "a trip is doubtful if its reports disagree, it has no boat total, or a part is settled" {
  (boat, own) = (boat_total(1, [(10, :tuna)]), share(2, [(3, :tuna)]))
  elsewhere = Report { ..share(3, []), ground_id: GroundId(2) }
  expect doubts_of([boat, own]).is_empty() and doubts_of([boat_total(1, [])]).is_empty()
  expect doubts_of([boat, elsewhere]) == [:disagreement]
  expect doubts_of([own]) == [:shares_only]
  expect doubts_of([own, elsewhere]) == [:disagreement, :shares_only]
  expect of([own, elsewhere], none, has_settled_part: true).doubts
    == [:disagreement, :shares_only, :settled_part]
}
