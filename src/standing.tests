import ./ids { GroundId }
import ./samples { boat_total, share }

test "a trip is doubtful if its reports disagree, or it has no boat total" {
  (boat, own) = (boat_total(1, [(10, :tuna)]), share(2, [(3, :tuna)]))
  elsewhere = Report { ..share(3, []), ground_id: GroundId(2) }
  expect of([boat, own], none).doubts.is_empty() and of([boat_total(1, [])], none).doubts.is_empty()
  expect of([boat, elsewhere], none).doubts == [:disagreement]
  expect of([own], none).doubts == [:shares_only]
  expect of([own, elsewhere], none).doubts == [:disagreement, :shares_only]
}
