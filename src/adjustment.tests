// Applies a change of the hours `start..end` to flows that begin at hour 0.
fn applied(flows: [Flow], start: Hour, end: Hour, change: Change) -> List<Flow> {
  adjustment = Adjustment { label: "x", author: "ann", hours: Span { start, end }, change }
  List.filled_by(flows.size, hour => adjustment.flow(hour, flows[adjustment.source_of(hour)]))
}

test "a scale multiplies its hours, to the nearest liter per second" {
  expect applied([10, 10, 3, 1, 10], 1, 4, :scale(1_250)) == [10, 13, 4, 1, 10]
  expect applied([max_flow - 1], 0, 1, :scale(2_000)) == [max_flow]
}

test "a shift moves the peak, and the gap holds the nearest of its hours" {
  expect applied([1, 50, 90, 40, 2, 3, 4], 1, 4, :shift(2)) == [1, 50, 50, 50, 90, 40, 4]
  expect applied([1, 2, 50, 90, 40, 3], 2, 5, :shift(-1)) == [1, 50, 90, 40, 40, 3]
  expect applied([90, 1, 2, 3, 4], 0, 1, :shift(3)) == [90, 90, 90, 90, 4]
}

test "a redraw replaces its hours" {
  expect applied([1, 2, 3, 4], 1, 3, :redraw([70, 0])) == [1, 70, 0, 4]
}

test "a shift keeps the flows in order, and loses none of the chosen ones" {
  flows: List<Flow> = [0, 1, 2, 3, 4, 5, 6, 7, 8, 9, 10, 11]
  end = each(5..9)
  shifted = applied(flows, 4, end, :shift(each(-4, -2, -1, 1, 3, 4)))
  expect shifted.is_sorted() and flows[4..end].all(flow => shifted.has(flow))
}
