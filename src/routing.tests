import ./units { Flow }

test "a pulse arrives after the delay, spread by the weights" {
  expect Reach { delay: 2, weights: [1, 2, 1] }.carry([100, 0]) == [0, 0, 25, 50, 25, 0]
}

test "a flow that the weights don't divide still arrives whole" {
  expect Reach { weights: [1, 1, 1] }.carry([100]) == [33, 33, 34]
  expect Reach { weights: [0, 1, 1, 0] }.carry([1]) == [0, 0, 1, 0]
}

test "each reach carries what the one above it delivered" {
  reaches = [Reach { delay: 1, weights: [1, 1] }, Reach { delay: 2, weights: [3, 1] }]
  stages = follow(reaches, [80])
  expect stages[0] == [0, 40, 40]
  expect stages[1] == [0, 0, 0, 30, 40, 10]
}

test "rounding puts no ripple in a steady flow" (reach: Reach, flow: Flow) {
  settled = reach.travel_hours()
  arrivals = reach.carry(List.filled(settled + 3, Int(flow)))
  expect arrivals[settled..settled + 3].all(arrival => arrival == flow)
}
