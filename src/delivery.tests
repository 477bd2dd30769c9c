import ./helpers { example_river }

test "water from before the window arrives in it, and late water stays in the river" {
  river = example_river()
  delivery = Delivery(river.course("birch"), [8, 40, 0, 0, 6], 2)
  expect delivery.arrivals_at("low-dam") is some([24, 20, 0])
  expect delivery.arrivals_at("high-dam") is none
  expect delivery.balance
    == Balance { in_river_at_start: 44, entered: 6, left: 44, in_river_at_end: 6 }
}
