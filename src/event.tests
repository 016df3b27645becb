const terms = Terms { retention: 500, limit: 1000, reinstatements: 2, rate: 10, cap: 1200 }

test "payments bear one retention between them, and stop at the cap" {
  var layer = Layer(terms), event = Event {}
  splits = List.filled_by(6, _ => event.pay(edit layer, 400))
  expect splits.map(split => split.retained) == [400, 100, 0, 0, 0, 0]
  expect splits.map(split => split.paid) == [0, 300, 400, 400, 100, 0]
  expect splits.map(split => split.over_cap) == [0, 0, 0, 0, 300, 400]
  expect event == Event { payments: 6, retained: 500, paid: 1200, uncovered: 700, premium: 20 }
}

test "a payment can only be taken out of an event that could have had it" {
  var layer = Layer(terms), event = Event {}
  split = event.pay(edit layer, 2000)
  expect event.without(split) == Event {}
  expect Event {}.without(split) is none
  expect Event { payments: 1, retained: 500 }.without(split) is none
}

test "the layer can't pay on a loss that the event has no room for" {
  var layer = Layer(Terms { retention: 500, limit: max_cents, reinstatements: 2, rate: 0 })
  var event = Event {}
  _ = event.pay(edit layer, 100)
  expect event.can_pay(layer) == max_cents - 500
  expect event.pay(edit layer, max_cents - 100).paid == max_cents - 500
  expect event.can_pay(layer) == 0
}
