// 1,000 in excess of 100.
fn layer_with(reinstatements: Reinstatements) -> Layer {
  Layer(Terms { retention: 100, limit: 1000, reinstatements, rate: 10 })
}

fn Split.parts(self) -> [Int; 4] { [@retained, @within_limit, @past_limit(), @uncovered] }

fn Layer.cover(self) -> [Int; 3] { [@limit_left(), @reinstatements_left(), @capacity()] }

test "a loss within the retention leaves the layer alone" {
  var layer = layer_with(2)
  expect layer.pay(100).parts() == [100, 0, 0, 0]
  expect layer.cover() == [1000, 2, 3000]
}

test "a loss that straddles exhaustion is split across the old and the reinstated limit" {
  var layer = layer_with(2)
  expect layer.pay(800).parts() == [100, 700, 0, 0]
  expect layer.pay(600).parts() == [100, 300, 200, 0]
  expect layer.cover() == [800, 1, 1800]
}

test "a loss that exactly exhausts the limit leaves the reinstatement to the next one" {
  var layer = layer_with(2)
  expect layer.pay(1100).parts() == [100, 1000, 0, 0]
  expect layer.cover() == [0, 2, 2000]
  expect layer.pay(101).parts() == [100, 0, 1, 0]
  expect layer.cover() == [999, 1, 1999]
}

test "one loss can use every reinstatement, and the excess is uncovered" {
  var layer = layer_with(2)
  expect layer.pay(3500).parts() == [100, 1000, 2000, 400]
  expect layer.cover() == [0, 0, 0]
  expect layer.pay(150).parts() == [100, 0, 0, 50]
}

test "a layer with no reinstatements pays one limit" {
  var layer = layer_with(0)
  expect layer.pay(1101).parts() == [100, 1000, 0, 1]
}

fn Split.charge(self) -> [Int; 2] { [@reinstated, @premium] }

test "premium is charged only on what's paid beyond the original limit" {
  var layer = layer_with(2)
  expect layer.pay(800).charge() == [0, 0]
  expect layer.pay(600).charge() == [200, 20]
  expect layer.pay(400).charge() == [300, 30]   // This falls within the first reinstated limit.
  expect layer.pay(800).charge() == [700, 70]   // This straddles the first and the second.
  expect layer.pay(9000).charge() == [800, 80]  // What's uncovered costs nothing.
  expect layer.premium() == 200
}

test "rounding doesn't add up over many small losses" {
  var layer = layer_with(1)
  _ = layer.pay(1100)
  expect List.filled_by(10, _ => layer.pay(101).premium) == [0, 0, 0, 0, 1, 0, 0, 0, 0, 0]
  expect layer.premium() == 1
}

test "the largest layer is paid out exactly" {
  limit = units.max_cents
  var layer = Layer(Terms { retention: 0, limit, reinstatements: 1_000, rate: 99.9999 })
  expect layer.pay(limit).premium == 0
  for _ in 0..1_000 { expect layer.pay(limit).premium == 999_999_000_000_000 }

  expect layer.pay(limit).uncovered == limit
  expect layer.premium() == 999_999_000_000_000_000
}

fn layer_capped_at(cap: PositiveCents) -> Layer { Layer(Terms { ..layer_with(2).terms, cap }) }

test "what's beyond the cap uses no capacity and costs no premium" {
  var layer = layer_capped_at(1200)
  split = layer.pay(5000)
  expect split.parts() == [100, 1000, 200, 3700] and split.over_cap == 3700
  expect split.charge() == [200, 20] and layer.cover() == [800, 1, 1800]
}

test "a loss that just reaches the cap is paid in full" {
  var layer = layer_capped_at(300)
  expect layer.pay(400).parts() == [100, 300, 0, 0]
  expect layer.pay(401).parts() == [100, 300, 0, 1]
}

test "what's beyond the cap is counted the same when capacity runs out below it" {
  var layer = layer_capped_at(4000)
  split = layer.pay(5000)
  expect split.paid == 3000 and split.uncovered == 1900 and split.over_cap == 900
}
