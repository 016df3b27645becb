// These tests break each of `Desk.rules` on purpose, which requests never do.

const terms = Terms { retention: 100, limit: 1000, reinstatements: 2, rate: 10 }
const storm: (LayerName, Reference) = ("cat", "storm")

// Returns the rule that this edit breaks, starting from a layer that has paid one loss.
fn rule_broken_by(make_edit: fn(edit Desk) fails Refusal) -> Text? {
  var before = Desk {}
  _ = before.load("cat", terms)
  _ = before.post("cat", "storm", 1300)

  var after = copy before, tx = saved_state.fake_tx("", Moment.epoch())
  make_edit(edit after)
  saved_state.run_rules(before, after, edit tx)
  (tx.broken_rule?.text()).map(line => copy Str(line))
}

test "a layer can't be given other terms" {
  expect rule_broken_by(desk => desk.accounts.put("cat", Account {
    layer: Layer(Terms { ..terms, limit: 2000 }),
  })) == "a layer is never removed or given other terms"
}

test "an entry can't be edited or removed" {
  rule = "an entry only changes by being reversed"
  expect rule_broken_by(desk => desk.entries.remove(storm)) == rule
  expect rule_broken_by(desk => _ = desk.entries.update(storm, entry => { entry.loss = 1 })) == rule
}

test "a layer can't pay without an entry" {
  expect rule_broken_by(desk => _ = desk.post("cat", "flood", 500)) is none
  expect rule_broken_by(desk => _ = desk.accounts.update("cat", it => _ = it.layer.pay(500)))
    == "a layer has paid the sum of its entries"
}

test "an entry can't be charged a premium that the layer doesn't count" {
  expect rule_broken_by(desk => {
    _ = desk.post("cat", "flood", 500)
    _ = desk.entries.update(("cat", "flood"), entry => { entry.split.premium += 1 })
  }) == "a layer's premium is the sum of its entries'"
}

test "a loss without an event can't be spared its retention" {
  expect rule_broken_by(desk => {
    _ = desk.post("cat", "flood", 500)
    _ = desk.entries.update(("cat", "flood"), entry => { entry.split.retained = 0 })
  }) == "an unnamed event keeps to the retention and the cap"
}

test "an event can't bear the retention twice, or recover more than the cap" {
  (retained, paid) = each((200, 300), (100, 301))
  expect rule_broken_by(desk => {
    _ = desk.load("wind", Terms { ..terms, cap: 300 })
    desk.events.put(("wind", "ana"), Event { payments: 2, retained, paid })
  }) == "a named event keeps to the retention and the cap"
}
