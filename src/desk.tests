// These tests break each of `Desk.rules` on purpose, which requests never do.
import server/rules

const terms = Terms { retention: 100, limit: 1000, reinstatements: 2, rate: 10 }
const storm: (LayerName, Reference) = ("cat", "storm")

// Returns the rule that this edit breaks, starting from a layer that has paid one loss.
fn rule_broken_by(make_edit: fn(edit Desk) fails Refusal) -> Text? {
  var before = Desk {}
  _ = before.load("cat", terms)
  _ = before.post("cat", "storm", 1300)

  var after = copy before, tx = saved_state.fake_tx("", Moment.epoch())
  make_edit(edit after)
  saved_state.run_rules(before, after, edit tx)
  (tx.broken_rule?.text()).map(line => copy Str(line))
}

test "a layer can't be given other terms" {
  expect rule_broken_by(desk => desk.accounts.put("cat", Account {
    layer: Layer(Terms { ..terms, limit: 2000 }),
  })) == "a layer is never removed or given other terms"
}

test "an entry can't be edited or removed" {
  rule = "an entry only changes by being reversed"
  expect rule_broken_by(desk => desk.entries.remove(storm)) == rule
  expect rule_broken_by(desk => _ = desk.entries.update(storm, entry => { entry.loss = 1 })) == rule
}

test "a layer can't pay without an entry" {
  expect rule_broken_by(desk => _ = desk.post("cat", "flood", 500)) is none
  expect rule_broken_by(desk => _ = desk.accounts.update("cat", it => _ = it.layer.pay(500)))
    == "a layer has paid the sum of its entries"
}

test "an entry can't be charged a premium that the layer doesn't count" {
  expect rule_broken_by(desk => {
    _ = desk.post("cat", "flood", 500)
    _ = desk.entries.update(("cat", "flood"), entry => { entry.split.premium += 1 })
  }) == "a layer's premium is the sum of its entries'"
}

test "a loss without an event can't be spared its retention" {
  expect rule_broken_by(desk => {
    _ = desk.post("cat", "flood", 500)
    _ = desk.entries.update(("cat", "flood"), entry => { entry.split.retained = 0 })
  }) == "an unnamed event keeps to the retention and the cap"
}

test "an event can't bear the retention twice, or recover more than the cap" {
  (retained, paid) = each((200, 300), (100, 301))
  expect rule_broken_by(desk => {
    _ = desk.load("wind", Terms { ..terms, cap: 300 })
    desk.events.put(("wind", "ana"), Event { payments: 2, retained, paid })
  }) == "a named event keeps to the retention and the cap"
}

// In byte order, `0` is before the capitals, and `_` is between them and the small letters.
type Letter = Int where 0 <= it < 6

fn event_name(first: Bool, rest: [Letter]) -> EventName {
  var name: Text = if first { "A" } else { "a" }
  for letter in rest.first_items(3) { name.add("0AB_ab"[letter..letter + 1]) }
  EventName.of(name) else panic("it's a name")
}

test "a similar event is found among any others, even ones that are similar to each other" (
  saved: List<(Bool, List<Letter>)>,
) {
  var desk = Desk {}
  names = saved.map(((first, rest)) => event_name(first, rest))
  for name in names {
    desk.events.put(("cat", name), Event { payments: 1, paid: 1 })
  }

  for name in names {
    for asked in [name.lower_ascii(), name.upper_ascii(), "{name}a", name.replace("b", "B")] {
      is_similar = not names.any(it => it == asked)
        and names.any(it => it.lower_ascii() == asked.lower_ascii())
      expect desk.has_similar_event("cat", EventName.of(asked)) == is_similar
      for other_layer in ["ca", "cat2"] {
        expect not desk.has_similar_event(other_layer, EventName.of(asked))
      }
    }
  }
}

// Reverses every layer's latest entry as the program of 8a010c5 did, which knew nothing of older
// entries that were reversed. None of them may name an event.
pub fn reverse_as_earlier_version(folder: Path) {
  with saved_state.Store = database.open_in(folder) {
    database.change(rules.no_caller(), (desk, tx) => {
      tx.skip_proof()
      for name in desk.accounts.all().keys() {
        var account = desk.account(name)
        reference = account.latest else continue
        entry = desk.entries.get((name, reference)) else panic("an entry is never removed")
        account.layer.take_back(entry.split)
        account.latest = entry.previous
        desk.entries.put((name, reference), Entry { ..entry, is_reversed: true })
        desk.accounts.put(name, account)
      }
    })
  }
}
