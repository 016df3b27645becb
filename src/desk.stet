// The saved tables, and the lookups that the desk's parts share. Nothing in this module waits.

// Each request opens with its claims, which say what it promises.
part desk/load, desk/post, desk/reverse, desk/show

// What every saved change keeps to, the search for a similar event, and the repair at startup.
part desk/rules, desk/spellings, desk/repair

// These are only for proofs.
part desk/history, desk/reversal_claims

import server/saved_state
import server/store
import ./event { Event }
import ./layer { Layer, Split, Terms }
import ./refusal { Refusal }
import ./spelling
import ./units { Cents, EventName, LayerName, max_cents, PositiveCents, Reference }

// A layer, and the latest of its losses that hasn't been reversed.
pub data Account { layer: Layer, latest: Reference? = none }

// One loss that was posted to a layer. It's kept after a reversal, so that a late repeat of the
// posting can't bring the loss back.
data Entry {
  layer: LayerName,
  loss: PositiveCents,
  split: Split,
  previous: Reference?,  // The account's `latest` before this loss. It may be reversed by now.
  is_reversed: Bool = false,
  event: EventName? = none,  // Without one, the loss is an event by itself.
}

pub type Desk {
  accounts: store.Table<LayerName, Account> = store.Table(),
  entries: store.Table<(LayerName, Reference), Entry> = store.Table(),

  // An event only has a row while it has a payment that hasn't been reversed.
  events: store.Table<(LayerName, EventName), Event> = store.Table(),
}

pub Desk is store.Tables

pub const database = saved_state.Database<Desk>.new()

pub data NamedEvent { name: EventName, totals: Event }

// What a request came to, with the account and any named event as they stand afterward. A repeat is
// a request that had already been carried out, and changes nothing.
pub data Receipt {
  account: Account,
  split: Split? = none,
  event: NamedEvent? = none,
  is_repeat: Bool = false,
}

fn Desk.account(self, name: LayerName) -> Account {
  @accounts.get(name) else fail Refusal.no_such_layer
}

// What a payment on `event` adds to. An unnamed event has no other payments.
fn Desk.totals(self, name: LayerName, event: EventName?) -> Event {
  claim result
    == if event is some(named) and @events.row((name, named)) is some(row) { row } else { Event {} }

  event_name = event else return Event {}
  @events.get((name, event_name)) else Event {}
}

fn Desk.set_totals(edit self, name: LayerName, event_name: EventName, totals: Event) {
  if totals.payments == 0 {
    @events.remove((name, event_name))
  } else {
    @events.put((name, event_name), totals)
  }
}

fn Desk.named_event(self, name: LayerName, event: EventName?) -> NamedEvent? {
  claim result?.name == event
  claim if result is some(named) { named.totals == @totals(name, event) }

  NamedEvent { name: try event, totals: @totals(name, event) }
}

pub fn Desk.layer_count(self) -> Size { @accounts.size() }

// Adds up `bytes_for` over the layers' latest references.
pub fn Desk.sum_over_latest(self, bytes_for: fn(Reference) -> Size) -> Size {
  var bytes: Size = 0
  for row in @accounts.all() {
    if row.value().latest is some(latest) {
      bytes = Size.of(bytes + bytes_for(latest)) else panic("the layers fit in memory")
    }
  }

  bytes
}

// Whether this desk is `before`, apart from one layer's account, one of that layer's entries and
// that entry's event.
spec fn Desk.differs_only_at(self, before: Desk, name: LayerName, reference: Reference) -> Bool {
  event = @entries.row((name, reference))?.event
  (every other: LayerName {
    if other != name { @accounts.row(other) == before.accounts.row(other) }
  })
    and (every key: (LayerName, Reference) {
      if key != (name, reference) { @entries.row(key) == before.entries.row(key) }
    })
    and every key: (LayerName, EventName) {
      if key.0 != name or event != key.1 { @events.row(key) == before.events.row(key) }
    }
}
