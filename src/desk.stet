// The saved layers, and what each request does to them. Nothing here waits.
part desk/rules, desk/spellings, desk/repair, desk/history, desk/reversal_claims

import server/saved_state
import server/store
import ./event { Event }
import ./layer { Layer, Split, Terms }
import ./refusal { Refusal }
import ./spelling
import ./units { Cents, EventName, LayerName, max_cents, PositiveCents, Reference }

const events_per_reply = 10

// A layer, and the latest of its losses that hasn't been reversed.
pub data Account { layer: Layer, latest: Reference? = none }

// One loss that was posted to a layer. It's kept after a reversal, so that a late repeat of the
// posting can't bring the loss back.
data Entry {
  layer: LayerName,
  loss: PositiveCents,
  split: Split,
  previous: Reference?,  // The account's `latest` before this loss. It may be reversed by now.
  is_reversed: Bool = false,
  event: EventName? = none,  // Without one, the loss is an event by itself.
}

pub type Desk {
  accounts: store.Table<LayerName, Account> = store.Table(),
  entries: store.Table<(LayerName, Reference), Entry> = store.Table(),

  // An event only has a row while it has a payment that hasn't been reversed.
  events: store.Table<(LayerName, EventName), Event> = store.Table(),
}

pub Desk is store.Tables

pub const database = saved_state.Database<Desk>.new()

pub data NamedEvent { name: EventName, totals: Event }

// What a request came to, with the account and any named event as they stand afterward. A repeat is
// a request that had already been carried out, and changes nothing.
pub data Receipt {
  account: Account,
  split: Split? = none,
  event: NamedEvent? = none,
  is_repeat: Bool = false,
}

pub data EventReport { totals: Event, retention_left: Cents, can_pay: Cents }

fn Desk.account(self, name: LayerName) -> Account {
  @accounts.get(name) else fail Refusal.no_such_layer
}

// What a payment on `event` adds to. An unnamed event has no other payments.
fn Desk.totals(self, name: LayerName, event: EventName?) -> Event {
  claim result
    == if event is some(named) and @events.row((name, named)) is some(row) { row } else { Event {} }

  event_name = event else return Event {}
  @events.get((name, event_name)) else Event {}
}

fn Desk.set_totals(edit self, name: LayerName, event_name: EventName, totals: Event) {
  if totals.payments == 0 {
    @events.remove((name, event_name))
  } else {
    @events.put((name, event_name), totals)
  }
}

fn Desk.named_event(self, name: LayerName, event: EventName?) -> NamedEvent? {
  claim result?.name == event
  claim if result is some(named) { named.totals == @totals(name, event) }

  NamedEvent { name: try event, totals: @totals(name, event) }
}

// The entry `from` if it hasn't been reversed, or else the newest one before it that hasn't. Later
// entries link to the one that's found, so no reversed entry is passed twice.
fn Desk.newest_standing(self, name: LayerName, from: Reference?) -> Reference? {
  claim if result is some(found) { @stands(name, found) }
  claim if from is not some(first) or @stands(name, first) { result == from }
  claim every history: History {
    if @links(name, from, history.references) {
      result == @up_to_last_standing(name, history.references).last()
    }
  }

  var candidate = from
  spec var passed = 0
  while candidate is some(reference) {
    invariant passed >= 0
    invariant if from is not some(first) or @stands(name, first) { candidate == from }
    invariant every history: History {
      spec all = history.references
      if @links(name, from, all) {
        passed <= all.size
          and @links(name, candidate, all[..all.size - passed])
          and @up_to_last_standing(name, all[..all.size - passed])
            == @up_to_last_standing(name, all)
      }
    }

    entry = @entries.get((name, reference)) else panic("an entry is never removed")
    if not entry.is_reversed { break }
    candidate = entry.previous
    spec passed += 1
  }

  candidate
}

pub fn Desk.layer_count(self) -> Size { @accounts.size() }

// Adds up `bytes_for` over the layers' latest references.
pub fn Desk.sum_over_latest(self, bytes_for: fn(Reference) -> Size) -> Size {
  var bytes: Size = 0
  for row in @accounts.all() {
    if row.value().latest is some(latest) {
      bytes = Size.of(bytes + bytes_for(latest)) else panic("the layers fit in memory")
    }
  }

  bytes
}

// Whether this desk is `before`, apart from one layer's account, one of that layer's entries and
// that entry's event.
spec fn Desk.differs_only_at(self, before: Desk, name: LayerName, reference: Reference) -> Bool {
  event = @entries.row((name, reference))?.event
  (every other: LayerName {
    if other != name { @accounts.row(other) == before.accounts.row(other) }
  })
    and (every key: (LayerName, Reference) {
      if key != (name, reference) { @entries.row(key) == before.entries.row(key) }
    })
    and every key: (LayerName, EventName) {
      if key.0 != name or event != key.1 { @events.row(key) == before.events.row(key) }
    }
}

pub fn Desk.show(self, name: LayerName) -> Receipt {
  claim if @accounts.row(name) is some(account) {
    succeeds and result == Receipt { account }
  } else {
    fails Refusal.no_such_layer
  }

  Receipt { account: @account(name) }
}

pub fn Desk.show_event(self, name: LayerName, event_name: EventName) -> EventReport {
  claim match (@accounts.row(name), @events.row((name, event_name))) {
    (none, _) => fails Refusal.no_such_layer
    (some(_), none) => fails Refusal.no_such_event
    (some(account), some(totals)) => succeeds
      and result.totals == totals
      and result.retention_left == max(account.layer.terms.retention - totals.loss(), 0)
      and result.can_pay == totals.can_pay(account.layer)
  }

  layer = @account(name).layer
  totals = @events.get((name, event_name)) else fail Refusal.no_such_event
  EventReport {
    totals,
    retention_left: layer.terms.retention_left(totals.loss()),
    can_pay: totals.can_pay(layer),
  }
}

// The first few of a layer's events, in byte order, starting after `after` if that's given.
pub fn Desk.list_events(self, name: LayerName, after: EventName?) -> List<EventName> {
  claim if @accounts.row(name) is none { fails Refusal.no_such_layer } else { succeeds }
  claim if succeeds { result.size <= 10 }
  claim if succeeds {
    every listed in result { @events.row((name, listed)) is not none }
  }

  claim if succeeds and after is some(last_seen) {
    every listed in result { listed > last_seen }
  }

  claim if succeeds {
    every i in 1..result.size { result[i - 1] < result[i] }
  }

  claim if succeeds {
    every other: EventName {
      if @events.row((name, other)) is not none
          and (after is not some(last_seen) or other > last_seen) {
        result.has(other) or (result.size == 10 and other > result[9])
      }
    }
  }

  if not @accounts.has(name) { fail Refusal.no_such_layer }

  var rows = @events.all().under(name)
  if after is some(last_seen) { rows = rows.after((name, last_seen)) }
  rows.limit(events_per_reply).keys().map(((_, event_name)) => event_name)
}

pub fn Desk.load(edit self, name: LayerName, terms: Terms) -> Receipt {
  spec was = (old @accounts).row(name)

  // A new layer is always accepted, with all of its cover. One that's there already is left alone.
  claim if was is some(account) {
    identical(self, old self)
      and if account.layer.terms == terms {
        succeeds and result == Receipt { account, is_repeat: true }
      } else {
        fails Refusal.layer_exists
      }
  } else {
    succeeds and result == Receipt { account: Account { layer: Layer(terms) } }
  }

  claim if succeeds { @accounts.row(name) == result.account }

  claim identical(@entries, old @entries) and identical(@events, old @events)
  claim every other: LayerName {
    if other != name { @accounts.row(other) == (old @accounts).row(other) }
  }

  claim if (old self).is_valid() { @is_valid() }

  spec before = self
  if @accounts.get(name) is some(existing) {
    if existing.layer.terms != terms { fail Refusal.layer_exists }
    return Receipt { account: existing, is_repeat: true }
  }

  account = Account { layer: Layer(terms) }
  @accounts.insert(name, account)
  proof loading_keeps_valid(before, self, name, account)
  Receipt { account }
}

// A handler who got no reply can safely post again, since a reference is only paid once.
pub fn Desk.post(
  edit self,
  name: LayerName,
  reference: Reference,
  loss: PositiveCents,
  event: EventName? = none,
) -> Receipt {
  spec is_new = (old @entries).row((name, reference)) is none
  spec event_loss = (old self).totals(name, event).loss()
  spec fits = event_loss + loss <= max_cents
  spec is_similar = (old self).has_similar_event(name, event)

  // A new loss on a loaded layer is accepted unless its event would be too large or a second
  // spelling, and uses up just what its receipt says.
  claim if is_new and is_similar and (old @accounts).row(name) is not none {
    fails Refusal.similar_event
  }

  claim if is_new and not fits and (old @accounts).row(name) is not none {
    fails Refusal.event_too_large
  }

  claim if is_new and fits and not is_similar and (old @accounts).row(name) is some(was) {
    succeeds
      and not result.is_repeat
      and result.split is some(split)
      and split.retained + split.paid + split.uncovered == loss
      and result.account.layer.capacity() == was.layer.capacity() - split.paid
      and result.account.layer.premium() == was.layer.premium() + split.premium
  }

  // Its receipt has the layer's split, and it's recorded with that split as the latest entry.
  claim if is_new and fits and not is_similar and (old @accounts).row(name) is some(was) {
    spec split = was.layer.split_of(loss, event_loss)
    succeeds
      and result.split == split
      and result.account.latest == reference
      and @entries.row((name, reference))
        == Entry { layer: name, loss, split, previous: was.latest, event }
  }

  // So the insurer bears just what's left of the event's retention, goes uncovered below the cap
  // only once the layer is used up, and isn't charged for what the original limit pays.
  claim if succeeds and is_new and result.split is some(split) {
    spec layer = result.account.layer
    split.retained == min(loss, max(layer.terms.retention - event_loss, 0))
      and (split.uncovered == split.over_cap or layer.capacity() == 0)
      and split.premium <= split.reinstated
      and split.reinstated == min(split.paid, max(layer.recovered - layer.terms.limit, 0))
  }

  claim if succeeds { @accounts.row(name) == result.account }
  claim if succeeds { result.event == @named_event(name, event) }

  // A named event's totals go up by just that split.
  claim if succeeds and is_new and event is not none and result.split is some(split) {
    @totals(name, event).before(split) == (old self).totals(name, event)
  }

  // No reference is paid twice.
  claim if succeeds { @entries.row((name, reference)) is not none }
  claim if not is_new { identical(self, old self) }

  // A repeat gets the first split again, unless it's been reversed or is for another amount or
  // event.
  claim if (old @entries).row((name, reference)) is some(first)
      and (old @accounts).row(name) is some(account) {
    if first.is_reversed {
      fails Refusal.reversed
    } else if first.loss != loss or first.event != event {
      fails Refusal.reference_used
    } else {
      succeeds and result.is_repeat and result.account == account and result.split == first.split
    }
  }

  claim if (old @accounts).row(name) is none { fails Refusal.no_such_layer }
  claim if fails { identical(self, old self) }
  claim @differs_only_at(old self, name, reference)
  claim if (old self).is_valid() { @is_valid() }

  spec before = self
  var account = @account(name)
  if @entries.get((name, reference)) is some(earlier) {
    if earlier.is_reversed { fail Refusal.reversed }
    if earlier.loss != loss or earlier.event != event { fail Refusal.reference_used }
    return Receipt {
      account,
      split: earlier.split,
      event: @named_event(name, event),
      is_repeat: true,
    }
  }

  if @has_similar_event(name, event) { fail Refusal.similar_event }
  var totals = @totals(name, event)
  if loss > totals.room() { fail Refusal.event_too_large }

  split = totals.pay(edit account.layer, loss)
  if event is some(event_name) { @set_totals(name, event_name, totals) }
  entry = Entry { layer: name, loss, split, previous: account.latest, event }
  @entries.insert((name, reference), entry)
  account.latest = reference
  @accounts.put(name, account)
  proof posting_keeps_valid(before, self, name, reference)
  Receipt { account, split, event: @named_event(name, event) }
}

// Whether later splits depend on this entry. They do if it paid something, or if it bore some of
// its event's retention and another payment on that event has gone past the retention.
spec fn Desk.depends_on(self, name: LayerName, entry: Entry) -> Bool {
  event = @totals(name, entry.event)
  entry.split.paid > 0
    or (entry.split.retained > 0 and event.paid + event.uncovered > entry.split.uncovered)
}

// Reverses the layer's latest entry, or an older one that no later split depends on.
pub fn Desk.reverse_entry(edit self, name: LayerName, reference: Reference) -> Receipt {
  // A reversal takes back what its entry paid. A repeat gives the same split, and changes nothing.
  claim match ((old @accounts).row(name), (old @entries).row((name, reference))) {
    (none, _) => fails Refusal.no_such_layer
    (some(_), none) => fails Refusal.no_such_entry
    (some(was), some(entry)) => if entry.is_reversed {
      succeeds
        and result.is_repeat
        and result.account == was
        and result.split == entry.split
        and identical(self, old self)
    } else if fails {
      fails Refusal.not_latest and was.latest != reference
    } else {
      not result.is_repeat
        and result.split == entry.split
        and result.account.layer.terms == was.layer.terms
        and result.account.layer.capacity() == was.layer.capacity() + entry.split.paid
        and @entries.row((name, reference)) == Entry { ..entry, is_reversed: true }
    }
  }

  // The latest entry can always be reversed.
  claim if (old self).is_valid() and (old @accounts).row(name)?.latest == reference {
    succeeds and not result.is_repeat
  }

  // An older one can be reversed just when no later split depends on it.
  claim if (old self).is_valid()
      and (old @accounts).row(name)?.latest != reference
      and (old @entries).row((name, reference)) is some(entry)
      and not entry.is_reversed {
    fails == (old self).depends_on(name, entry)
  }

  // That leaves the capacity, the premium and the latest entry as they were.
  claim if succeeds and (old @accounts).row(name) is some(was) and was.latest != reference {
    result.account == was
  }

  // Once the latest entry is reversed, the newest one that still stands takes its place.
  claim if (old @accounts).row(name)?.latest == reference
      and (old @entries).row((name, reference)) is some(entry)
      and not entry.is_reversed {
    succeeds
      and (if entry.previous is not some(previous) or (old self).stands(name, previous) {
        result.account.latest == entry.previous
      })
      and every earlier: History {
        if (old self).links(name, entry.previous, earlier.references) {
          result.account.latest == (old self).up_to_last_standing(name, earlier.references).last()
        }
      }
  }

  // A reversed entry is never the latest.
  claim if (old self).is_valid() and @accounts.row(name)?.latest is some(latest) {
    @stands(name, latest)
  }

  // It takes just that split out of a named event's totals.
  claim if succeeds
      and not result.is_repeat
      and @entries.row((name, reference)) is some(entry)
      and entry.event is not none {
    (old self).totals(name, entry.event).before(entry.split) == @totals(name, entry.event)
  }

  // It takes back the entry's premium too.
  claim if (old self).is_valid() and succeeds and not result.is_repeat {
    (old @accounts).row(name) is some(was)
      and result.split is some(split)
      and result.account.layer.premium() == was.layer.premium() - split.premium
  }

  claim if succeeds { @accounts.row(name) == result.account }
  claim if succeeds {
    result.event == @named_event(name, @entries.row((name, reference))?.event)
  }

  claim if fails { identical(self, old self) }
  claim @differs_only_at(old self, name, reference)
  claim if (old self).is_valid() { @is_valid() }

  spec before = self
  var account = @account(name)
  entry = @entries.get((name, reference)) else fail Refusal.no_such_entry
  if entry.is_reversed {
    event = @named_event(name, entry.event)
    return Receipt { account, split: entry.split, event, is_repeat: true }
  }

  proof standing_entry_is_counted(before, name, reference)
  is_latest = account.latest == reference
  if not is_latest and entry.split.paid > 0 { fail Refusal.not_latest }
  if entry.layer != name or entry.split.paid > account.layer.recovered {
    panic("the layer didn't pay its own entry")
  }

  if is_latest { account.latest = @newest_standing(name, entry.previous) }
  if entry.event is some(event_name) {
    totals = @totals(name, event_name).before(entry.split)
      else panic("an event's totals count each of its payments")

    // Later payments may have gone past the retention only because this one bore some of it.
    if not is_latest and not totals.keeps_to(account.layer.terms) { fail Refusal.not_latest }
    @set_totals(name, event_name, totals)
  }

  account.layer.take_back(entry.split)
  @entries.put((name, reference), Entry { ..entry, is_reversed: true })
  @accounts.put(name, account)
  proof {
    if is_latest {
      reversing_latest_keeps_valid(before, self, name, reference)
    } else {
      reversing_older_keeps_valid(before, self, name, reference)
    }
  }

  Receipt { account, split: entry.split, event: @named_event(name, entry.event) }
}
