// Why a desk's accounts, entries and events always agree. This is all for proofs, and none of it
// runs.
//
// An entry "stands" until it's reversed. A layer's history is the references that can be followed
// from `latest` through each entry's `previous`, oldest first. It has all the standing entries, and
// those that paid nothing and were reversed from under one of them.
part of desk

// This is a spec type so that a history can be of any length.
spec data History { references: [Reference] }

// A new desk is valid, and `Desk.rules` proves that every change keeps it so.
spec fn Desk.is_valid(self) -> Bool {
  every name: LayerName { @is_valid_at(name) }
}

pub proof fn new_desk_is_valid() { claim Desk {}.is_valid() }

spec fn Desk.is_valid_at(self, name: LayerName) -> Bool {
  if @accounts.row(name) is some(account) {
    any history: History { @has_history(name, account, history.references) }
  } else {
    (every reference: Reference { @entries.row((name, reference)) is none })
      and every event_name: EventName { @events.row((name, event_name)) is none }
  }
}

spec fn Desk.has_history(self, name: LayerName, account: Account, history: [Reference]) -> Bool {
  @leads_to(name, account, history)
    and (account.latest is not some(latest) or @stands(name, latest))
    and (every reference: Reference {
      if @stands(name, reference) { history.has(reference) }
    })
    and (every reference in history { @stands(name, reference) or @paid_nothing(name, reference) })
    and every event_name: EventName { @has_event(name, account.layer.terms, event_name, history) }
}

// Whether an event's row has the totals of its standing payments in `history`. With none, it has
// no row.
spec fn Desk.has_event(
  self,
  name: LayerName,
  terms: Terms,
  event_name: EventName,
  history: [Reference],
) -> Bool {
  row = @events.row((name, event_name))
  row != Event {} and @adds_up_to(name, terms, event_name, row else Event {}, history)
}

// Whether the event's standing payments among these entries come to `totals`, and keep to the terms
// all the way.
spec fn Desk.adds_up_to(
  self,
  name: LayerName,
  terms: Terms,
  event_name: EventName,
  totals: Event,
  history: [Reference],
) -> Bool {
  claim if result { totals.keeps_to(terms) }

  latest = history.last() else return totals == Event {}
  earlier = history[..history.size - 1]
  entry = @entries.row((name, latest)) else return false
  if not @counts_in(name, latest, event_name) {
    return @adds_up_to(name, terms, event_name, totals, earlier)
  }

  was = totals.without(entry.split) else return false
  was.loss() < totals.loss()
    and totals.keeps_to(terms)
    and @adds_up_to(name, terms, event_name, was, earlier)
}

spec fn Desk.stands(self, name: LayerName, reference: Reference) -> Bool {
  @entries.row((name, reference)) is some(entry) and not entry.is_reversed
}

spec fn Desk.counts_in(self, name: LayerName, reference: Reference, event_name: EventName) -> Bool {
  @stands(name, reference) and @entries.row((name, reference))?.event == event_name
}

spec fn Desk.paid_nothing(self, name: LayerName, reference: Reference) -> Bool {
  @entries.row((name, reference))?.split.paid == 0
}

// Whether these are the entries that can be followed from `from`, oldest first.
spec fn Desk.links(self, name: LayerName, from: Reference?, history: [Reference]) -> Bool {
  latest = history.last() else return from is none
  entry = @entries.row((name, latest)) else return false
  from == latest and @links(name, entry.previous, history[..history.size - 1])
}

// These entries, without the reversed ones at their end.
spec fn Desk.up_to_last_standing(self, name: LayerName, history: [Reference]) -> [Reference] {
  claim result.size <= history.size and result == history[..result.size]
  claim if result.last() is some(last) { @stands(name, last) }
  claim every i in result.size..history.size { not @stands(name, history[i]) }

  latest = history.last() else return history
  if @stands(name, latest) { return history }
  @up_to_last_standing(name, history[..history.size - 1])
}

// Whether these entries, one after another, take a newly loaded layer to `account`.
spec fn Desk.leads_to(self, name: LayerName, account: Account, history: [Reference]) -> Bool {
  claim if result { @links(name, account.latest, history) }

  latest = history.last() else return account.latest is none and account.layer.recovered == 0
  earlier = history[..history.size - 1]
  entry = @entries.row((name, latest)) else return false
  layer = account.layer.before(entry.split) else return false
  account.latest == latest
    and entry.layer == name
    and not earlier.has(latest)
    and account.layer.premium() == layer.premium() + entry.split.premium
    and @leads_to(name, Account { layer, latest: entry.previous }, earlier)
}

// Whether this desk has all of `earlier`'s entries, changed at most by being reversed.
spec fn Desk.keeps_entries(self, earlier: Desk) -> Bool {
  every key: (LayerName, Reference) {
    if earlier.entries.row(key) is some(was) {
      @entries.row(key) == was or @entries.row(key) == Entry { ..was, is_reversed: true }
    }
  }
}

// Whether this desk could come after `earlier`. `Desk.rules` proves that of each change, and
// `follows_in_turn` extends it to any number of them.
spec fn Desk.follows(self, earlier: Desk) -> Bool {
  @keeps_entries(earlier) and every name: LayerName {
    if earlier.accounts.row(name) is some(was) {
      @accounts.row(name)?.layer.terms == was.layer.terms
    }
  }
}

pub proof fn follows_in_turn(first: Desk, second: Desk, third: Desk) {
  require second.follows(first), third.follows(second)

  claim third.follows(first)
}

// ## Each change keeps a desk valid

proof fn still_leads_to(
  before: Desk,
  after: Desk,
  name: LayerName,
  account: Account,
  history: [Reference],
) {
  require after.keeps_entries(before), before.leads_to(name, account, history)

  claim after.leads_to(name, account, history)

  if history.last() is some(latest)
      and before.entries.row((name, latest)) is some(entry)
      and account.layer.before(entry.split) is some(layer) {
    still_leads_to(
      before,
      after,
      name,
      Account { layer, latest: entry.previous },
      history[..history.size - 1],
    )
  }
}

proof fn still_adds_up_to(
  before: Desk,
  after: Desk,
  name: LayerName,
  terms: Terms,
  event_name: EventName,
  totals: Event,
  history: [Reference],
) {
  require after.keeps_entries(before), before.adds_up_to(name, terms, event_name, totals, history)
  require every reference in history {
    after.counts_in(name, reference, event_name) == before.counts_in(name, reference, event_name)
  }

  claim after.adds_up_to(name, terms, event_name, totals, history)

  if history.last() is some(latest) and before.entries.row((name, latest)) is some(entry) {
    spec earlier = history[..history.size - 1]
    if not before.counts_in(name, latest, event_name) {
      still_adds_up_to(before, after, name, terms, event_name, totals, earlier)
    } else if totals.without(entry.split) is some(was) {
      still_adds_up_to(before, after, name, terms, event_name, was, earlier)
    }
  }
}

proof fn history_makes_valid(desk: Desk, name: LayerName, account: Account, history: History) {
  require desk.accounts.row(name) == account, desk.has_history(name, account, history.references)

  claim desk.is_valid_at(name)
}

proof fn untouched_layer_stays_valid(before: Desk, after: Desk, name: LayerName) {
  require before.is_valid_at(name), after.keeps_entries(before)
  require after.accounts.row(name) == before.accounts.row(name)
  require every reference: Reference {
    after.entries.row((name, reference)) == before.entries.row((name, reference))
  }

  require every event_name: EventName {
    after.events.row((name, event_name)) == before.events.row((name, event_name))
  }

  claim after.is_valid_at(name)

  if before.accounts.row(name) is some(account) {
    prove every found: History {
      if before.has_history(name, account, found.references) { after.is_valid_at(name) }
    } by {
      spec history = found.references
      spec terms = account.layer.terms
      still_leads_to(before, after, name, account, history)
      prove every event_name: EventName { after.has_event(name, terms, event_name, history) } by {
        still_adds_up_to(
          before,
          after,
          name,
          terms,
          event_name,
          before.totals(name, event_name),
          history,
        )
      }
    }
  }
}

proof fn loading_keeps_valid(before: Desk, after: Desk, name: LayerName, account: Account) {
  require before.accounts.row(name) is none, after.accounts.row(name) == account
  require account.latest is none, account.layer.recovered == 0
  require identical(after.entries, before.entries), identical(after.events, before.events)
  require every other: LayerName {
    if other != name { after.accounts.row(other) == before.accounts.row(other) }
  }

  claim if before.is_valid() { after.is_valid() }

  if before.is_valid() {
    prove before.is_valid_at(name)
    history_makes_valid(after, name, account, History { references: [] })
    prove every other: LayerName {
      if other != name { after.is_valid_at(other) }
    } by {
      untouched_layer_stays_valid(before, after, other)
    }
  }
}

proof fn other_layers_stay_valid(before: Desk, after: Desk, name: LayerName, reference: Reference) {
  require before.is_valid(),
    after.keeps_entries(before),
    after.differs_only_at(before, name, reference)

  claim every other: LayerName {
    if other != name { after.is_valid_at(other) }
  } by {
    untouched_layer_stays_valid(before, after, other)
  }
}

proof fn posting_keeps_valid(before: Desk, after: Desk, name: LayerName, reference: Reference) {
  require after.differs_only_at(before, name, reference)
  require before.entries.row((name, reference)) is none
  require before.accounts.row(name) is some(was)
    and after.accounts.row(name) is some(now)
    and after.entries.row((name, reference)) is some(entry)
    and entry.layer == name
    and entry.previous == was.latest
    and not entry.is_reversed
    and now.latest == reference
    and now.layer.before(entry.split) == was.layer
    and now.layer.premium() == was.layer.premium() + entry.split.premium
    and if entry.event is some(event_name) {
      after.events.row((name, event_name)) is some(totals)
        and totals.without(entry.split) == before.totals(name, event_name)
        and totals.loss() > before.totals(name, event_name).loss()
        and if before.totals(name, event_name).keeps_to(was.layer.terms) {
          totals.keeps_to(was.layer.terms)
        }
    }

  claim if before.is_valid() { after.is_valid() }

  if before.is_valid()
      and before.accounts.row(name) is some(was)
      and after.accounts.row(name) is some(now) {
    other_layers_stay_valid(before, after, name, reference)
    prove every found: History {
      if before.has_history(name, was, found.references) { after.is_valid_at(name) }
    } by {
      spec history = found.references
      still_leads_to(before, after, name, was, history)

      spec terms = was.layer.terms
      prove every event_name: EventName {
        after.has_event(name, terms, event_name, history + [reference])
      } by {
        still_adds_up_to(
          before,
          after,
          name,
          terms,
          event_name,
          before.totals(name, event_name),
          history,
        )
      }

      // The new history is the old one with this entry at its end.
      history_makes_valid(after, name, now, History { references: history + [reference] })
    }
  }
}

// ## Each reversal keeps it valid too

proof fn entry_is_in_layer(
  desk: Desk,
  name: LayerName,
  account: Account,
  history: [Reference],
  reference: Reference,
) {
  require desk.leads_to(name, account, history), history.has(reference)

  claim desk.entries.row((name, reference)) is some(entry)
    and entry.layer == name
    and if entry.split.paid == 0 { entry.split.premium == 0 }

  if history.last() is some(latest)
      and latest != reference
      and desk.entries.row((name, latest)) is some(entry)
      and account.layer.before(entry.split) is some(layer) {
    spec earlier = history[..history.size - 1]
    entry_is_in_layer(desk, name, Account { layer, latest: entry.previous }, earlier, reference)
  }
}

proof fn unpaid_entry_is_in_event(
  desk: Desk,
  name: LayerName,
  terms: Terms,
  event_name: EventName,
  totals: Event,
  history: [Reference],
  reference: Reference,
  split: Split,
) {
  require desk.adds_up_to(name, terms, event_name, totals, history), history.has(reference)
  require desk.counts_in(name, reference, event_name)
  require desk.entries.row((name, reference))?.split == split, split.paid == 0, split.premium == 0

  claim totals.without(split) is not none

  if history.last() is some(latest)
      and latest != reference
      and desk.entries.row((name, latest)) is some(entry) {
    spec earlier = history[..history.size - 1]
    if not desk.counts_in(name, latest, event_name) {
      unpaid_entry_is_in_event(desk, name, terms, event_name, totals, earlier, reference, split)
    } else if totals.without(entry.split) is some(was) {
      unpaid_entry_is_in_event(desk, name, terms, event_name, was, earlier, reference, split)
    }
  }
}

// An entry that paid nothing was charged nothing, and can be taken out of its event's totals.
spec fn Desk.can_take_out(self, name: LayerName, entry: Entry) -> Bool {
  entry.layer == name
    and entry.split.premium == 0
    and if entry.event is some(event_name) {
      @totals(name, event_name).without(entry.split) is not none
    }
}

proof fn standing_entry_is_counted(desk: Desk, name: LayerName, reference: Reference) {
  require desk.stands(name, reference)

  claim if desk.is_valid()
      and desk.entries.row((name, reference)) is some(entry)
      and entry.split.paid == 0 {
    desk.can_take_out(name, entry)
  }

  if desk.is_valid()
      and desk.accounts.row(name) is some(account)
      and desk.entries.row((name, reference)) is some(entry)
      and entry.split.paid == 0 {
    prove every found: History {
      if desk.has_history(name, account, found.references) { desk.can_take_out(name, entry) }
    } by {
      entry_is_in_layer(desk, name, account, found.references, reference)
      if entry.event is some(event_name) {
        unpaid_entry_is_in_event(
          desk,
          name,
          account.layer.terms,
          event_name,
          desk.totals(name, event_name),
          found.references,
          reference,
          entry.split,
        )
      }
    }
  }
}

// If an event keeps to the terms without an unpaid entry, then it did so all the way.
proof fn adds_up_without(
  before: Desk,
  after: Desk,
  name: LayerName,
  account: Account,
  event_name: EventName,
  totals: Event,
  left: Event,
  history: [Reference],
  reference: Reference,
) {
  require after.keeps_entries(before), after.differs_only_at(before, name, reference)
  require before.leads_to(name, account, history), history.has(reference)
  require before.adds_up_to(name, account.layer.terms, event_name, totals, history)
  require before.counts_in(name, reference, event_name), not after.stands(name, reference)
  require before.entries.row((name, reference)) is some(gone)
    and gone.split.paid == 0
    and gone.split.premium == 0
    and totals.without(gone.split) == left
  require left.keeps_to(account.layer.terms)

  claim after.adds_up_to(name, account.layer.terms, event_name, left, history)

  if history.last() is some(latest)
      and before.entries.row((name, latest)) is some(entry)
      and before.entries.row((name, reference)) is some(gone)
      and account.layer.before(entry.split) is some(layer) {
    spec earlier = history[..history.size - 1]
    spec then = Account { layer, latest: entry.previous }
    if latest == reference {
      still_adds_up_to(before, after, name, layer.terms, event_name, left, earlier)
    } else if not before.counts_in(name, latest, event_name) {
      adds_up_without(before, after, name, then, event_name, totals, left, earlier, reference)
    } else if totals.without(entry.split) is some(was) {
      unpaid_entry_is_in_event(
        before, name, layer.terms, event_name, was, earlier, reference, gone.split,
      )
      if was.without(gone.split) is some(was_left) {
        adds_up_without(before, after, name, then, event_name, was, was_left, earlier, reference)
      }
    }
  }
}

// Reversed entries that paid nothing make no difference to the layer.
proof fn layer_ignores_reversed(
  desk: Desk,
  name: LayerName,
  account: Account,
  history: [Reference],
) {
  require desk.leads_to(name, account, history)
  require every reference in history {
    desk.stands(name, reference) or desk.paid_nothing(name, reference)
  }

  spec kept = desk.up_to_last_standing(name, history)

  claim desk.leads_to(name, Account { layer: account.layer, latest: kept.last() }, kept)

  if history.last() is some(latest)
      and desk.entries.row((name, latest)) is some(entry)
      and entry.is_reversed {
    spec then = Account { layer: account.layer, latest: entry.previous }
    layer_ignores_reversed(desk, name, then, history[..history.size - 1])
  }
}

// Nor to any event.
proof fn event_ignores_reversed(
  desk: Desk,
  name: LayerName,
  terms: Terms,
  event_name: EventName,
  totals: Event,
  history: [Reference],
) {
  require desk.adds_up_to(name, terms, event_name, totals, history)

  claim desk.adds_up_to(name, terms, event_name, totals, desk.up_to_last_standing(name, history))

  if history.last() is some(latest) and not desk.stands(name, latest) {
    event_ignores_reversed(desk, name, terms, event_name, totals, history[..history.size - 1])
  }
}

// Whether this desk is `before` with one standing entry reversed, and taken out of its event.
spec fn Desk.has_reversed(self, before: Desk, name: LayerName, reference: Reference) -> Bool {
  @differs_only_at(before, name, reference)
    and before.entries.row((name, reference)) is some(entry)
    and not entry.is_reversed
    and @entries.row((name, reference)) == Entry { ..entry, is_reversed: true }
    and if entry.event is some(event_name) {
      before.totals(name, event_name).without(entry.split) == @totals(name, event_name)
        and @events.row((name, event_name)) != Event {}
    }
}

proof fn reversing_latest_keeps_valid(
  before: Desk,
  after: Desk,
  name: LayerName,
  reference: Reference,
) {
  require after.has_reversed(before, name, reference)
  require before.accounts.row(name) is some(was)
    and after.accounts.row(name) is some(now)
    and before.entries.row((name, reference)) is some(entry)
    and was.latest == reference
    and was.layer.before(entry.split) == now.layer
    and every earlier: History {
      if before.links(name, entry.previous, earlier.references) {
        now.latest == before.up_to_last_standing(name, earlier.references).last()
      }
    }

  claim if before.is_valid() { after.is_valid() }

  if before.is_valid()
      and before.accounts.row(name) is some(was)
      and after.accounts.row(name) is some(now)
      and before.entries.row((name, reference)) is some(entry) {
    other_layers_stay_valid(before, after, name, reference)
    prove every found: History {
      if before.has_history(name, was, found.references) { after.is_valid_at(name) }
    } by {
      spec history = found.references
      spec earlier = History { references: history[..history.size - 1] }
      spec kept = before.up_to_last_standing(name, earlier.references)
      spec terms = was.layer.terms
      prove now.latest == kept.last()
      prove not kept.has(reference)
      spec then = Account { layer: now.layer, latest: entry.previous }
      layer_ignores_reversed(before, name, then, earlier.references)
      still_leads_to(before, after, name, now, kept)
      prove every event_name: EventName { after.has_event(name, terms, event_name, kept) } by {
        spec totals = after.totals(name, event_name)
        event_ignores_reversed(before, name, terms, event_name, totals, earlier.references)
        still_adds_up_to(before, after, name, terms, event_name, totals, kept)
      }

      prove every other: Reference {
        if after.stands(name, other) { kept.has(other) }
      }

      // The new history is the old one without its last entry, or the reversed ones just before it.
      history_makes_valid(after, name, now, History { references: kept })
    }
  }
}

proof fn reversing_older_keeps_valid(
  before: Desk,
  after: Desk,
  name: LayerName,
  reference: Reference,
) {
  require after.has_reversed(before, name, reference), before.paid_nothing(name, reference)
  require before.accounts.row(name) is some(account)
    and after.accounts.row(name) == account
    and account.latest != reference
    and if before.entries.row((name, reference))?.event is some(event_name) {
      after.totals(name, event_name).keeps_to(account.layer.terms)
    }

  claim if before.is_valid() { after.is_valid() }

  if before.is_valid() and before.accounts.row(name) is some(account) {
    other_layers_stay_valid(before, after, name, reference)
    standing_entry_is_counted(before, name, reference)
    prove every found: History {
      if before.has_history(name, account, found.references) { after.is_valid_at(name) }
    } by {
      spec history = found.references
      spec terms = account.layer.terms
      still_leads_to(before, after, name, account, history)
      prove every event_name: EventName { after.has_event(name, terms, event_name, history) } by {
        spec totals = before.totals(name, event_name)
        if before.counts_in(name, reference, event_name) {
          spec left = after.totals(name, event_name)
          adds_up_without(
            before, after, name, account, event_name, totals, left, history, reference,
          )
        } else {
          still_adds_up_to(before, after, name, terms, event_name, totals, history)
        }
      }

      // The entry stays in the history.
      history_makes_valid(after, name, account, found)
    }
  }
}

// ## The same latest entry means the same layer, apart from unpaid entries that were reversed

proof fn latest_decides_history(
  desk: Desk,
  name: LayerName,
  a: Account,
  a_history: [Reference],
  b: Account,
  b_history: [Reference],
) {
  require desk.leads_to(name, a, a_history), desk.leads_to(name, b, b_history)
  require a.latest == b.latest, a.layer.terms == b.layer.terms

  claim a == b and a_history == b_history

  if a.latest is some(latest)
      and desk.entries.row((name, latest)) is some(entry)
      and a.layer.before(entry.split) is some(a_layer)
      and b.layer.before(entry.split) is some(b_layer) {
    latest_decides_history(
      desk,
      name,
      Account { layer: a_layer, latest: entry.previous },
      a_history[..a_history.size - 1],
      Account { layer: b_layer, latest: entry.previous },
      b_history[..b_history.size - 1],
    )
  }
}

proof fn history_decides_totals(
  desk: Desk,
  name: LayerName,
  terms: Terms,
  event_name: EventName,
  a: Event,
  b: Event,
  history: [Reference],
) {
  require desk.adds_up_to(name, terms, event_name, a, history)
  require desk.adds_up_to(name, terms, event_name, b, history)

  claim a == b

  if history.last() is some(latest) and desk.entries.row((name, latest)) is some(entry) {
    spec earlier = history[..history.size - 1]
    if not desk.counts_in(name, latest, event_name) {
      history_decides_totals(desk, name, terms, event_name, a, b, earlier)
    } else if a.without(entry.split) is some(a_was) and b.without(entry.split) is some(b_was) {
      history_decides_totals(desk, name, terms, event_name, a_was, b_was, earlier)
    }
  }
}

// Whether the layer has `earlier`'s standing entries, apart from some that paid nothing. Each event
// that hasn't lost one of those has the totals that it had.
spec fn Desk.only_lacks_unpaid_entries(self, earlier: Desk, name: LayerName) -> Bool {
  (every reference: Reference {
    @stands(name, reference) == earlier.stands(name, reference)
      or (earlier.stands(name, reference) and earlier.paid_nothing(name, reference))
  })
    and every event_name: EventName {
      if @has_same_payments(earlier, name, event_name) {
        @events.row((name, event_name)) == earlier.events.row((name, event_name))
      }
    }
}

spec fn Desk.has_same_payments(self, other: Desk, name: LayerName, event_name: EventName) -> Bool {
  every reference: Reference {
    @counts_in(name, reference, event_name) == other.counts_in(name, reference, event_name)
  }
}

proof fn history_decides_entries(
  earlier: Desk,
  later: Desk,
  name: LayerName,
  account: Account,
  history: [Reference],
) {
  require later.keeps_entries(earlier)
  require earlier.has_history(name, account, history), later.has_history(name, account, history)

  claim later.only_lacks_unpaid_entries(earlier, name)

  spec terms = account.layer.terms
  prove every event_name: EventName {
    if later.has_same_payments(earlier, name, event_name) {
      later.events.row((name, event_name)) == earlier.events.row((name, event_name))
    }
  } by {
    spec was = earlier.totals(name, event_name)
    still_adds_up_to(earlier, later, name, terms, event_name, was, history)
    history_decides_totals(
      later,
      name,
      terms,
      event_name,
      was,
      later.totals(name, event_name),
      history,
    )
  }
}

proof fn latest_decides_account(earlier: Desk, later: Desk, name: LayerName) {
  require earlier.is_valid(), later.is_valid(), later.follows(earlier)
  require earlier.accounts.row(name) is some(was) and later.accounts.row(name)?.latest == was.latest

  claim later.accounts.row(name) == earlier.accounts.row(name)
  claim later.only_lacks_unpaid_entries(earlier, name)

  if earlier.accounts.row(name) is some(was) and later.accounts.row(name) is some(now) {
    prove every first: History {
      if earlier.has_history(name, was, first.references) {
        every second: History {
          if later.has_history(name, now, second.references) {
            was == now and later.only_lacks_unpaid_entries(earlier, name)
          }
        }
      }
    } by {
      still_leads_to(earlier, later, name, was, first.references)
      prove every second: History {
        if later.has_history(name, now, second.references) {
          was == now and later.only_lacks_unpaid_entries(earlier, name)
        }
      } by {
        latest_decides_history(later, name, was, first.references, now, second.references)
        history_decides_entries(earlier, later, name, was, first.references)
      }
    }
  }
}
