// Why a desk's accounts, entries and events always agree. This is all for proofs, and none of it
// runs.
//
// An entry "stands" until it's reversed. A layer's history is the references of its standing
// entries, oldest first. It isn't stored, but it can be followed from `latest` through each entry's
// `previous`.
part of desk

// This is a spec type so that a history can be of any length.
spec data History { references: [Reference] }

// A new desk is valid, and `Desk.rules` proves that every change keeps it so.
spec fn Desk.is_valid(self) -> Bool {
  every name: LayerName { @is_valid_at(name) }
}

pub proof fn new_desk_is_valid() { claim Desk {}.is_valid() }

spec fn Desk.is_valid_at(self, name: LayerName) -> Bool {
  if @accounts.row(name) is some(account) {
    any history: History { @has_history(name, account, history.references) }
  } else {
    (every reference: Reference { @entries.row((name, reference)) is none })
      and every event_name: EventName { @events.row((name, event_name)) is none }
  }
}

spec fn Desk.has_history(self, name: LayerName, account: Account, history: [Reference]) -> Bool {
  @leads_to(name, account, history)
    and (every reference: Reference { @stands(name, reference) == history.has(reference) })
    and every event_name: EventName { @has_event(name, account.layer.terms, event_name, history) }
}

// Whether an event's row has the totals of its payments in `history`. With none, it has no row.
spec fn Desk.has_event(
  self,
  name: LayerName,
  terms: Terms,
  event_name: EventName,
  history: [Reference],
) -> Bool {
  row = @events.row((name, event_name))
  row != Event {} and @adds_up_to(name, terms, event_name, row else Event {}, history)
}

// Whether the event's payments among these entries come to `totals`, and keep to the terms all the
// way.
spec fn Desk.adds_up_to(
  self,
  name: LayerName,
  terms: Terms,
  event_name: EventName,
  totals: Event,
  history: [Reference],
) -> Bool {
  claim if result { totals.keeps_to(terms) }

  latest = history.last() else return totals == Event {}
  earlier = history[..history.size - 1]
  entry = @entries.row((name, latest)) else return false
  if entry.event != event_name { return @adds_up_to(name, terms, event_name, totals, earlier) }

  was = totals.before(entry.split) else return false
  totals.keeps_to(terms) and @adds_up_to(name, terms, event_name, was, earlier)
}

spec fn Desk.stands(self, name: LayerName, reference: Reference) -> Bool {
  @entries.row((name, reference)) is some(entry) and not entry.is_reversed
}

// Whether these entries, one after another, take a newly loaded layer to `account`.
spec fn Desk.leads_to(self, name: LayerName, account: Account, history: [Reference]) -> Bool {
  latest = history.last() else return account.latest is none and account.layer.recovered == 0
  earlier = history[..history.size - 1]
  entry = @entries.row((name, latest)) else return false
  layer = account.layer.before(entry.split) else return false
  account.latest == latest
    and entry.layer == name
    and not earlier.has(latest)
    and account.layer.premium() == layer.premium() + entry.split.premium
    and @leads_to(name, Account { layer, latest: entry.previous }, earlier)
}

// Whether this desk has all of `earlier`'s entries, changed at most by being reversed.
spec fn Desk.keeps_entries(self, earlier: Desk) -> Bool {
  every key: (LayerName, Reference) {
    if earlier.entries.row(key) is some(was) {
      @entries.row(key) == was or @entries.row(key) == Entry { ..was, is_reversed: true }
    }
  }
}

// Whether this desk could come after `earlier`. `Desk.rules` proves that of each change, and
// `follows_in_turn` extends it to any number of them.
spec fn Desk.follows(self, earlier: Desk) -> Bool {
  @keeps_entries(earlier) and every name: LayerName {
    if earlier.accounts.row(name) is some(was) {
      @accounts.row(name)?.layer.terms == was.layer.terms
    }
  }
}

pub proof fn follows_in_turn(first: Desk, second: Desk, third: Desk) {
  require second.follows(first), third.follows(second)

  claim third.follows(first)
}

// ## Each change keeps a desk valid

proof fn still_leads_to(
  before: Desk,
  after: Desk,
  name: LayerName,
  account: Account,
  history: [Reference],
) {
  require after.keeps_entries(before), before.leads_to(name, account, history)

  claim after.leads_to(name, account, history)

  if history.last() is some(latest)
      and before.entries.row((name, latest)) is some(entry)
      and account.layer.before(entry.split) is some(layer) {
    still_leads_to(
      before,
      after,
      name,
      Account { layer, latest: entry.previous },
      history[..history.size - 1],
    )
  }
}

proof fn still_adds_up_to(
  before: Desk,
  after: Desk,
  name: LayerName,
  terms: Terms,
  event_name: EventName,
  totals: Event,
  history: [Reference],
) {
  require after.keeps_entries(before), before.adds_up_to(name, terms, event_name, totals, history)

  claim after.adds_up_to(name, terms, event_name, totals, history)

  if history.last() is some(latest) and before.entries.row((name, latest)) is some(entry) {
    spec earlier = history[..history.size - 1]
    if entry.event != event_name {
      still_adds_up_to(before, after, name, terms, event_name, totals, earlier)
    } else if totals.before(entry.split) is some(was) {
      still_adds_up_to(before, after, name, terms, event_name, was, earlier)
    }
  }
}

proof fn history_makes_valid(desk: Desk, name: LayerName, account: Account, history: History) {
  require desk.accounts.row(name) == account, desk.has_history(name, account, history.references)

  claim desk.is_valid_at(name)
}

proof fn untouched_layer_stays_valid(before: Desk, after: Desk, name: LayerName) {
  require before.is_valid_at(name), after.keeps_entries(before)
  require after.accounts.row(name) == before.accounts.row(name)
  require every reference: Reference {
    after.entries.row((name, reference)) == before.entries.row((name, reference))
  }

  require every event_name: EventName {
    after.events.row((name, event_name)) == before.events.row((name, event_name))
  }

  claim after.is_valid_at(name)

  if before.accounts.row(name) is some(account) {
    prove every found: History {
      if before.has_history(name, account, found.references) { after.is_valid_at(name) }
    } by {
      spec history = found.references
      spec terms = account.layer.terms
      still_leads_to(before, after, name, account, history)
      prove every event_name: EventName { after.has_event(name, terms, event_name, history) } by {
        still_adds_up_to(
          before,
          after,
          name,
          terms,
          event_name,
          before.totals(name, event_name),
          history,
        )
      }
    }
  }
}

proof fn loading_keeps_valid(before: Desk, after: Desk, name: LayerName, account: Account) {
  require before.accounts.row(name) is none, after.accounts.row(name) == account
  require account.latest is none, account.layer.recovered == 0
  require identical(after.entries, before.entries), identical(after.events, before.events)
  require every other: LayerName {
    if other != name { after.accounts.row(other) == before.accounts.row(other) }
  }

  claim if before.is_valid() { after.is_valid() }

  if before.is_valid() {
    prove before.is_valid_at(name)
    history_makes_valid(after, name, account, History { references: [] })
    prove every other: LayerName {
      if other != name { after.is_valid_at(other) }
    } by {
      untouched_layer_stays_valid(before, after, other)
    }
  }
}

proof fn other_layers_stay_valid(before: Desk, after: Desk, name: LayerName, reference: Reference) {
  require before.is_valid(),
    after.keeps_entries(before),
    after.differs_only_at(before, name, reference)

  claim every other: LayerName {
    if other != name { after.is_valid_at(other) }
  } by {
    untouched_layer_stays_valid(before, after, other)
  }
}

proof fn posting_keeps_valid(before: Desk, after: Desk, name: LayerName, reference: Reference) {
  require after.differs_only_at(before, name, reference)
  require before.entries.row((name, reference)) is none
  require before.accounts.row(name) is some(was)
    and after.accounts.row(name) is some(now)
    and after.entries.row((name, reference)) is some(entry)
    and entry.layer == name
    and entry.previous == was.latest
    and not entry.is_reversed
    and now.latest == reference
    and now.layer.before(entry.split) == was.layer
    and now.layer.premium() == was.layer.premium() + entry.split.premium
    and if entry.event is some(event_name) {
      after.events.row((name, event_name)) is some(totals)
        and totals.before(entry.split) == before.totals(name, event_name)
        and if before.totals(name, event_name).keeps_to(was.layer.terms) {
          totals.keeps_to(was.layer.terms)
        }
    }

  claim if before.is_valid() { after.is_valid() }

  if before.is_valid()
      and before.accounts.row(name) is some(was)
      and after.accounts.row(name) is some(now) {
    other_layers_stay_valid(before, after, name, reference)
    prove every found: History {
      if before.has_history(name, was, found.references) { after.is_valid_at(name) }
    } by {
      spec history = found.references
      still_leads_to(before, after, name, was, history)

      spec terms = was.layer.terms
      prove every event_name: EventName {
        after.has_event(name, terms, event_name, history + [reference])
      } by {
        still_adds_up_to(
          before,
          after,
          name,
          terms,
          event_name,
          before.totals(name, event_name),
          history,
        )
      }

      // The new history is the old one with this entry at its end.
      history_makes_valid(after, name, now, History { references: history + [reference] })
    }
  }
}

proof fn reversing_keeps_valid(before: Desk, after: Desk, name: LayerName, reference: Reference) {
  require after.differs_only_at(before, name, reference)
  require before.accounts.row(name) is some(was)
    and after.accounts.row(name) is some(now)
    and before.entries.row((name, reference)) is some(entry)
    and after.entries.row((name, reference)) == Entry { ..entry, is_reversed: true }
    and was.latest == reference
    and now.latest == entry.previous
    and was.layer.before(entry.split) == now.layer
    and if entry.event is some(event_name) {
      before.totals(name, event_name).before(entry.split) == after.totals(name, event_name)
        and after.events.row((name, event_name)) != Event {}
    }

  claim if before.is_valid() { after.is_valid() }

  if before.is_valid()
      and before.accounts.row(name) is some(was)
      and after.accounts.row(name) is some(now) {
    other_layers_stay_valid(before, after, name, reference)
    prove every found: History {
      if before.has_history(name, was, found.references) { after.is_valid_at(name) }
    } by {
      spec history = found.references
      spec earlier = history[..history.size - 1]
      spec terms = was.layer.terms
      still_leads_to(before, after, name, now, earlier)
      prove every event_name: EventName { after.has_event(name, terms, event_name, earlier) } by {
        still_adds_up_to(
          before,
          after,
          name,
          terms,
          event_name,
          after.totals(name, event_name),
          earlier,
        )
      }

      // The new history is the old one without its last entry.
      history_makes_valid(after, name, now, History { references: earlier })
    }
  }
}

// ## Whenever a layer has the same latest entry, it's in the same state

proof fn latest_decides_history(
  desk: Desk,
  name: LayerName,
  a: Account,
  a_history: [Reference],
  b: Account,
  b_history: [Reference],
) {
  require desk.leads_to(name, a, a_history), desk.leads_to(name, b, b_history)
  require a.latest == b.latest, a.layer.terms == b.layer.terms

  claim a == b and a_history == b_history

  if a.latest is some(latest)
      and desk.entries.row((name, latest)) is some(entry)
      and a.layer.before(entry.split) is some(a_layer)
      and b.layer.before(entry.split) is some(b_layer) {
    latest_decides_history(
      desk,
      name,
      Account { layer: a_layer, latest: entry.previous },
      a_history[..a_history.size - 1],
      Account { layer: b_layer, latest: entry.previous },
      b_history[..b_history.size - 1],
    )
  }
}

proof fn history_decides_totals(
  desk: Desk,
  name: LayerName,
  terms: Terms,
  event_name: EventName,
  a: Event,
  b: Event,
  history: [Reference],
) {
  require desk.adds_up_to(name, terms, event_name, a, history)
  require desk.adds_up_to(name, terms, event_name, b, history)

  claim a == b

  if history.last() is some(latest) and desk.entries.row((name, latest)) is some(entry) {
    spec earlier = history[..history.size - 1]
    if entry.event != event_name {
      history_decides_totals(desk, name, terms, event_name, a, b, earlier)
    } else if a.before(entry.split) is some(a_was) and b.before(entry.split) is some(b_was) {
      history_decides_totals(desk, name, terms, event_name, a_was, b_was, earlier)
    }
  }
}

spec fn Desk.has_same_events(self, other: Desk, name: LayerName) -> Bool {
  every event_name: EventName {
    @events.row((name, event_name)) == other.events.row((name, event_name))
  }
}

proof fn history_decides_events(
  earlier: Desk,
  later: Desk,
  name: LayerName,
  account: Account,
  history: [Reference],
) {
  require later.keeps_entries(earlier)
  require earlier.has_history(name, account, history), later.has_history(name, account, history)

  claim later.has_same_events(earlier, name)

  spec terms = account.layer.terms
  prove every event_name: EventName {
    later.events.row((name, event_name)) == earlier.events.row((name, event_name))
  } by {
    spec was = earlier.totals(name, event_name)
    still_adds_up_to(earlier, later, name, terms, event_name, was, history)
    history_decides_totals(
      later,
      name,
      terms,
      event_name,
      was,
      later.totals(name, event_name),
      history,
    )
  }
}

proof fn latest_decides_account(earlier: Desk, later: Desk, name: LayerName) {
  require earlier.is_valid(), later.is_valid(), later.follows(earlier)
  require earlier.accounts.row(name) is some(was) and later.accounts.row(name)?.latest == was.latest

  claim later.accounts.row(name) == earlier.accounts.row(name)
  claim later.has_same_events(earlier, name)
  claim every reference: Reference {
    later.stands(name, reference) == earlier.stands(name, reference)
  }

  if earlier.accounts.row(name) is some(was) and later.accounts.row(name) is some(now) {
    prove every first: History {
      if earlier.has_history(name, was, first.references) {
        every second: History {
          if later.has_history(name, now, second.references) {
            was == now
              and first.references == second.references
              and later.has_same_events(earlier, name)
          }
        }
      }
    } by {
      still_leads_to(earlier, later, name, was, first.references)
      prove every second: History {
        if later.has_history(name, now, second.references) {
          was == now
            and first.references == second.references
            and later.has_same_events(earlier, name)
        }
      } by {
        latest_decides_history(later, name, was, first.references, now, second.references)
        history_decides_events(earlier, later, name, was, first.references)
      }
    }
  }
}
