// Why a desk's accounts and entries always agree. This is all for proofs, and none of it runs.
//
// An entry "stands" until it's reversed. A layer's history is the references of its standing
// entries, oldest first. It isn't stored, but it can be followed from `latest` through each entry's
// `previous`.
part of desk

// This is a spec type so that a history can be of any length.
spec data History { references: [Reference] }

// A new desk is valid, and `Desk.rules` proves that every change keeps it so.
spec fn Desk.is_valid(self) -> Bool {
  every name: LayerName { @is_valid_at(name) }
}

pub proof fn new_desk_is_valid() { claim Desk {}.is_valid() }

spec fn Desk.is_valid_at(self, name: LayerName) -> Bool {
  if @accounts.row(name) is some(account) {
    any history: History { @has_history(name, account, history.references) }
  } else {
    every reference: Reference { @entries.row((name, reference)) is none }
  }
}

spec fn Desk.has_history(self, name: LayerName, account: Account, history: [Reference]) -> Bool {
  @leads_to(name, account, history)
    and every reference: Reference { @stands(name, reference) == history.has(reference) }
}

spec fn Desk.stands(self, name: LayerName, reference: Reference) -> Bool {
  @entries.row((name, reference)) is some(entry) and not entry.is_reversed
}

// Whether these entries, one after another, take a newly loaded layer to `account`.
spec fn Desk.leads_to(self, name: LayerName, account: Account, history: [Reference]) -> Bool {
  latest = history.last() else return account.latest is none and account.layer.recovered == 0
  earlier = history[..history.size - 1]
  entry = @entries.row((name, latest)) else return false
  layer = account.layer.before(entry.split) else return false
  account.latest == latest
    and entry.layer == name
    and not earlier.has(latest)
    and account.layer.premium() == layer.premium() + entry.split.premium
    and @leads_to(name, Account { layer, latest: entry.previous }, earlier)
}

// Whether this desk has all of `earlier`'s entries, changed at most by being reversed.
spec fn Desk.keeps_entries(self, earlier: Desk) -> Bool {
  every key: (LayerName, Reference) {
    if earlier.entries.row(key) is some(was) {
      @entries.row(key) == was or @entries.row(key) == Entry { ..was, is_reversed: true }
    }
  }
}

// Whether this desk could come after `earlier`. `Desk.rules` proves that of each change, and
// `follows_in_turn` extends it to any number of them.
spec fn Desk.follows(self, earlier: Desk) -> Bool {
  @keeps_entries(earlier) and every name: LayerName {
    if earlier.accounts.row(name) is some(was) {
      @accounts.row(name)?.layer.terms == was.layer.terms
    }
  }
}

pub proof fn follows_in_turn(first: Desk, second: Desk, third: Desk) {
  require second.follows(first), third.follows(second)

  claim third.follows(first)
}

// ## Each change keeps a desk valid

proof fn still_leads_to(
  before: Desk,
  after: Desk,
  name: LayerName,
  account: Account,
  history: [Reference],
) {
  require after.keeps_entries(before), before.leads_to(name, account, history)

  claim after.leads_to(name, account, history)

  if history.last() is some(latest)
      and before.entries.row((name, latest)) is some(entry)
      and account.layer.before(entry.split) is some(layer) {
    still_leads_to(
      before,
      after,
      name,
      Account { layer, latest: entry.previous },
      history[..history.size - 1],
    )
  }
}

proof fn history_makes_valid(desk: Desk, name: LayerName, account: Account, history: History) {
  require desk.accounts.row(name) == account, desk.has_history(name, account, history.references)

  claim desk.is_valid_at(name)
}

proof fn untouched_layer_stays_valid(before: Desk, after: Desk, name: LayerName) {
  require before.is_valid_at(name), after.keeps_entries(before)
  require after.accounts.row(name) == before.accounts.row(name)
  require every reference: Reference {
    after.entries.row((name, reference)) == before.entries.row((name, reference))
  }

  claim after.is_valid_at(name)

  if before.accounts.row(name) is some(account) {
    prove every found: History {
      if before.has_history(name, account, found.references) { after.is_valid_at(name) }
    } by {
      spec history = found.references
      still_leads_to(before, after, name, account, history)
    }
  }
}

proof fn loading_keeps_valid(before: Desk, after: Desk, name: LayerName, account: Account) {
  require before.accounts.row(name) is none, after.accounts.row(name) == account
  require account.latest is none, account.layer.recovered == 0
  require identical(after.entries, before.entries)
  require every other: LayerName {
    if other != name { after.accounts.row(other) == before.accounts.row(other) }
  }

  claim if before.is_valid() { after.is_valid() }

  if before.is_valid() {
    prove before.is_valid_at(name)
    history_makes_valid(after, name, account, History { references: [] })
    prove every other: LayerName {
      if other != name { after.is_valid_at(other) }
    } by {
      untouched_layer_stays_valid(before, after, other)
    }
  }
}

proof fn other_layers_stay_valid(before: Desk, after: Desk, name: LayerName, reference: Reference) {
  require before.is_valid(),
    after.keeps_entries(before),
    after.differs_only_at(before, name, reference)

  claim every other: LayerName {
    if other != name { after.is_valid_at(other) }
  } by {
    untouched_layer_stays_valid(before, after, other)
  }
}

proof fn posting_keeps_valid(before: Desk, after: Desk, name: LayerName, reference: Reference) {
  require after.differs_only_at(before, name, reference)
  require before.entries.row((name, reference)) is none
  require before.accounts.row(name) is some(was)
    and after.accounts.row(name) is some(now)
    and after.entries.row((name, reference)) is some(entry)
    and entry.layer == name
    and entry.previous == was.latest
    and not entry.is_reversed
    and now.latest == reference
    and now.layer.before(entry.split) == was.layer
    and now.layer.premium() == was.layer.premium() + entry.split.premium

  claim if before.is_valid() { after.is_valid() }

  if before.is_valid()
      and before.accounts.row(name) is some(was)
      and after.accounts.row(name) is some(now) {
    prove after.keeps_entries(before)
    other_layers_stay_valid(before, after, name, reference)
    prove before.is_valid_at(name)
    prove every found: History {
      if before.has_history(name, was, found.references) { after.is_valid_at(name) }
    } by {
      spec history = found.references
      still_leads_to(before, after, name, was, history)
      prove not before.stands(name, reference)
      prove (history + [reference])[..history.size] == history
      prove after.leads_to(name, now, history + [reference])
      prove every other: Reference {
        after.stands(name, other) == (history + [reference]).has(other)
      } by {
        prove before.stands(name, other) == history.has(other)
        cases other == reference
      }

      prove after.has_history(name, now, history + [reference])

      // The new history is the old one with this entry at its end.
      history_makes_valid(after, name, now, History { references: history + [reference] })
    }
  }
}

proof fn reversing_keeps_valid(before: Desk, after: Desk, name: LayerName, reference: Reference) {
  require after.differs_only_at(before, name, reference)
  require before.accounts.row(name) is some(was)
    and after.accounts.row(name) is some(now)
    and before.entries.row((name, reference)) is some(entry)
    and after.entries.row((name, reference)) == Entry { ..entry, is_reversed: true }
    and was.latest == reference
    and now.latest == entry.previous
    and was.layer.before(entry.split) == now.layer

  claim if before.is_valid() { after.is_valid() }

  if before.is_valid()
      and before.accounts.row(name) is some(was)
      and after.accounts.row(name) is some(now) {
    other_layers_stay_valid(before, after, name, reference)
    prove every found: History {
      if before.has_history(name, was, found.references) { after.is_valid_at(name) }
    } by {
      spec history = found.references
      spec earlier = history[..history.size - 1]
      still_leads_to(before, after, name, now, earlier)

      // The new history is the old one without its last entry.
      history_makes_valid(after, name, now, History { references: earlier })
    }
  }
}

// ## Whenever a layer has the same latest entry, it's in the same state

proof fn latest_decides_history(
  desk: Desk,
  name: LayerName,
  a: Account,
  a_history: [Reference],
  b: Account,
  b_history: [Reference],
) {
  require desk.leads_to(name, a, a_history), desk.leads_to(name, b, b_history)
  require a.latest == b.latest, a.layer.terms == b.layer.terms

  claim a == b and a_history == b_history

  if a.latest is some(latest)
      and desk.entries.row((name, latest)) is some(entry)
      and a.layer.before(entry.split) is some(a_layer)
      and b.layer.before(entry.split) is some(b_layer) {
    latest_decides_history(
      desk,
      name,
      Account { layer: a_layer, latest: entry.previous },
      a_history[..a_history.size - 1],
      Account { layer: b_layer, latest: entry.previous },
      b_history[..b_history.size - 1],
    )
  }
}

proof fn latest_decides_account(earlier: Desk, later: Desk, name: LayerName) {
  require earlier.is_valid(), later.is_valid(), later.follows(earlier)
  require earlier.accounts.row(name) is some(was) and later.accounts.row(name)?.latest == was.latest

  claim later.accounts.row(name) == earlier.accounts.row(name)
  claim every reference: Reference {
    later.stands(name, reference) == earlier.stands(name, reference)
  }

  if earlier.accounts.row(name) is some(was) and later.accounts.row(name) is some(now) {
    prove every first: History {
      if earlier.has_history(name, was, first.references) {
        every second: History {
          if later.has_history(name, now, second.references) {
            was == now and first.references == second.references
          }
        }
      }
    } by {
      still_leads_to(earlier, later, name, was, first.references)
      prove every second: History {
        if later.has_history(name, now, second.references) {
          was == now and first.references == second.references
        }
      } by {
        latest_decides_history(later, name, was, first.references, now, second.references)
      }
    }
  }
}
