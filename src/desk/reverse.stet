// REVERSE, which takes back an entry that was made in error.
part of desk

// Reverses the layer's latest entry, or an older one that no later split depends on.
pub fn Desk.reverse_entry(edit self, name: LayerName, reference: Reference) -> Receipt {
  spec account_was = (old @accounts).row(name)
  spec entry_was = (old @entries).row((name, reference))
  spec was_latest = account_was?.latest == reference
  spec was_valid = (old self).is_valid()

  // These are the only refusals. A repeat gives the same split, and changes nothing.
  claim match (account_was, entry_was) {
    (none, _) => fails Refusal.no_such_layer
    (some(_), none) => fails Refusal.no_such_entry
    (some(was), some(entry)) => if entry.is_reversed {
      succeeds
        and result.is_repeat
        and result.account == was
        and result.split == entry.split
        and identical(self, old self)
    } else if fails {
      fails Refusal.not_latest and not was_latest
    } else {
      not result.is_repeat
    }
  }

  // The latest entry can always be reversed, and an older one just when no later split depends on
  // it.
  claim if was_valid and was_latest { succeeds and not result.is_repeat }
  claim if was_valid and not was_latest and entry_was is some(entry) and not entry.is_reversed {
    fails == (old self).depends_on(name, entry)
  }

  // A reversal takes back what its entry paid and was charged, and takes just that split out of a
  // named event's totals.
  claim if succeeds and not result.is_repeat {
    account_was is some(was)
      and entry_was is some(entry)
      and result.split == entry.split
      and result.account.layer.terms == was.layer.terms
      and result.account.layer.capacity() == was.layer.capacity() + entry.split.paid
      and @entries.row((name, reference)) == Entry { ..entry, is_reversed: true }
      and (if was_valid {
        result.account.layer.premium() == was.layer.premium() - entry.split.premium
      })
      and if entry.event is not none {
        (old self).totals(name, entry.event).without(entry.split) == @totals(name, entry.event)
      }
  }

  // Reversing an older entry leaves the capacity, the premium and the latest entry as they were.
  claim if succeeds and not was_latest { result.account == account_was }

  // Once the latest entry is reversed, the newest one that still stands takes its place.
  claim if was_latest and entry_was is some(entry) and not entry.is_reversed {
    succeeds
      and (if entry.previous is not some(previous) or (old self).stands(name, previous) {
        result.account.latest == entry.previous
      })
      and every earlier: History {
        if (old self).links(name, entry.previous, earlier.references) {
          result.account.latest == (old self).up_to_last_standing(name, earlier.references).last()
        }
      }
  }

  // So a reversed entry is never the latest.
  claim if was_valid and @accounts.row(name)?.latest is some(latest) { @stands(name, latest) }

  // The receipt shows the desk as it now stands.
  claim if succeeds { @accounts.row(name) == result.account }
  claim if succeeds {
    result.event == @named_event(name, @entries.row((name, reference))?.event)
  }

  // Nothing else changes.
  claim if fails { identical(self, old self) }
  claim @differs_only_at(old self, name, reference)
  claim if was_valid { @is_valid() }

  spec before = self
  var account = @account(name)
  entry = @entries.get((name, reference)) else fail Refusal.no_such_entry
  if entry.is_reversed {
    event = @named_event(name, entry.event)
    return Receipt { account, split: entry.split, event, is_repeat: true }
  }

  proof standing_entry_is_counted(before, name, reference)
  is_latest = account.latest == reference
  if not is_latest and entry.split.paid > 0 { fail Refusal.not_latest }
  if entry.layer != name or entry.split.paid > account.layer.recovered {
    panic("the layer didn't pay its own entry")
  }

  if is_latest { account.latest = @newest_standing(name, entry.previous) }
  if entry.event is some(event_name) {
    totals = @totals(name, event_name).without(entry.split)
      else panic("an event's totals count each of its payments")

    // Later payments may have gone past the retention only because this one bore some of it.
    if not is_latest and not totals.keeps_to(account.layer.terms) { fail Refusal.not_latest }
    @set_totals(name, event_name, totals)
  }

  account.layer.take_back(entry.split)
  @entries.put((name, reference), Entry { ..entry, is_reversed: true })
  @accounts.put(name, account)
  proof {
    if is_latest {
      reversing_latest_keeps_valid(before, self, name, reference)
    } else {
      reversing_older_keeps_valid(before, self, name, reference)
    }
  }

  Receipt { account, split: entry.split, event: @named_event(name, entry.event) }
}

// Whether later splits depend on this entry. They do if it paid something, or if it bore some of
// its event's retention and another payment on that event has gone past the retention.
spec fn Desk.depends_on(self, name: LayerName, entry: Entry) -> Bool {
  event = @totals(name, entry.event)
  entry.split.paid > 0
    or (entry.split.retained > 0 and event.paid + event.uncovered > entry.split.uncovered)
}

// The entry `from` if it hasn't been reversed, or else the newest one before it that hasn't. Later
// entries link to the one that's found, so no reversed entry is passed twice.
fn Desk.newest_standing(self, name: LayerName, from: Reference?) -> Reference? {
  claim if result is some(found) { @stands(name, found) }
  claim if from is not some(first) or @stands(name, first) { result == from }
  claim every history: History {
    if @links(name, from, history.references) {
      result == @up_to_last_standing(name, history.references).last()
    }
  }

  var candidate = from
  spec var passed = 0
  while candidate is some(reference) {
    invariant passed >= 0
    invariant if from is not some(first) or @stands(name, first) { candidate == from }
    invariant every history: History {
      spec all = history.references
      if @links(name, from, all) {
        passed <= all.size
          and @links(name, candidate, all[..all.size - passed])
          and @up_to_last_standing(name, all[..all.size - passed])
            == @up_to_last_standing(name, all)
      }
    }

    entry = @entries.get((name, reference)) else panic("an entry is never removed")
    if not entry.is_reversed { break }
    candidate = entry.previous
    spec passed += 1
  }

  candidate
}
