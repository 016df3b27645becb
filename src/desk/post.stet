// POST, which pays a loss.
part of desk

// A handler who got no reply can safely post again, since a reference is only paid once.
pub fn Desk.post(
  edit self,
  name: LayerName,
  reference: Reference,
  loss: PositiveCents,
  event: EventName? = none,
) -> Receipt {
  spec account_was = (old @accounts).row(name)
  spec entry_was = (old @entries).row((name, reference))
  spec event_was = (old self).totals(name, event)
  spec is_new = entry_was is none

  // These are the only refusals, and a reference that's in use is never paid again.
  claim match (account_was, entry_was) {
    (none, _) => fails Refusal.no_such_layer
    (some(account), some(first)) => if first.is_reversed {
      fails Refusal.reversed
    } else if first.loss != loss or first.event != event {
      fails Refusal.reference_used
    } else {
      succeeds and result.is_repeat and result.account == account and result.split == first.split
    }
    (some(_), none) => if (old self).has_similar_event(name, event) {
      fails Refusal.similar_event
    } else if event_was.loss() + loss > max_cents {
      fails Refusal.event_too_large
    } else {
      succeeds and not result.is_repeat
    }
  }

  // A new loss gets the layer's split, and uses up just what that says. It's recorded as the latest
  // entry, and a named event's totals go up by that split.
  claim if succeeds and is_new and account_was is some(was) {
    spec split = was.layer.split_of(loss, event_was.loss())
    result.split == split
      and split.retained + split.paid + split.uncovered == loss
      and result.account.layer.capacity() == was.layer.capacity() - split.paid
      and result.account.layer.premium() == was.layer.premium() + split.premium
      and result.account.latest == reference
      and @entries.row((name, reference))
        == Entry { layer: name, loss, split, previous: was.latest, event }
      and if event is not none { @totals(name, event).without(split) == event_was }
  }

  // So the insurer bears just what's left of the event's retention, goes uncovered below the cap
  // only once the layer is used up, and isn't charged for what the original limit pays.
  claim if succeeds and is_new and result.split is some(split) {
    spec layer = result.account.layer
    split.retained == min(loss, max(layer.terms.retention - event_was.loss(), 0))
      and (split.uncovered == split.over_cap or layer.capacity() == 0)
      and split.premium <= split.reinstated
      and split.reinstated == min(split.paid, max(layer.recovered - layer.terms.limit, 0))
  }

  // The receipt shows the desk as it now stands, and the reference is taken.
  claim if succeeds { @accounts.row(name) == result.account }
  claim if succeeds { result.event == @named_event(name, event) }
  claim if succeeds { @entries.row((name, reference)) is not none }

  // Nothing else changes.
  claim if fails or not is_new { identical(self, old self) }
  claim @differs_only_at(old self, name, reference)
  claim if (old self).is_valid() { @is_valid() }

  spec before = self
  var account = @account(name)
  if @entries.get((name, reference)) is some(earlier) {
    if earlier.is_reversed { fail Refusal.reversed }
    if earlier.loss != loss or earlier.event != event { fail Refusal.reference_used }
    return Receipt {
      account,
      split: earlier.split,
      event: @named_event(name, event),
      is_repeat: true,
    }
  }

  if @has_similar_event(name, event) { fail Refusal.similar_event }
  var totals = @totals(name, event)
  if loss > totals.room() { fail Refusal.event_too_large }

  split = totals.pay(edit account.layer, loss)
  if event is some(event_name) { @set_totals(name, event_name, totals) }
  entry = Entry { layer: name, loss, split, previous: account.latest, event }
  @entries.insert((name, reference), entry)
  account.latest = reference
  @accounts.put(name, account)
  proof posting_keeps_valid(before, self, name, reference)
  Receipt { account, split, event: @named_event(name, event) }
}
