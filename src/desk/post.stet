// POST, which pays a loss.
part of desk

// A handler who got no reply can safely post again, since a reference is only paid once.
pub fn Desk.post(
  edit self,
  name: LayerName,
  reference: Reference,
  loss: PositiveCents,
  event: EventName? = none,
) -> Receipt {
  spec is_new = (old @entries).row((name, reference)) is none
  spec event_loss = (old self).totals(name, event).loss()
  spec fits = event_loss + loss <= max_cents
  spec is_similar = (old self).has_similar_event(name, event)

  // A new loss on a loaded layer is accepted unless its event would be too large or a second
  // spelling, and uses up just what its receipt says.
  claim if is_new and is_similar and (old @accounts).row(name) is not none {
    fails Refusal.similar_event
  }

  claim if is_new and not fits and (old @accounts).row(name) is not none {
    fails Refusal.event_too_large
  }

  claim if is_new and fits and not is_similar and (old @accounts).row(name) is some(was) {
    succeeds
      and not result.is_repeat
      and result.split is some(split)
      and split.retained + split.paid + split.uncovered == loss
      and result.account.layer.capacity() == was.layer.capacity() - split.paid
      and result.account.layer.premium() == was.layer.premium() + split.premium
  }

  // Its receipt has the layer's split, and it's recorded with that split as the latest entry.
  claim if is_new and fits and not is_similar and (old @accounts).row(name) is some(was) {
    spec split = was.layer.split_of(loss, event_loss)
    succeeds
      and result.split == split
      and result.account.latest == reference
      and @entries.row((name, reference))
        == Entry { layer: name, loss, split, previous: was.latest, event }
  }

  // So the insurer bears just what's left of the event's retention, goes uncovered below the cap
  // only once the layer is used up, and isn't charged for what the original limit pays.
  claim if succeeds and is_new and result.split is some(split) {
    spec layer = result.account.layer
    split.retained == min(loss, max(layer.terms.retention - event_loss, 0))
      and (split.uncovered == split.over_cap or layer.capacity() == 0)
      and split.premium <= split.reinstated
      and split.reinstated == min(split.paid, max(layer.recovered - layer.terms.limit, 0))
  }

  claim if succeeds { @accounts.row(name) == result.account }
  claim if succeeds { result.event == @named_event(name, event) }

  // A named event's totals go up by just that split.
  claim if succeeds and is_new and event is not none and result.split is some(split) {
    @totals(name, event).without(split) == (old self).totals(name, event)
  }

  // No reference is paid twice.
  claim if succeeds { @entries.row((name, reference)) is not none }
  claim if not is_new { identical(self, old self) }

  // A repeat gets the first split again, unless it's been reversed or is for another amount or
  // event.
  claim if (old @entries).row((name, reference)) is some(first)
      and (old @accounts).row(name) is some(account) {
    if first.is_reversed {
      fails Refusal.reversed
    } else if first.loss != loss or first.event != event {
      fails Refusal.reference_used
    } else {
      succeeds and result.is_repeat and result.account == account and result.split == first.split
    }
  }

  claim if (old @accounts).row(name) is none { fails Refusal.no_such_layer }
  claim if fails { identical(self, old self) }
  claim @differs_only_at(old self, name, reference)
  claim if (old self).is_valid() { @is_valid() }

  spec before = self
  var account = @account(name)
  if @entries.get((name, reference)) is some(earlier) {
    if earlier.is_reversed { fail Refusal.reversed }
    if earlier.loss != loss or earlier.event != event { fail Refusal.reference_used }
    return Receipt {
      account,
      split: earlier.split,
      event: @named_event(name, event),
      is_repeat: true,
    }
  }

  if @has_similar_event(name, event) { fail Refusal.similar_event }
  var totals = @totals(name, event)
  if loss > totals.room() { fail Refusal.event_too_large }

  split = totals.pay(edit account.layer, loss)
  if event is some(event_name) { @set_totals(name, event_name, totals) }
  entry = Entry { layer: name, loss, split, previous: account.latest, event }
  @entries.insert((name, reference), entry)
  account.latest = reference
  @accounts.put(name, account)
  proof posting_keeps_valid(before, self, name, reference)
  Receipt { account, split, event: @named_event(name, event) }
}
