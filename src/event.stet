// One event on a layer, such as a storm: the totals of its payments that haven't been reversed.
must not panic

import ./layer { Layer, Split, Terms }
import ./units { Cents, max_cents, PositiveCents }

pub data Event {
  payments: Size = 0,
  retained: Cents = 0,
  paid: Cents = 0,
  uncovered: Cents = 0,
  premium: Cents = 0,
}
  where payments <= retained + paid + uncovered <= max_cents
    and (payments > 0 or retained + paid + uncovered == 0)
    and premium <= paid

pub fn Event.loss(self) -> Cents { @retained + @paid + @uncovered }

// The largest payment that the event can still take.
pub fn Event.room(self) -> Cents { max_cents - @loss() }

pub fn Event.keeps_to(self, terms: Terms) -> Bool { terms.allows(@loss(), @retained, @paid) }

// The most that `layer` could still pay on this event, which is what it would pay of the largest
// payment that the event can take.
pub fn Event.can_pay(self, layer: Layer) -> Cents {
  spec due = max(max_cents - max(@loss(), layer.terms.retention), 0)
  spec below_cap = if layer.terms.cap is some(cap) {
    max(cap - (@loss() - @retained), 0)
  } else {
    due
  }

  claim if @keeps_to(layer.terms) { result == min(layer.capacity(), min(due, below_cap)) }

  layer.split_of(@room(), @loss()).paid
}

// Has `layer` pay a loss on this event.
pub fn Event.pay(edit self, edit layer: Layer, loss: PositiveCents) -> Split {
  require loss <= @room()

  claim result == (old layer).split_of(loss, old @loss())
  claim layer.before(result) == old layer
  claim @without(result) == old self
  claim @loss() == old @loss() + loss
  claim if (old self).keeps_to(layer.terms) { @keeps_to(layer.terms) }

  split = layer.pay(loss, @loss())
  self = Event {
    payments: @payments + 1,
    retained: @retained + split.retained,
    paid: @paid + split.paid,
    uncovered: @uncovered + split.uncovered,
    premium: @premium + split.premium,
  }

  split
}

// These totals less the payment that had this split, or none if they can't include it. For the
// newest payment, that's the event as it was before. For an older one, it's totals that the event
// may never have had, and that may not keep to the terms.
pub fn Event.without(self, split: Split) -> Event? {
  claim if result is some(rest) {
    @payments == rest.payments + 1
      and @retained == rest.retained + split.retained
      and @paid == rest.paid + split.paid
      and @uncovered == rest.uncovered + split.uncovered
      and @premium == rest.premium + split.premium
  }

  payments = try Size.of(@payments - 1)
  retained = try Cents.of(@retained - split.retained)
  paid = try Cents.of(@paid - split.paid)
  uncovered = try Cents.of(@uncovered - split.uncovered)
  premium = try Cents.of(@premium - split.premium)
  loss = retained + paid + uncovered
  if payments > loss or (payments == 0 and loss > 0) or premium > paid { return none }
  Event { payments, retained, paid, uncovered, premium }
}

// Nothing calls this. Its claim is that two payments in a row leave the layer and the event just as
// one payment of their sum would, apart from the count. It starts from any layer and any event, so
// it extends to any number of payments.
pub fn instalments_match_their_sum(
  layer: Layer,
  event: Event,
  first: PositiveCents,
  second: PositiveCents,
) -> Bool {
  require first + second <= event.room()

  claim result

  var layer_in_parts = layer, in_parts = event
  _ = in_parts.pay(edit layer_in_parts, first)
  _ = in_parts.pay(edit layer_in_parts, second)

  var layer_at_once = layer, at_once = event
  _ = at_once.pay(edit layer_at_once, first + second)

  layer_in_parts == layer_at_once and Event { ..in_parts, payments: at_once.payments } == at_once
}

// No payment recovers more than `can_pay`.
pub proof fn can_pay_is_the_most(layer: Layer, event: Event, loss: PositiveCents) {
  require loss <= event.room()

  claim layer.split_of(loss, event.loss()).paid <= event.can_pay(layer)
}
