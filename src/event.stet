// One event on a layer, such as a storm: the totals of its payments that haven't been reversed.
must not panic

import ./layer { Layer, Split, Terms }
import ./units { Cents, max_cents, PositiveCents }

pub data Event {
  payments: Size = 0,
  retained: Cents = 0,
  paid: Cents = 0,
  uncovered: Cents = 0,
  premium: Cents = 0,
} where payments <= retained + paid + uncovered <= max_cents and premium <= paid

pub fn Event.loss(self) -> Cents { @retained + @paid + @uncovered }

// The largest payment that the event can still take.
pub fn Event.room(self) -> Cents { max_cents - @loss() }

// Whether the event has borne the retention just once, ahead of anything else, and has recovered no
// more than the cap.
pub fn Event.keeps_to(self, terms: Terms) -> Bool {
  @retained == min(@loss(), terms.retention) and (terms.cap is not some(cap) or @paid <= cap)
}

// The most that `layer` could still pay on this event, which is what it would pay of the largest
// payment that the event can take.
pub fn Event.can_pay(self, layer: Layer) -> Cents {
  spec due = max(max_cents - max(@loss(), layer.terms.retention), 0)
  spec below_cap = if layer.terms.cap is some(cap) {
    max(cap - (@loss() - @retained), 0)
  } else {
    due
  }

  claim if @keeps_to(layer.terms) { result == min(layer.capacity(), min(due, below_cap)) }

  layer.split_of(@room(), @loss()).paid
}

// Has `layer` pay a loss on this event.
pub fn Event.pay(edit self, edit layer: Layer, loss: PositiveCents) -> Split {
  require loss <= @room()

  claim result == (old layer).split_of(loss, old @loss())
  claim layer.before(result) == old layer
  claim @before(result) == old self
  claim @loss() == old @loss() + loss
  claim if (old self).keeps_to(layer.terms) { @keeps_to(layer.terms) }

  split = layer.pay(loss, @loss())
  self = Event {
    payments: @payments + 1,
    retained: @retained + split.retained,
    paid: @paid + split.paid,
    uncovered: @uncovered + split.uncovered,
    premium: @premium + split.premium,
  }

  split
}

// The event as it was before the payment that had this split, or none if it can't have had one.
pub fn Event.before(self, split: Split) -> Event? {
  payments = try Size.of(@payments - 1)
  retained = try Cents.of(@retained - split.retained)
  paid = try Cents.of(@paid - split.paid)
  uncovered = try Cents.of(@uncovered - split.uncovered)
  premium = try Cents.of(@premium - split.premium)
  if payments > retained + paid + uncovered or premium > paid { return none }
  Event { payments, retained, paid, uncovered, premium }
}
