// One layer of a treaty: how it splits a loss, and the cover that it has left.
//
// Think of the original limit and the reinstated ones as laid end to end, and used up from the
// start. Everything about a layer then follows from its terms and the total that it has paid.
must not panic

import server/store
import ./units { Cents, PositiveCents, Rate, Reinstatements }

pub data Terms {
  retention: Cents,  // What the insurer bears of each loss.
  limit: PositiveCents,
  reinstatements: Reinstatements,
  rate: Rate,  // The premium, as a percentage of what's paid from reinstated limits.
}

// What became of one loss.
pub data Split {
  retained: Cents,
  paid: Cents,
  uncovered: Cents,
  within_limit: Cents,  // The part of `paid` that fitted in the limit that was in force.
}

// The rest of `paid`, for which the limit had to be reinstated.
pub fn Split.past_limit(self) -> Int { @paid - @within_limit }

pub type Layer { pub readonly terms: Terms, pub readonly recovered: Int = 0 }
  // Recoveries never exceed the limit times one plus the number of reinstatements.
  claim 0 <= @recovered <= @terms.limit * (1 + @terms.reinstatements)

pub Layer is store.Row

pub fn Layer.new(terms: Terms) -> Layer {
  claim result.terms == terms and result.recovered == 0

  Layer { terms }
}

// All that the layer can still pay, counting its reinstatements.
pub fn Layer.capacity(self) -> Int {
  claim result == @limit_left() + @terms.limit * @reinstatements_left()

  @terms.limit * (1 + @terms.reinstatements) - @recovered
}

// What's left of the limit that's in force.
pub fn Layer.limit_left(self) -> Cents {
  claim result <= @terms.limit

  // A limit is only reinstated when a loss needs it, so only the original one is ever whole.
  claim (result == @terms.limit) == (@recovered == 0)

  @terms.limit * (1 + @reinstatements_used()) - @recovered
}

pub fn Layer.reinstatements_left(self) -> Reinstatements {
  @terms.reinstatements - @reinstatements_used()
}

fn Layer.reinstatements_used(self) -> Reinstatements {
  if @recovered == 0 { 0 } else { (@recovered - 1) / @terms.limit }
}

pub fn Layer.pay(edit self, loss: Cents) -> Split {
  claim result.retained + result.paid + result.uncovered == loss
  claim result.retained == min(loss, @terms.retention)
  claim @terms == old @terms and @recovered == old @recovered + result.paid

  // Nothing is uncovered while the layer could still pay.
  claim if result.uncovered > 0 { @capacity() == 0 }

  // The limit in force is used first, and only a loss that runs past it costs a reinstatement.
  claim result.within_limit == min(result.paid, old @limit_left())
  claim (@reinstatements_left() < old @reinstatements_left()) == (result.past_limit() > 0)

  retained = min(loss, @terms.retention)
  paid = min(loss - retained, @capacity())
  within_limit = min(paid, @limit_left())
  @recovered += paid
  Split { retained, paid, uncovered: loss - retained - paid, within_limit }
}
