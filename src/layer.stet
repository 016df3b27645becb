// One layer of a treaty: how it splits a loss, and the cover that it has left.
//
// Think of the original limit and the reinstated ones as laid end to end, and used up from the
// start. Everything about a layer then follows from its terms and the total that it has paid.
must not panic

import server/store
import ./units { Cents, PositiveCents, Rate, Reinstatements }

const units_in_whole_rate = 1_000_000  // A Rate counts in ten-thousandths of a percent.

pub data Terms {
  retention: Cents,  // What the insurer bears of each event.
  limit: PositiveCents,
  reinstatements: Reinstatements,
  rate: Rate,  // The premium, as a percentage of what's paid from reinstated limits.
  cap: PositiveCents? = none,  // The most that the layer pays for one event.
}

// Whether an event with these totals has borne the retention just once, ahead of anything else, and
// has recovered no more than the cap.
pub fn Terms.allows(self, loss: Cents, retained: Cents, paid: Cents) -> Bool {
  retained == min(loss, @retention) and (@cap is not some(cap) or paid <= cap)
}

// What an event has still to bear of the retention, once its losses come to `event_loss`.
pub fn Terms.retention_left(self, event_loss: Cents) -> Cents { max(@retention - event_loss, 0) }

// The part of a further `loss` that takes an event beyond the retention plus the cap.
fn Terms.over_cap(self, loss: Cents, event_loss: Cents) -> Cents {
  cap = @cap else return 0
  max(loss - max(@retention + cap - event_loss, 0), 0)
}

// What became of one loss.
pub data Split {
  retained: Cents,
  paid: Cents,
  uncovered: Cents,
  within_limit: Cents,  // The part of `paid` that fitted in the limit that was in force.
  reinstated: Cents,    // The part of `paid` that didn't come from the original limit.
  premium: Cents,
  over_cap: Cents = 0,  // The part of `uncovered` that lies beyond the retention plus the cap.
}

// The rest of `paid`, for which the limit had to be reinstated.
pub fn Split.past_limit(self) -> Int { @paid - @within_limit }

pub type Layer { pub readonly terms: Terms, pub readonly recovered: Int = 0 }
  // Recoveries never exceed the limit times one plus the number of reinstatements.
  claim 0 <= @recovered <= @terms.limit * (1 + @terms.reinstatements)

pub Layer is store.Row

pub fn Layer.new(terms: Terms) -> Layer {
  claim result.terms == terms and result.recovered == 0

  Layer { terms }
}

// All that the layer can still pay, counting its reinstatements.
pub fn Layer.capacity(self) -> Int {
  claim result == @limit_left() + @terms.limit * @reinstatements_left()

  @terms.limit * (1 + @terms.reinstatements) - @recovered
}

// What's left of the limit that's in force.
pub fn Layer.limit_left(self) -> Cents {
  claim result <= @terms.limit

  // A limit is only reinstated when a loss needs it, so only the original one is ever whole.
  claim (result == @terms.limit) == (@recovered == 0)

  @terms.limit * (1 + @reinstatements_used()) - @recovered
}

pub fn Layer.reinstatements_left(self) -> Reinstatements {
  @terms.reinstatements - @reinstatements_used()
}

fn Layer.reinstatements_used(self) -> Reinstatements {
  if @recovered == 0 { 0 } else { (@recovered - 1) / @terms.limit }
}

// How much has been paid from reinstated limits.
pub fn Layer.reinstated(self) -> Int { max(@recovered - @terms.limit, 0) }

// All the reinstatement premium that's due. It's the total that is rounded, and not each loss's
// share, so that many small losses cost the same as one large one.
pub fn Layer.premium(self) -> Int {
  // It's the rate times all that was paid beyond the original limit, to the nearest cent.
  spec exact_millionths = max(@recovered - @terms.limit, 0) * @terms.rate.units

  claim -500_000 < result * 1_000_000 - exact_millionths <= 500_000

  @reinstated().mul_div(@terms.rate.units, units_in_whole_rate, :half_up) else never
}

// `event_loss` is the total of the earlier payments on the same event.
pub fn Layer.pay(edit self, loss: Cents, event_loss: Cents = 0) -> Split {
  claim result.retained + result.paid + result.uncovered == loss
  claim result.retained
    == min(event_loss + loss, @terms.retention) - min(event_loss, @terms.retention)
  claim @terms == old @terms and @recovered == old @recovered + result.paid

  // What lies beyond the retention plus the cap is uncovered, whatever capacity is left.
  claim result.over_cap
    == if @terms.cap is some(cap) {
      max(event_loss + loss, @terms.retention + cap) - max(event_loss, @terms.retention + cap)
    } else {
      0
    }

  claim result.over_cap <= result.uncovered

  // Nothing else is uncovered while the layer could still pay.
  claim if result.uncovered > result.over_cap { @capacity() == 0 }
  claim if result.uncovered > result.over_cap {
    @recovered == @terms.limit * (1 + @terms.reinstatements)
  }

  // The limit in force is used first, and only a loss that runs past it costs a reinstatement.
  claim result.within_limit == min(result.paid, old @limit_left())
  claim (@reinstatements_left() < old @reinstatements_left()) == (result.past_limit() > 0)

  // The original limit is used up before anything counts as reinstated.
  spec original_left = max(old @terms.limit - old @recovered, 0)

  claim result.reinstated == max(result.paid - original_left, 0)

  // The premium is within a cent of the rate times the reinstated part, and the total keeps step.
  claim (result.premium * 1_000_000 - result.reinstated * @terms.rate.units).abs() < 1_000_000
  claim @premium() == old @premium() + result.premium

  // Nobody is charged for cover from the original limit, or more than they recover.
  claim if @recovered <= @terms.limit { result.premium == 0 }
  claim result.premium <= result.reinstated <= result.paid

  before = self
  retained = min(loss, @terms.retention_left(event_loss))
  over_cap = @terms.over_cap(loss, event_loss)
  paid = min(loss - retained - over_cap, @capacity())
  @recovered += paid
  Split {
    retained,
    paid,
    uncovered: loss - retained - paid,
    within_limit: min(paid, before.limit_left()),
    reinstated: @reinstated() - before.reinstated(),
    premium: @premium() - before.premium(),
    over_cap,
  }
}

// The split that `pay` would give.
pub fn Layer.split_of(self, loss: Cents, event_loss: Cents) -> Split {
  var layer = self
  layer.pay(loss, event_loss)
}

// The layer as it was before it paid `split`, or none if it hasn't paid that much. It's for claims.
pub fn Layer.before(self, split: Split) -> Layer? {
  if split.paid > @recovered { return none }
  Layer { terms: @terms, recovered: @recovered - split.paid }
}

// Takes back the latest loss that the layer paid, or one that it paid nothing on.
pub fn Layer.take_back(edit self, split: Split) {
  require split.paid <= @recovered

  claim @terms == old @terms and @recovered == old @recovered - split.paid

  @recovered -= split.paid
}
