// One layer of a treaty, and the cover that it has left.
must not panic

import server/store
import ./units { Cents, PositiveCents, Rate, Reinstatements }

pub data Terms {
  retention: Cents,  // What the insurer bears of each loss.
  limit: PositiveCents,
  reinstatements: Reinstatements,
  rate: Rate,  // The premium, as a percentage of what's paid from reinstated limits.
}

pub type Layer { pub readonly terms: Terms }

pub Layer is store.Row

pub fn Layer.new(terms: Terms) -> Layer { Layer { terms } }

// All that the layer can still pay, counting its reinstatements.
pub fn Layer.capacity(self) -> Int { @terms.limit * (1 + @terms.reinstatements) }
