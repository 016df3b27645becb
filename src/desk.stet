// The saved layers, and what each request does to them. Nothing here waits.
import server/saved_state
import server/store
import ./layer { Layer, Split, Terms }
import ./refusal { Refusal }
import ./units { LayerName, PositiveCents, Reference }

// One loss that was posted to a layer.
data Entry { loss: PositiveCents, split: Split }

pub type Desk {
  layers: store.Table<LayerName, Layer> = store.Table(),
  entries: store.Table<(LayerName, Reference), Entry> = store.Table(),
}

pub Desk is store.Tables

pub Desk is saved_state.Stored {
  fn rules(_before: Desk, _after: Desk, edit _tx: saved_state.Tx) {}
}

pub const database = saved_state.Database<Desk>.new()

// What a request came to, with the layer as it stands afterward. A repeat is a request that had
// already been carried out, and changes nothing.
pub data Receipt { layer: Layer, split: Split? = none, is_repeat: Bool = false }

fn Desk.layer(self, name: LayerName) -> Layer { @layers.get(name) else fail Refusal.no_such_layer }

pub fn Desk.show(self, name: LayerName) -> Receipt { Receipt { layer: @layer(name) } }

pub fn Desk.load(edit self, name: LayerName, terms: Terms) -> Receipt {
  if @layers.get(name) is some(existing) {
    if existing.terms != terms { fail Refusal.layer_exists }
    return Receipt { layer: existing, is_repeat: true }
  }

  loaded = Layer(terms)
  @layers.insert(name, loaded)
  Receipt { layer: loaded }
}

// A handler who got no reply can safely post again, since a reference is only paid once.
pub fn Desk.post(edit self, name: LayerName, reference: Reference, loss: PositiveCents) -> Receipt {
  var current = @layer(name)
  if @entries.get((name, reference)) is some(earlier) {
    if earlier.loss != loss { fail Refusal.reference_used }
    return Receipt { layer: current, split: earlier.split, is_repeat: true }
  }

  split = current.pay(loss)
  @entries.insert((name, reference), Entry { loss, split })
  @layers.put(name, current)
  Receipt { layer: current, split }
}
