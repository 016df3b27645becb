// The saved layers, and what each request does to them. Nothing here waits.
import server/saved_state
import server/store
import ./layer { Layer, Terms }
import ./refusal { Refusal }
import ./units { LayerName }

pub type Desk { layers: store.Table<LayerName, Layer> = store.Table() }

pub Desk is store.Tables

pub Desk is saved_state.Stored {
  fn rules(_before: Desk, _after: Desk, edit _tx: saved_state.Tx) {}
}

pub const database = saved_state.Database<Desk>.new()

// What a request came to, with the layer as it stands afterward. A repeat is a request that had
// already been carried out, and changes nothing.
pub data Receipt { layer: Layer, is_repeat: Bool = false }

pub fn Desk.load(edit self, name: LayerName, terms: Terms) -> Receipt {
  if @layers.get(name) is some(existing) {
    if existing.terms != terms { fail Refusal.layer_exists }
    return Receipt { layer: existing, is_repeat: true }
  }

  loaded = Layer(terms)
  @layers.insert(name, loaded)
  Receipt { layer: loaded }
}
