// LOAD, which adds a layer.
part of desk

pub fn Desk.load(edit self, name: LayerName, terms: Terms) -> Receipt {
  spec was = (old @accounts).row(name)

  // A new layer is always accepted, with all of its cover. One that's there already is left alone.
  claim if was is some(account) {
    identical(self, old self)
      and if account.layer.terms == terms {
        succeeds and result == Receipt { account, is_repeat: true }
      } else {
        fails Refusal.layer_exists
      }
  } else {
    succeeds and result == Receipt { account: Account { layer: Layer(terms) } }
  }

  claim if succeeds { @accounts.row(name) == result.account }

  claim identical(@entries, old @entries) and identical(@events, old @events)
  claim every other: LayerName {
    if other != name { @accounts.row(other) == (old @accounts).row(other) }
  }

  claim if (old self).is_valid() { @is_valid() }

  spec before = self
  if @accounts.get(name) is some(existing) {
    if existing.layer.terms != terms { fail Refusal.layer_exists }
    return Receipt { account: existing, is_repeat: true }
  }

  account = Account { layer: Layer(terms) }
  @accounts.insert(name, account)
  proof loading_keeps_valid(before, self, name, account)
  Receipt { account }
}
