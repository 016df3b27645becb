// The repair at startup, of data on which an earlier version left a reversed entry as the latest.
part of desk

// The layers whose `latest` has been reversed. Only an earlier version leaves one like that.
pub fn Desk.layers_with_reversed_latest(self) -> List<LayerName> {
  claim every name: LayerName {
    result.has(name) == (@accounts.row(name)?.latest is some(latest) and not @stands(name, latest))
  }

  @accounts.all().keys().filter(name => {
    latest = @accounts.get(name)?.latest else return false
    @entries.get((name, latest))?.is_reversed != false
  })
}

// Makes the layer's newest standing entry its latest.
pub fn Desk.restore_latest(edit self, name: LayerName) {
  spec was = (old @accounts).row(name)

  claim if @accounts.row(name)?.latest is some(latest) { @stands(name, latest) }
  claim every history: History {
    if (old self).links(name, was?.latest, history.references) {
      @accounts.row(name)?.latest == (old self).up_to_last_standing(name, history.references).last()
    }
  }

  // Nothing else changes.
  claim @accounts.row(name)?.layer == was?.layer
  claim identical(@entries, old @entries) and identical(@events, old @events)
  claim every other: LayerName {
    if other != name { @accounts.row(other) == (old @accounts).row(other) }
  }

  claim if (old self).is_valid() { identical(self, old self) }

  account = @accounts.get(name) else return
  latest = @newest_standing(name, account.latest)
  if latest != account.latest { @accounts.put(name, Account { ..account, latest }) }
}
