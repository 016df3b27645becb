// A stand-in for an earlier version, which src/main.tests installs for src/scenes/old_data.tests.
// It lives here because it needs the private tables. The tests of the desk are beside its parts.
import server/rules

// Reverses every layer's latest entry as the program of 8a010c5 did, which knew nothing of older
// entries that were reversed. None of them may name an event.
pub fn reverse_as_earlier_version(folder: Path) {
  with saved_state.Store = database.open_in(folder) {
    database.change(rules.no_caller(), (desk, tx) => {
      tx.skip_proof()
      for name in desk.accounts.all().keys() {
        var account = desk.account(name)
        reference = account.latest else continue
        entry = desk.entries.get((name, reference)) else panic("an entry is never removed")
        account.layer.take_back(entry.split)
        account.latest = entry.previous
        desk.entries.put((name, reference), Entry { ..entry, is_reversed: true })
        desk.accounts.put(name, account)
      }
    })
  }
}
