// The rules that every saved change has to keep, whichever code makes it.
part of desk

pub Desk is saved_state.Stored {
  // This runs after every change, and nothing is saved if a rule is broken. `keeps_rule` and
  // `guard_rule` check a rule alike, and differ only in how it's proved:
  // - A `keeps_rule` is proved on the next line, of every change to any saved rows at all.
  // - A `guard_rule` only holds if the rows agreed before the change (`is_valid`), which can't be
  //   known of data from an earlier version. So it's proved at the end, on that condition.
  fn rules(before: Desk, after: Desk, edit tx: saved_state.Tx) {
    terms_are_fixed = after.accounts.all_changes(before.accounts, (_, was, now) => {
      was is none or was?.layer.terms == now?.layer.terms
    })

    kept_terms = tx.keeps_rule("a layer is never removed or given other terms", terms_are_fixed)
    proved require kept_terms

    entries_are_kept = after.entries.all_changes(before.entries, (_, was, now) => {
      original = was else return true
      now == Entry { ..original, is_reversed: true }
    })

    kept_entries = tx.keeps_rule("an entry only changes by being reversed", entries_are_kept)
    proved require kept_entries

    recoveries_match = after.entries.totals_match(
      before.entries,
      key: entry => entry.layer,
      amount: entry => if entry.is_reversed { 0 } else { entry.split.paid },
      totals: after.accounts,
      totals_before: before.accounts,
      total: account => account.layer.recovered,
    )
    kept_recoveries = tx.keeps_rule("a layer has paid the sum of its entries", recoveries_match)
    proved require kept_recoveries

    premiums_match = after.entries.totals_match(
      before.entries,
      key: entry => entry.layer,
      amount: entry => if entry.is_reversed { 0 } else { entry.split.premium },
      totals: after.accounts,
      totals_before: before.accounts,
      total: account => account.layer.premium(),
    )
    tx.guard_rule("a layer's premium is the sum of its entries'", premiums_match)

    lone_losses_keep_terms = after.entries.all_changes(before.entries, ((name, _), was, now) => {
      entry = now else return true
      if was is not none or entry.event is not none { return true }
      terms = after.accounts.get(name)?.layer.terms else return false
      terms.allows(entry.loss, entry.split.retained, entry.split.paid)
    })

    kept_lone_losses =
      tx.keeps_rule("an unnamed event keeps to the retention and the cap", lone_losses_keep_terms)
    proved require kept_lone_losses

    events_keep_terms = after.events.all_changes(before.events, ((name, _), _, now) => {
      event = now else return true
      after.accounts.get(name) is some(account) and event.keeps_to(account.layer.terms)
    })

    tx.guard_rule("a named event keeps to the retention and the cap", events_keep_terms)

    // These never run. They're proved of every change, apart from tests that break a rule on
    // purpose.
    if not tx.skips_proof {
      proved require if before.is_valid() { after.is_valid() }
      proved require if before.is_valid() { premiums_match }
      proved require if before.is_valid() { events_keep_terms }
      proved require after.follows(before)
      proved require after.adds_no_spelling(before)
    }
  }
}

// Whether each event that's new since `before` differs by more than letter case from the others on
// its layer. Data from an earlier version may have two spellings already.
spec fn Desk.adds_no_spelling(self, before: Desk) -> Bool {
  every name: LayerName, started: EventName, other: EventName {
    if before.events.row((name, started)) is none
        and @events.row((name, started)) is not none
        and @events.row((name, other)) is not none
        and started.equals_no_case_ascii(other) {
      started == other
    }
  }
}
