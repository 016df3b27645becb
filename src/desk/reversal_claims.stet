// Nothing calls these functions. Each exists for its claim, which says something about reversals
// that `reverse_entry` can't say of itself.
part of desk

// The reversal of a loss that was just posted is never refused, and the account is then as it was:
// its capacity, its premium and its latest entry. So are its event's totals.
pub fn reversal_undoes_posting(
  edit desk: Desk,
  name: LayerName,
  reference: Reference,
  loss: PositiveCents,
  event: EventName?,
) -> Bool {
  proved require desk.is_valid()
  claim succeeds and result

  before = desk.accounts.get(name) else return true
  if desk.entries.has((name, reference)) { return true }

  totals_before = desk.totals(name, event)
  if loss > totals_before.room() or desk.has_similar_event(name, event) { return true }

  _ = desk.post(name, reference, loss, event)
  receipt = desk.reverse_entry(name, reference)
  receipt.account == before
    and desk.account(name) == before
    and desk.totals(name, event) == totals_before
}

// This is the same rule with any number of changes in between, on this layer or on others: `later`
// is any desk that could come after the posting. Reversing the loss as the latest entry there
// leaves the layer as it was before the posting, apart from older entries that paid nothing and
// have been reversed since.
pub fn reversal_undoes_posting_later(
  edit desk: Desk,
  edit later: Desk,
  name: LayerName,
  reference: Reference,
  loss: PositiveCents,
  event: EventName?,
) -> ProofOnly<Bool> fails nothing {
  claim result

  spec before = desk
  posting = desk.post(name, reference, loss, event) catch _ { return proof_only(true) }
  spec comes_later = before.is_valid() and later.is_valid() and later.follows(desk)
  spec before_reversal = later
  reversal = later.reverse_entry(name, reference) catch _ { return proof_only(true) }
  if posting.is_repeat or reversal.is_repeat { return proof_only(true) }

  spec was_latest = before_reversal.accounts.row(name)?.latest == reference
  proof {
    if comes_later and was_latest {
      follows_in_turn(before, desk, before_reversal)
      latest_decides_account(desk, before_reversal, name)
    }
  }

  proof_only(
    if comes_later and was_latest {
      before.accounts.row(name) is some(was)
        and reversal.account.layer == was.layer
        and (if was.latest is not some(previous) or later.stands(name, previous) {
          reversal.account.latest == was.latest
        })
        and later.only_lacks_unpaid_entries(before, name)
    }
  )
}

// No `panic` in a reversal can be reached.
pub fn reversal_never_panics(edit desk: Desk, name: LayerName, reference: Reference) {
  proved require desk.is_valid()
  claim never panics

  _ = desk.reverse_entry(name, reference)
}
