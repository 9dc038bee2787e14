// Every accepted change leaves a receipt, under the revision that it was applied to, so that its
// duplicate can be confirmed. A late stop's duplicate doesn't name that revision, so stops.stet has
// a second kind.
part of state

const max_receipts = 10_000

// The revision that this very request made, if it has been accepted before.
pub fn State.revision_made_by(self, change: Change, request: Fingerprint) -> Int? {
  claim result == @receipt_for(change, request)

  if @receipts.get(change.revision)?.request == request { return change.revision + 1 }
  @made_by_stop(request)
}

fn forget_before(edit receipts: store.Table<Int, Receipt>, first: Int) {
  claim every revision: Int {
    receipts.row(revision) == if revision < first { none } else { (old receipts).row(revision) }
  }

  expired = receipts.keys_in(:before(first))
  for at, revision in expired {
    invariant every each: Int {
      receipts.row(each) == if expired[..at].has(each) { none } else { (old receipts).row(each) }
    }

    receipts.remove(revision)
  }
}

// The request that was applied to this revision, if that's still known.
pub spec fn State.applied_to(self, revision: Int) -> Fingerprint? {
  @receipts.row(revision)?.request
}

// The revision that this request made, according to its receipt.
pub spec fn State.receipt_for(self, change: Change, request: Fingerprint) -> Int? {
  if @applied_to(change.revision) == request { change.revision + 1 } else { @stop_receipt(request) }
}

// Whether the request got its own receipt and no other, and just the last 10,000 are kept.
spec fn State.adds_receipt(self, before: State, request: Fingerprint) -> Bool {
  @applied_to(before.revision) == request and every earlier: Int {
    if earlier <= before.revision - 10_000 {
      @applied_to(earlier) is none
    } else if earlier != before.revision {
      @applied_to(earlier) == before.applied_to(earlier)
    }
  }
}
