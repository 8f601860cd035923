// Shows that what's safe to drop depends only on which headings they are.
part of heading_meaning

// The order in which the headings were found doesn't matter.
pub proof fn stays_safe(
  master: Master,
  outcome: Outcome,
  listing: Listing,
  dropped: Set<NumberId>,
) {
  require drops_safely(master, outcome, listing), dropped == listing.dropped
  claim drops_safely(master, outcome, Listing { ..listing, dropped })

  prove every id: NumberId { dropped.has(id) == listing.dropped.has(id) }
  prove every at, _ in master.numbers {
    is_in_copy(master, outcome, Listing { ..listing, dropped }, at)
      == is_in_copy(master, outcome, listing, at)
  }
}
