// Why each row is offered just what was proposed for its node, in the same order.
part of page_offers

spec fn number_of(new_numbers: [u32]?, node: Int) -> Int {
  if new_numbers is some(numbers) { Int(numbers.get(node) else no_junction) } else { node }
}

spec fn with_numbers(entries: [Entry], new_numbers: [u32]?) -> [Entry] {
  if new_numbers is some(numbers) { rows.moved_all(entries, numbers) } else { entries }
}

// What a node has been offered, if the page starts with the node `first`.
spec fn offers_at<W: Width>(
  offers: [Offer<W>],
  new_numbers: [u32]?,
  first: Int,
  node: Int,
) -> [Entry] {
  offered(offers, number_of(new_numbers, node) - number_of(new_numbers, first), 0)
}

spec fn are_distinct(new_numbers: [u32]?) -> Bool {
  if new_numbers is some(numbers) { rows.is_one_to_one(numbers) }
}

// Whether the nodes that stay, from `low` up to `high`, have been offered `more`, and no others
// have been offered anything.
spec fn has_offered<W: Width>(
  offers: [Offer<W>],
  earlier: [Offer<W>],
  new_numbers: [u32]?,
  first: Int,
  low: Int,
  high: Int,
  more: [Proposal<W>],
) -> Bool {
  opaque
  every node in 0..max_junctions {
    number_of(new_numbers, node) == no_junction
      or offers_at(offers, new_numbers, first, node)
        == offers_at(earlier, new_numbers, first, node)
          + if low <= node < high { with_numbers(ends_in(more, node), new_numbers) } else { [] }
  }
}

proof fn offers_more<W: Width>(
  offers: [Offer<W>],
  middle: [Offer<W>],
  earlier: [Offer<W>],
  new_numbers: [u32]?,
  first: Int,
  low: Int,
  high: Int,
  first_few: [Proposal<W>],
  more: [Proposal<W>],
) {
  require has_offered(middle, earlier, new_numbers, first, low, high, first_few)
  require has_offered(offers, middle, new_numbers, first, low, high, more)
  claim has_offered(offers, earlier, new_numbers, first, low, high, first_few + more)
}

proof fn one_more_offer<W: Width>(offers: [Offer<W>], offer: Offer<W>, row: Int, from: Int) {
  require 0 <= from <= offers.size
  decreases offers.size - from
  claim offered(offers + [offer], row, from)
    == offered(offers, row, from) + if offer.row == row { [offer.entry()] } else { [] }

  if from < offers.size { one_more_offer(offers, offer, row, from + 1) }
}
