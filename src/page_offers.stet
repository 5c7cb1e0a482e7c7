// Gathers the proposals for one new page from all their batches, and addresses each to its row.
import ./page { Link, Width, no_junction, page_bits, page_size }
import ./proposed_links { Proposal, Proposals, ends_in, proposed_at }
import ./road_map { max_junctions }
import ./rows { Entry, entry_of }

part proofs/page_offers

// A link that's proposed for one row of a page.
pub data Offer<W> { row: u32, via: u32, link: Link<W> }

pub spec fn Offer.entry<W: Width>(self) -> Entry { entry_of(@link, @via) }

// What's offered to a row, from the offer numbered `from` on.
pub spec fn offered<W: Width>(offers: [Offer<W>], row: Int, from: Int) -> [Entry] {
  decreases offers.size - from
  claim every entry in result {
    any at in max(from, 0)..offers.size { offers[at].row == row and offers[at].entry() == entry }
  }

  claim from < 0
    or every at in from..offers.size { offers[at].row != row or result.has(offers[at].entry()) }

  if not 0 <= from < offers.size { return [] }
  (if offers[from].row == row { [offers[from].entry()] } else { [] })
    + offered(offers, row, from + 1)
}

// Returns what's proposed for a range of nodes, the first of which starts a new page. With no
// `new_numbers`, the nodes keep their own.
pub inline fn offers_for<W: Width>(
  proposals: [Proposals<W>],
  first: Int,
  end: Int,
  new_numbers: [u32]?,
) -> List<Offer<W>> {
  proved require are_distinct(new_numbers), 0 <= first <= end <= max_junctions
  claim every node in first..end {
    number_of(new_numbers, node) == no_junction
      or offers_at(result, new_numbers, first, node)
        == with_numbers(proposed_at(proposals, node), new_numbers)
  }

  var offers = List<Offer<W>>()
  for index in first >> page_bits..end.ceil_div(page_size) {
    invariant every node in first..end {
      number_of(new_numbers, node) == no_junction
        or offers_at(offers, new_numbers, first, node)
          == if node < index * page_size {
            with_numbers(proposed_at(proposals, node), new_numbers)
          } else {
            []
          }
    }

    (low, high) = (max(first, index * page_size), min(end, (index + 1) * page_size))
    spec earlier = offers
    spec var seen: [Proposal<W>] = []
    for count, batch in proposals {
      invariant has_offered(offers, earlier, new_numbers, first, low, high, seen)
      invariant every node in low..high {
        ends_in(seen, node) == proposed_at(proposals[..count], node)
      }

      offers.reserve(2 * batch.by_page[index].size)
      for done, proposal in batch.by_page[index] {
        spec middle = offers
        add_offers(edit offers, proposal, new_numbers, first, low, high)
        proof offers_more(
          offers,
          middle,
          earlier,
          new_numbers,
          first,
          low,
          high,
          seen + batch.by_page[index][..done],
          [proposal],
        )
      }

      spec seen = seen + batch.by_page[index]
    }
  }

  offers
}

// Offers a proposal to those of its ends that are from `low` up to `high`.
inline fn add_offers<W: Width>(
  edit offers: List<Offer<W>>,
  proposal: Proposal<W>,
  new_numbers: [u32]?,
  first: Int,
  low: Int,
  high: Int,
) {
  proved require are_distinct(new_numbers)
  claim has_offered(offers, old offers, new_numbers, first, low, high, [proposal])

  Proposal { from, via, link } = proposal
  base = new_number(new_numbers, u32(first))
  (near, far) = (new_number(new_numbers, from), new_number(new_numbers, link.to))
  if low <= from < high {
    add_offer(edit offers, Offer { row: near - base, via, link: Link { ..link, to: far } })
  }

  if low <= link.to < high {
    add_offer(edit offers, Offer { row: far - base, via, link: Link { ..link, to: near } })
  }

  prove every node in 0..max_junctions { ends_in([proposal], node) == proposal.at(node) }
}

inline fn add_offer<W: Width>(edit offers: List<Offer<W>>, offer: Offer<W>) {
  claim every row: Int {
    offered(offers, row, 0)
      == offered(old offers, row, 0) + if offer.row == row { [offer.entry()] } else { [] }
  } by {
    one_more_offer(old offers, offer, row, 0)
  }

  offers.push(offer)
}

inline fn new_number(new_numbers: [u32]?, node: u32) -> u32 {
  if new_numbers is some(numbers) { numbers[node] } else { node }
}
