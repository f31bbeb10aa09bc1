// What a frontier keeps true: no offer is lost, the smallest comes out first, and the offers end.

part of automaton

spec data Offer { spot: Spot, right: List<Size>, size: Int }

spec fn offer_of(candidate: Candidate) -> Offer {
  Offer { spot: candidate.spot, right: candidate.right.set.ids, size: candidate.size() }
}

spec fn is_covered(offer: Offer, kept: Kept) -> Bool {
  any candidate in kept.candidates {
    candidate.spot == offer.spot
      and candidate.size() <= offer.size
      and every id in candidate.right.set.ids { offer.right.has(id) }
  }
}

spec fn has_none_larger(kept: Kept, size: Int) -> Bool {
  every candidate in kept.candidates { candidate.size() <= size }
}

// Whether all that was offered is either covered or still in the queue.
spec fn Frontier.is_accounted_for(self, kept: Kept) -> Bool {
  (every key, nodes in @fewest_nodes {
    key.1 < @subsets.numbering.stored.size and @offered.has(Offer {
      spot: key.0,
      right: @subsets.numbering.stored[key.1].set.ids,
      size: nodes.value(),
    })
  })
    and every offer in @offered {
      is_covered(offer, kept) or any waiting in @queue.items() {
        waiting.spot == offer.spot
          and waiting.right.set.ids == offer.right
          and waiting.size() <= offer.size
      }
    }
}

// Whether candidates will go on being kept from smallest to largest.
spec fn Frontier.is_in_order(self, kept: Kept) -> Bool {
  is_heap(@queue.items(), comes_first)
    and every waiting in @queue.items() { has_none_larger(kept, waiting.size()) }
}

spec fn Frontier.has_sets_of(self, candidates: [Candidate]) -> Bool {
  every candidate in candidates { is_stored(candidate.right, @subsets.numbering.stored) }
}

spec fn Frontier.is_valid(self, kept: Kept) -> Bool {
  @is_accounted_for(kept)
    and @has_sets_of(kept.candidates)
    and @has_sets_of(@queue.items())
    and @is_in_order(kept)
    and if @max_states is some(limit) { @fewest_nodes.size <= limit }
}

// How many more states it may find. With no budget, only memory limits that.
spec fn Frontier.states_left(self) -> Int { (@max_states else Size.largest()) - @fewest_nodes.size }

// A limit on the turns that it can take without finding a state, since a known one is only queued
// again with fewer nodes.
spec fn Frontier.turns_left(self) -> Int {
  claim result >= 0

  @queue.items().size + @fewest_nodes.entry_list().sum(entry => entry.value.value())
}

spec fn Frontier.is_no_further_from_end(self, earlier: Frontier) -> Bool {
  @states_left() < earlier.states_left()
    or (@states_left() == earlier.states_left() and @turns_left() <= earlier.turns_left())
}
