// The candidates that are waiting for their turn in a search. This is where the search's states are
// counted against its budget. See search.stet.

part of automaton

type Frontier {
  max_states: Size?,
  subsets: Subsets,
  queue: Heap<Candidate> = Heap(),

  // The states of the search, as a spot and the number of a subset, each with the fewest nodes that
  // it has been reached by.
  fewest_nodes: Map<(Spot, Size), big.Nat> = Map(),
  offered: ProofOnly<List<Offer>> = proof_only([]),
}

fn Frontier.offer(edit self, take candidate: Candidate, kept: Kept) fails OverBudget {
  proved require @is_valid(kept) and has_none_larger(kept, candidate.size())
  proved require @subsets.numbering.has_numbered(candidate.right)
  claim @subsets.numbering.has_numbered((old candidate).right)
  claim @subsets.is_grown_from(old @subsets)
  claim if succeeds { @is_valid(kept) and @max_states == old @max_states }
  claim if succeeds { @is_no_further_from_end(old self) }
  claim if fails OverBudget(over) {
    over.is_one_of(old @max_states, none)
      and old @max_states == @fewest_nodes.size
      and not @fewest_nodes.has(((old candidate).spot, (old candidate).right.number))
  }

  claim @offered == old @offered + [offer_of(old candidate)]
  claim every waiting in @queue.items() {
    waiting == old candidate or (old @queue).items().has(waiting)
  }

  key = (candidate.spot, candidate.right.number)
  @offered = proof_only(@offered + [offer_of(candidate)])
  fewest: read big.Nat? = @fewest_nodes.get(key)
  if fewest is some(nodes) and nodes.compare(candidate.node_count) <= 0 { return }
  if kept.makes_needless(candidate, edit @subsets) { return }
  if fewest is none and @max_states == @fewest_nodes.size { fail :states(@fewest_nodes.size) }

  @subsets.pin(candidate.right)
  @fewest_nodes[key] = candidate.node_count
  @queue.push(candidate, comes_first)
}

// Keeps the smallest candidate that's still needed, or returns false if there's none.
fn Frontier.move_next_to(edit self, edit kept: Kept) -> Bool {
  proved require @is_valid(kept)
  claim @is_valid(kept) and @offered == old @offered
  claim @subsets.has_same_sets(old @subsets)
  claim if result { @queue.size < (old @queue).size }
  claim (old kept).candidates.is_prefix_of(kept.candidates)
  claim kept.candidates.size == (old kept).candidates.size + if result { 1 } else { 0 }
  claim every offer in @offered {
    is_covered(offer, old kept)
      or (result and kept.candidates[kept.candidates.size - 1].size() <= offer.size)
  }

  claim every waiting in @queue.items() { (old @queue).items().has(waiting) }
  claim if result {
    (old @queue).items().has(kept.candidates[kept.candidates.size - 1])
  }

  while @queue.pop(comes_first) is some(candidate) {
    if not kept.makes_needless(candidate, edit @subsets) {
      kept.add(candidate)
      return true
    }
  }

  false
}

// Of two that are the same size, the one with fewer right states may make the other needless.
fn comes_first(a: Candidate, b: Candidate) -> Bool {
  claim result
    == (a.size() < b.size()
      or (a.size() == b.size() and a.right.set.ids.size < b.right.set.ids.size))

  (a.node_count.compare(b.node_count), a.right.set.ids.size) < (0, b.right.set.ids.size)
}
