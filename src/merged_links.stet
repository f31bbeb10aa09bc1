// The links from all the prefixes in a large set, merged so that a child with few states needn't be
// tried at each of them.

import ./cache { Cache, words_per_entry }
import ./id_set { IdSet, are_below }
import ./numbering { Subset, is_stored }
import ./rule_index { PrefixId, RuleIndex }
import ./transition { State }

// For each state, the prefixes that it leads to from any of several others.
pub type Links = Map<State, List<PrefixId>>

// By the number of a set of prefixes, its links, or else the work to do before they're worth it.
pub type MergedLinks {
  known: Cache<Size, Frozen<Links>> = Cache.new(),
  work_before_merging: Map<Size, i128> = Map(),
}

pub spec fn has_link(links: Links, state: State, next: PrefixId) -> Bool {
  links.get(state) is some(listed) and listed.has(next)
}

pub spec fn are_links_from(links: Links, index: RuleIndex, prefixes: [PrefixId]) -> Bool {
  every state: State, next: PrefixId {
    has_link(links, state, next) == any at in prefixes {
      at < index.prefixes.size and index.prefixes[at].next.get(state) == next
    }
  }
}

pub spec fn MergedLinks.agree_with(self, index: RuleIndex, stored: [Subset]) -> Bool {
  every node, links in @known.entries {
    node < stored.size and are_links_from(links.value, index, stored[node].set.ids)
  }
}

pub fn MergedLinks.new() -> MergedLinks { MergedLinks {} }

// Returns a node's links, or none if it's better to try this child at each prefix. They're only
// merged once trying children that way has cost about as much.
internal fn MergedLinks.for_child(
  edit self,
  index: RuleIndex,
  node: Subset,
  child: Subset,
  room: Int,
  stored: ProofOnly<List<Subset>>,
) -> Frozen<Links>? {
  proved require @agree_with(index, stored) and is_stored(node, stored)
  proved require are_below(node.set.ids, index.prefixes.size) and room >= 0
  claim @agree_with(index, stored)
  claim if result is some(links) { are_links_from(links.value, index, node.set.ids) }

  prefixes = node.set.ids
  if not node.is_large() or child.set.ids.size >= prefixes.size { return none }
  if @known.entries.get(node.number) is some(known) { return known }

  link_count = prefixes.sum(at => i128(index.prefixes[at].next.size))
  edit work = @work_before_merging.get_or_insert(node.number, words_per_entry * link_count)
  if work > 0 {
    work -= prefixes.size
    return none
  }

  // If these are forgotten, merging them has to be earned again.
  _ = @work_before_merging.swap_remove(node.number)
  links = Frozen.of(links_from(index, node.set.value))
  @known.put(node.number, links, room, words: words_per_entry * links.size + link_count)
  links
}

fn links_from(index: RuleIndex, prefixes: IdSet) -> Links {
  proved require are_below(prefixes.ids, index.prefixes.size)
  claim are_links_from(result, index, prefixes.ids)

  var links = Map<State, List<PrefixId>>()
  for done, at in prefixes.ids {
    invariant are_links_from(links, index, prefixes.ids[..done])

    spec before = links
    prefix = index.prefixes[at]
    for state, next in prefix.next {
      invariant every each: State, to: PrefixId {
        has_link(links, each, to)
          == (has_link(before, each, to) or (not _rest.has(each) and prefix.next.get(each) == to))
      }

      links.get_or_insert(state, []).push(next)
    }
  }

  links
}

// The same as `RuleIndex.advance`, from the prefixes whose links these are.
pub fn follow_links(links: Links, child: IdSet) -> IdSet {
  claim every next: PrefixId {
    result.ids.has(next) == any state in child.ids { has_link(links, state, next) }
  }

  var reached = List<PrefixId>()
  for state in child.ids {
    if links.get(state) is some(listed) { reached.extend(listed) }
  }

  IdSet.of(reached)
}
