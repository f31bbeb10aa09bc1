// What it takes for a pair to be left unjoined: an earlier member does all that the later one
// would.

part of joins

// Whether a node at the first spot can take a child at the second.
pub spec fn takes(left: RuleIndex, node: Spot, child: Spot) -> Bool {
  node is :prefix(at) and child is :state(state) and left.takes(at, state)
}

pub spec fn are_linked(left: RuleIndex, a: Spot, b: Spot) -> Bool {
  takes(left, a, b) or takes(left, b, a)
}

// Whether this id in a member's right set leads anywhere when it's joined with the reader.
pub spec fn matters(right: RuleIndex, reader: Candidate, id: Size) -> Bool {
  if reader.spot is :prefix(_) {
    any at in reader.right.set.ids { right.takes(at, id) }
  } else {
    any state in reader.right.set.ids { right.takes(id, state) }
  }
}

// Whether these ids have all that matters to the reader of one of a hub's members before `limit`.
pub spec fn has_seen(
  right: RuleIndex,
  kept: [Candidate],
  reader: Size,
  hub: Spot,
  limit: Int,
  ids: [Size],
) -> Bool {
  reader < kept.size and limit <= kept.size and any member in 0..limit {
    kept[member].spot == hub and every id in kept[member].right.set.ids {
      if matters(right, kept[reader], id) { ids.has(id) }
    }
  }
}

pub spec fn can_skip(right: RuleIndex, kept: [Candidate], reader: Size, member: Size) -> Bool {
  member < kept.size
    and has_seen(right, kept, reader, kept[member].spot, member, kept[member].right.set.ids)
}

spec fn are_views(
  right: RuleIndex,
  kept: [Candidate],
  reader: Size,
  hub: Spot,
  limit: Int,
  views: Views,
) -> Bool {
  every view in views { has_seen(right, kept, reader, hub, limit, view.ids) }
}

// Whether it has taken note of the first `count` candidates.
pub spec fn Joins.is_valid(self, right: RuleIndex, kept: [Candidate], count: Int) -> Bool {
  are_shortcuts(@shortcuts, kept)
    and every hub: Spot { @has_readers(right, kept, hub, count, count) }
}

// Whether the hub has its readers before `count`, with views of its members before `limit`.
spec fn Joins.has_readers(
  self,
  right: RuleIndex,
  kept: [Candidate],
  hub: Spot,
  count: Int,
  limit: Int,
) -> Bool {
  count <= kept.size
    and (if @readers.get(hub) is some(groups) { have_views(right, kept, hub, limit, groups) })
    and every reader: Size {
      (@readers.get(hub) is some(groups) and has_reader(groups, reader))
        == (reader < count and @hubs.has(kept[reader].spot, hub))
    }
}

spec fn has_reader(groups: Groups, reader: Size) -> Bool {
  any views: Views { is_in(groups, views, reader) }
}

spec fn is_in(groups: Groups, views: Views, reader: Size) -> Bool {
  groups.get(views) is some(readers) and readers.has(reader)
}

spec fn have_views(
  right: RuleIndex,
  kept: [Candidate],
  hub: Spot,
  limit: Int,
  groups: Groups,
) -> Bool {
  every views: Views, reader: Size {
    if is_in(groups, views, reader) {
      reader < kept.size and are_views(right, kept, reader, hub, limit, views)
    }
  }
}

spec fn are_shortcuts(shortcuts: Shortcuts, kept: [Candidate]) -> Bool {
  every start, last in shortcuts {
    start.0 < kept.size and last < kept.size and every at in 0..last + 1 {
      if at > start.0 and kept[at].spot == kept[start.0].spot { has_a_view(kept[at], start.1) }
    }
  }
}

// Whether the right sets are stored, and a node's has only prefixes that exist.
pub spec fn have_right_sets(kept: [Candidate], subsets: Subsets) -> Bool {
  every candidate in kept {
    is_stored(candidate.right, subsets.numbering.stored)
      and if candidate.spot is :prefix(_) {
        are_below(candidate.right.set.ids, subsets.index.prefixes.size)
      }
  }
}
