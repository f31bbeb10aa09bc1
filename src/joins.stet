// Chooses which kept nodes a search has to give which kept trees. See search.stet.
//
// Thousands of trees may have one left state, and thousands of nodes may take a child with it. Most
// of those nodes can't tell most of those trees apart, so joining every pair would be a waste. The
// same goes for many nodes at one left prefix, and the many trees that can come next.
//
// So of a prefix and a state that it can take, the one that has more such links is the *hub*. The
// candidates there are its *members*, and those at the other are its *readers*. A reader's *view*
// of a member is the part of the member's right set that matters when the two are joined. Once they
// have been, the reader doesn't need any later member that has all of that view. Readers with the
// same views skip a member together.

part proofs/joins

import ./candidates { Candidate, Kept, Spot }
import ./id_set { IdSet, are_below }
import ./numbering { is_stored }
import ./rule_index { PrefixId, RuleIndex }
import ./subsets { Subsets }
import ./transition { State, has_states_below }

// Views take time and memory, and may save nothing. So a reader's views may take one word for every
// few members that its hub has, up to a limit. A view takes a word, and another for each id.
const members_per_word = 4
const most_words = 128

// Skipping no more members than this is quick enough to do again.
const short_way = 128

// A reader with no views is given every member.
type Views = List<IdSet>

// A hub's readers, by their views. Here a candidate is given by its position in `Kept.candidates`.
type Groups = Map<Views, List<Size>>

// The last member that a reader with these views can skip after this one, if that's a long way.
type Shortcuts = Map<(Size, Views), Size>

pub type Joins {
  pub readonly hubs: Hubs,
  readers: Map<Spot, Groups> = Map(),
  shortcuts: Shortcuts = Map(),
}

// The hubs that are read from each state and from each prefix.
pub type Hubs { by_state: List<List<PrefixId>>, by_prefix: List<List<State>> }

fn Hubs.new(left: RuleIndex, state_count: Size) -> Hubs {
  proved require has_states_below(left.rules, state_count)
  claim result.are_for(left)

  continued = left.continued_by(state_count)
  prove every at: PrefixId, state: State {
    left.takes(at, state) == (state < state_count and continued[state].has(at))
  }

  state_links = continued.map(links => links.size)
  prefix_links = left.prefixes.map(prefix => prefix.next.size)
  Hubs {
    by_state: continued.map(links => keys_with(links.size + 1, links, prefix_links)),
    by_prefix: left.prefixes.map(prefix => keys_with(prefix.next.size, prefix.next, state_links)),
  }
}

// Returns the keys of `links` that have at least this many links of their own.
fn keys_with(fewest: Int, links: Map<Size, PrefixId>, link_counts: [Int]) -> List<Size> {
  proved require every key, _ in links { key < link_counts.size }
  claim every key: Size {
    result.has(key) == (links.has(key) and link_counts[key] >= fewest)
  }

  links.keys().filter(key => link_counts[key] >= fewest)
}

fn Hubs.of(self, spot: Spot) -> List<Spot> {
  claim every hub: Spot { result.has(hub) == @has(spot, hub) }

  match spot {
    :state(state) if state < @by_state.size => @by_state[state].map(at => Spot.prefix(at))
    :prefix(at) if at < @by_prefix.size => @by_prefix[at].map(state => Spot.state(state))
    else => []
  }
}

pub spec fn Hubs.has(self, spot: Spot, hub: Spot) -> Bool {
  match spot {
    :state(state) => hub is :prefix(at) and state < @by_state.size and @by_state[state].has(at)
    :prefix(at) => hub is :state(state) and at < @by_prefix.size and @by_prefix[at].has(state)
  }
}

// Whether each link has a hub at one end, and no other spot is read.
pub spec fn Hubs.are_for(self, left: RuleIndex) -> Bool {
  every a: Spot, b: Spot { are_linked(left, a, b) == (@has(a, b) or @has(b, a)) }
}

internal fn Joins.new(left: RuleIndex, state_count: Size) -> Joins {
  proved require has_states_below(left.rules, state_count)
  claim result.hubs.are_for(left)

  Joins { hubs: Hubs(left, state_count) }
}

// Takes note of the newest candidate, and returns the earlier ones that it has to be joined with.
internal fn Joins.add(edit self, newest: Size, kept: Kept, edit subsets: Subsets) -> List<Size> {
  spec right = (old subsets).index
  spec all = kept.candidates

  proved require newest == all.size - 1 and @is_valid(subsets.index, all, newest)
  proved require have_right_sets(all, subsets)
  claim subsets.has_same_sets(old subsets) and identical(@hubs, old @hubs)
  claim @is_valid(right, all, all.size)
  claim every other in result {
    other < all.size
      and (@hubs.has(all[other].spot, all[newest].spot)
        or @hubs.has(all[newest].spot, all[other].spot))
  }

  claim every other in 0..newest {
    if @hubs.has(all[other].spot, all[newest].spot) {
      result.has(other) or can_skip(right, all, other, newest)
    }
  }

  claim every other in 0..all.size {
    if @hubs.has(all[newest].spot, all[other].spot) {
      result.has(other) or can_skip(right, all, newest, other)
    }
  }

  spot = kept.candidates[newest].spot
  var partners = List<Size>()
  if edit @readers.get(spot) is some(groups) {
    partners = add_member(edit groups, newest, kept, edit subsets)
  }

  spec readers = partners
  hubs = @hubs.of(spot)
  for done, hub in hubs {
    invariant subsets.has_same_sets(old subsets) and are_shortcuts(@shortcuts, all)
    invariant every each: Spot {
      @has_readers(
        right,
        all,
        each,
        if hubs[..done].has(each) { all.size } else { newest },
        all.size,
      )
    }

    invariant readers.is_prefix_of(partners)
    invariant every other in partners {
      readers.has(other) or (other < all.size and hubs.has(all[other].spot))
    }

    invariant every other in 0..all.size {
      if hubs[..done].has(all[other].spot) {
        partners.has(other) or can_skip(right, all, newest, other)
      }
    }

    (needed, views) = read_members(newest, hub, kept, edit @shortcuts, edit subsets)
    add_reader(edit @readers.get_or_insert(hub, Map()), views, newest)
    partners.append(needed)
  }

  partners
}

fn add_reader(edit groups: Groups, views: Views, reader: Size) {
  claim every each: Views, other: Size {
    is_in(groups, each, other)
      == (is_in(old groups, each, other) or (each == views and other == reader))
  }

  groups.get_or_insert(views, []).push(reader)
}

// Returns the readers that need a new member, and groups them by their new views.
fn add_member(edit groups: Groups, member: Size, kept: Kept, edit subsets: Subsets) -> List<Size> {
  spec right = (old subsets).index
  spec all = kept.candidates

  proved require member < all.size and have_right_sets(all, subsets)
  proved require have_views(subsets.index, all, all[member].spot, member, groups)
  claim subsets.has_same_sets(old subsets)
  claim have_views(right, all, all[member].spot, member + 1, groups)
  claim every reader: Size { has_reader(groups, reader) == has_reader(old groups, reader) }
  claim every reader in result { has_reader(old groups, reader) }
  claim every reader: Size {
    if has_reader(old groups, reader) { result.has(reader) or can_skip(right, all, reader, member) }
  }

  count = kept.positions_at(kept.candidates[member].spot).size
  needing = remove_needing(edit groups, kept.candidates[member])
  spec staying = groups
  for done, (views, reader) in needing {
    invariant subsets.has_same_sets(old subsets)
    invariant have_views(right, all, all[member].spot, member + 1, groups)
    invariant every other: Size {
      has_reader(groups, other)
        == (has_reader(staying, other) or any each in needing[..done] { each.1 == other })
    }

    add_reader(edit groups, views_after(views, reader, member, count, kept, edit subsets), reader)
  }

  needing.map(each => each.1)
}

// Removes and returns each reader that can't skip this member, with its views.
fn remove_needing(edit groups: Groups, member: Candidate) -> List<(Views, Size)> {
  claim every views: Views, reader: Size {
    is_in(groups, views, reader) == (is_in(old groups, views, reader) and has_a_view(member, views))
  }

  claim every views: Views, reader: Size {
    result.has((views, reader))
      == (is_in(old groups, views, reader) and not has_a_view(member, views))
  }

  var removed = List<(Views, Size)>()
  for views, readers in groups {
    invariant every each: Views, reader: Size {
      removed.has((each, reader))
        == (not _rest.has(each) and is_in(groups, each, reader) and not has_a_view(member, each))
    }

    if not has_a_view(member, views) { removed.append(readers.map(reader => (views, reader))) }
  }

  groups.retain((views, _) => has_a_view(member, views))
  removed
}

// Returns the members of a hub that a new reader needs, and its views of them.
fn read_members(
  reader: Size,
  hub: Spot,
  kept: Kept,
  edit shortcuts: Shortcuts,
  edit subsets: Subsets,
) -> (List<Size>, Views) {
  spec right = (old subsets).index
  spec all = kept.candidates

  proved require reader < all.size and have_right_sets(all, subsets)
  proved require are_shortcuts(shortcuts, all)
  claim subsets.has_same_sets(old subsets) and are_shortcuts(shortcuts, all)
  claim are_views(right, all, reader, hub, all.size, result.1)
  claim every member in result.0 { member < all.size and all[member].spot == hub }
  claim every member in 0..all.size {
    if all[member].spot == hub { result.0.has(member) or can_skip(right, all, reader, member) }
  }

  members = kept.positions_at(hub)
  var needed = List<Size>(), views = List<IdSet>(), done: Size = 0
  while members.get(done) is some(member) {
    // Each view is of an earlier member, which is no larger than those that it lets the reader
    // skip.
    invariant are_views(right, all, reader, hub, members.get(done) else all.size, views)
    invariant every i in 0..done {
      needed.has(members[i]) or can_skip(right, all, reader, members[i])
    }

    decreases members.size - done

    needed.push(member)
    done += 1
    views = views_after(views, reader, member, done, kept, edit subsets)
    if not views.is_empty() { done = skip_from(done, members, views, kept, edit shortcuts) }
  }

  (needed, views)
}

// Returns where the first of a hub's members from `start` on is that has none of the views.
fn skip_from(
  start: Size,
  members: [Size],
  views: Views,
  kept: Kept,
  edit shortcuts: Shortcuts,
) -> Size {
  proved require 0 < start <= members.size and any hub: Spot { members == kept.positions_at(hub) }
  proved require are_shortcuts(shortcuts, kept.candidates)
  claim are_shortcuts(shortcuts, kept.candidates) and start <= result <= members.size
  claim every i in start..result { has_a_view(kept.candidates[members[i]], views) }

  key = (members[start - 1], views)
  var end = start
  if shortcuts.get(key) is some(last) { end += members[start..].partition_point(at => at <= last) }
  while end < members.size and has_a_view(kept.candidates[members[end]], views) { end += 1 }
  if end - start > short_way { shortcuts[key] = members[end - 1] }
  end
}

fn has_a_view(member: Candidate, views: Views) -> Bool {
  claim result == any view in views {
    every id in view.ids { member.right.set.ids.has(id) }
  }

  views.any(view => member.right.set.has_all(view))
}

// Returns a reader's views once it has been given the last of its hub's first `count` members. If
// they grow too large it drops them, and tries again when the hub has doubled.
fn views_after(
  take views: Views,
  reader: Size,
  member: Size,
  count: Size,
  kept: Kept,
  edit subsets: Subsets,
) -> Views {
  spec all = kept.candidates

  proved require reader < all.size and member < all.size and have_right_sets(all, subsets)
  proved require are_views(subsets.index, all, reader, all[member].spot, member, views)
  claim subsets.has_same_sets(old subsets)
  claim are_views(subsets.index, all, reader, all[member].spot, member + 1, result)

  limit = min(count / members_per_word, most_words)
  has_doubled = count.is_power_of_two()
  if limit < 2 or (views.is_empty() and not has_doubled) { return [] }

  (own, other) = (kept.candidates[reader].right, kept.candidates[member].right)
  if other.is_large() { return views }
  views.push(match kept.candidates[reader].spot {
    :prefix(_) => subsets.states_taken(own, other)
    :state(_) => subsets.index.prefixes_taking(other.set.value, own.set.value)
  })

  if views.sum(view => i128(view.ids.size) + 1) <= limit { views } else { [] }
}
