// Decides which sets of partly read nodes are pinned while a tree is checked. A node may have a new
// set after each child, which would be too many to pin them all.

import ./id_set { IdSet }

// Such sets are pinned until they have this many states, and later ones are stored briefly.
const states_to_pin = 4_000_000

// They make way for others once this many have been worked out. If that came much sooner, many
// nodes that each need a little more than there's room for would each have to start from nothing.
const states_to_start_again = 8 * states_to_pin

pub type Ration {
  // The sets that were pinned under this ration.
  pub readonly pinned: List<Frozen<IdSet>> = [],

  // The states in those, and in the sets that have been worked out since it filled up.
  state_count: Int = 0,
}

pub fn Ration.new() -> Ration { Ration {} }

pub fn Ration.is_full(self) -> Bool { @state_count >= states_to_pin }

// Whether its sets should now be unpinned, and a new ration begun.
pub fn Ration.is_over(self) -> Bool { @state_count > states_to_start_again }

// Counts a set that's about to be pinned, or that had to be worked out once the ration was full.
internal fn Ration.count(edit self, set: Frozen<IdSet>) {
  proved require not @is_over()

  if not @is_full() { @pinned.push(set) }
  @state_count += set.ids.size
}

test "a ration pins sets until it's full, and is over once eight times as much has been counted" {
  set = Frozen.of(IdSet.of(List.filled_by(states_to_pin / 100, id => Size(id))))
  var ration = Ration(), counted = 0
  while not ration.is_over() {
    expect ration.is_full() == (counted >= 100)
    ration.count(set)
    counted += 1
  }

  expect counted == 801 and ration.pinned.size == 100
}
