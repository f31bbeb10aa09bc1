// A growing list of sets, which can say quickly whether one of them is a subset of a given set.

import ./id_set { IdSet }

// Each set is filed under just one of its members. That's enough, since any superset has that
// member too.
pub type SetFamily {
  pub readonly sets: List<IdSet> = [],
  filed_under: Map<Size, List<Size>> = Map(),
  empty_at: Size? = none,
}

pub fn SetFamily.new() -> SetFamily { SetFamily {} }

pub fn SetFamily.add(edit self, take set: IdSet) {
  // The least used member keeps the lists short, even if some member is in every set.
  if set.ids.min_by(id => @filed_under.get(id)?.size else 0) is some(id) {
    @filed_under.get_or_insert(id, []).push(@sets.size)
  } else {
    @empty_at = @sets.size
  }

  @sets.push(set)
}

pub fn SetFamily.has_subset_of(self, set: IdSet) -> Bool {
  if @empty_at is not none { return true }
  for id in set.ids {
    filed = @filed_under.get(id) else continue
    if filed.any(at => set.has_all(@sets[at])) { return true }
  }

  false
}

type Id = Size where it < 6

test "a subset is found exactly when one was added" (added: List<List<Id>>, asked: List<Id>) {
  var family = SetFamily.new()
  for ids in added { family.add(IdSet.of(ids.map(id => Size(id)))) }
  expect family.has_subset_of(IdSet.of(asked.map(id => Size(id))))
    == added.any(ids => ids.all(id => asked.has(id)))
}
