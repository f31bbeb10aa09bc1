import ./rule_index { RuleIndex }
import ./skips { Skips }

type Id = Size where it < 6

fn pinned(edit subsets: Subsets, ids: [Id]) -> Subset {
  subset = subsets.numbering.numbered(IdSet.of(ids.map(id => Size(id))))
  subsets.pin(subset)
  subset
}

test "a subset is found exactly when one was added" (added: List<List<Id>>, asked: List<Id>) {
  (index, accepting) = (RuleIndex([], Skips()), IdSet.of([]))
  var family = SetFamily.new(), subsets = Subsets(index, accepting)
  for ids in added { family.add(pinned(edit subsets, ids)) }
  set = pinned(edit subsets, asked)
  expect family.has_subset_of(set, edit subsets) == added.any(ids => ids.all(id => asked.has(id)))
}
