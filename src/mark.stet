// How many of a node's children one child in a rule stands for.
pub table Mark | spelling: Str | may_be_absent: Bool | may_repeat: Bool {
  one          | ""            | false               | false
  optional     | "?"           | true                | false
  any_number   | "*"           | true                | true
  one_or_more  | "+"           | false               | true
}

pub fn mark_at(marks: [Mark], position: Size) -> Mark {
  if position < marks.size { marks[position] } else { :one }
}

// Whether there's a mark for each of `count` children, or no marks if all would be `:one`.
pub spec fn are_tidy(marks: [Mark], count: Size) -> Bool {
  marks.size == 0 or (marks.size == count and any mark in marks { mark != :one })
}

pub spec fn are_same_marks(a: [Mark], b: [Mark], count: Size) -> Bool {
  every i in 0..count { mark_at(a, i) == mark_at(b, i) }
}

// Equal rules have equal lists of marks once they're tidied.
pub fn tidied(marks: [Mark], count: Size) -> List<Mark> {
  claim are_same_marks(result, marks, count) and are_tidy(result, count)

  if marks.first_items(count).all(mark => mark == :one) { return [] }
  List.filled_by(count, i => mark_at(marks, i))
}
