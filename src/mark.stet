// How many of a node's children one child in a rule stands for.
pub table Mark | spelling: Str | may_be_absent: Bool | may_repeat: Bool {
  one          | ""            | false               | false
  optional     | "?"           | true                | false
  any_number   | "*"           | true                | true
  one_or_more  | "+"           | false               | true
}

pub fn mark_at(marks: [Mark], position: Size) -> Mark {
  if position < marks.size { marks[position] } else { :one }
}

// Returns a mark for each of `count` children, or no marks if all would be `:one`. So equal rules
// have equal lists.
pub fn tidied(marks: [Mark], count: Size) -> List<Mark> {
  claim every i in 0..count { mark_at(result, i) == mark_at(marks, i) }
  claim result.size == if every i in 0..count { mark_at(marks, i) == :one } { 0 } else { count }

  if marks.first_items(count).all(mark => mark == :one) { return [] }
  List.filled_by(count, i => mark_at(marks, i))
}
