// A name and a number of children. `f(x)` and `f(x, y)` have different symbols.
pub data Symbol {
  name: Text,
  arity: Size,

  // Whether it also stands for this name with any larger number of children.
  or_more: Bool = false,
}

// This leaves out `or_more` unless it's set, so that an alphabet which doesn't use it doesn't show
// it.
pub Symbol is Shown {
  fn text(self) -> Text {
    in_list = "{[@name]}"  // A name is quoted in a list as it is in a record.
    quoted = in_list.trim_prefix("[").trim_suffix("]")
    "Symbol \{ name: {quoted}, arity: {@arity}{if @or_more { ", or_more: true" } else { "" }} }"
  }
}
