// Writes a selection in the notation that the parser reads.

must not panic

import ./parser { is_bare_name }
import ./selection { Pick, Selection, Term }
import ./span { Count, Range }

// The named picks come first. The ellipsis is only written if something follows it, or if there
// would be no text without it.
internal fn selection_text(selection: Selection) -> Text {
  var items = selection.named.map(named => "{name_text(named.name)}={pick_text(named.pick)}")
  items += selection.leading.map(term_text)
  if items.is_empty() or not selection.trailing.is_empty() { items.push("...") }
  items += selection.trailing.map(term_text)
  items.join(", ")
}

// Shapes and errors write their names with these too, so that a user can copy one into a selection.
internal fn name_text(name: Str) -> Text {
  if is_bare_name(name) { name } else { quoted_name(name) }
}

internal fn quoted_name(name: Str) -> Text { "\"{name.replace("\"", "\"\"")}\"" }

// An error calls an axis by its name, or by its number if it has none.
internal fn axis_label(axis: Count, name: Str?) -> Text {
  if name is some(text) { quoted_name(text) } else { "{axis}" }
}

fn term_text(term: Term) -> Text {
  match term {
    :pick(pick) => pick_text(pick)
    :new_axis => "newaxis"
    :empty_axis => "emptyaxis"
  }
}

fn pick_text(pick: Pick) -> Text {
  match pick {
    :index(index) => "{index}"
    :range(Range { start, stop, step: 1 }) => "{bound_text(start)}:{bound_text(stop)}"
    :range(Range { start, stop, step }) => "{bound_text(start)}:{bound_text(stop)}:{step}"
  }
}

fn bound_text(bound: Int?) -> Text {
  if bound is some(number) { "{number}" } else { "" }
}
