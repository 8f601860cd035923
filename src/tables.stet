// The rule for tabs: leaving something out never moves a value to another column of a table.
// - A gap that parts two cells is never lost to a cut, even if there's a gap on the other side.
// - Punctuation doesn't close up out of its own cell.
// - Nor does it close up to the line above, if that would take the later cells of its row into
//   other columns, or into another row of several cells.
//
// A tab that has nothing after it on its line holds no value in place, and goes as a space would.
part of layout

// A tab that comes straight after a line break is only an indent.
fn Gap.parts_cells(self) -> Bool { @line_breaks == 0 and @spaces.has('\t') }

// Whether this seam's white space, which is `gap`, mustn't close up.
fn Seam.holds_cells_in_place(self, gap: Gap) -> Bool {
  if @starts_new_cell() { return true }
  starts_line = gap.line_breaks > 0 or @text.is_empty()
  starts_line and has_later_cell(@after) and not ends_with_lone_cell(@text, gap.spaces.count("\t"))
}

fn Seam.starts_new_cell(self) -> Bool {
  for at, token in reverse @between {
    :gap(gap) = token else continue
    is_indent = gap.line_breaks > 0 or (at == 0 and @text.is_empty())
    if is_indent { break }
    if gap.parts_cells() { return true }
  }

  false
}

// Whether anything is printed after a tab, before the line ends.
fn has_later_cell(tokens: [Token]) -> Bool {
  var is_after_tab = false
  for token in tokens {
    match token {
      :gap(gap) if gap.line_breaks > 0 => break
      :gap(gap) if gap.parts_cells() => is_after_tab = true
      :words(words) if words.has('\t') => return true
      else => if is_after_tab and token.is_visible() { return true }
    }
  }

  false
}

// Whether a text's last line prints just one cell, which has `column` tabs before it.
fn ends_with_lone_cell(text: Str, column: Int) -> Bool {
  (before, after) = text.cut_last('\n')
  line = after else before
  line.count("\t") == column and not line.trim().has('\t')
}
