// The state of the editor, and what the user can do to it. This knows nothing about the screen.
import extra/tui { Editor, Event }
import ./draft { Draft }
import ./gaps { Gap }
import ./review { Review }

// The state is copied for each key, so what's large is Frozen.
pub type App {
  pub readonly draft: Frozen<Draft>,
  pub readonly review: Frozen<Review>,
  // The number of the claim that `editor` holds.
  pub readonly selected: Int,
  pub readonly editor: Editor,
  pub readonly is_editing: Bool = false,
  // What the last key did, or why it couldn't.
  pub notice: Text = "",
}

pub fn App.new(take draft: Draft) -> App {
  App {
    review: Frozen.of(Review.new(draft)),
    selected: 1,
    editor: Editor.with_text(draft.text(1), []),
    draft: Frozen.of(draft),
  }
}

// Returns the caret's offset in the selected claim's text.
pub fn App.caret(self) -> Size { @editor.before_cursor.size }

pub fn App.selected_gaps(self) -> [Gap] { @review.gaps[@selected - 1] }

// Puts the caret at the end of this claim.
pub fn App.select(edit self, number: Int) {
  @selected = number
  @editor = Editor.with_text(@draft.text(number), [])
  @is_editing = false
}

pub fn App.start_editing(edit self) { @is_editing = true }

pub fn App.stop_editing(edit self) { @is_editing = false }

// Gives a key or a paste to the editor, and returns false if it has no use for it.
pub fn App.send_to_editor(edit self, event: Event) -> Bool {
  if not @editor.handle_event(event) { return false }
  text = @editor.text()
  if text != @draft.text(@selected) {
    var changed = copy @draft.value
    changed.set_text(@selected, text)
    @set_draft(changed)
  }

  true
}

// `columns` is the width that the text is wrapped to.
pub fn App.move_caret_by_row(edit self, is_down: Bool, columns: Size) {
  _ = @editor.move_by_row(is_down, columns)
}

// Moves the caret to the next gap, going round to the first after the last.
pub fn App.go_to_next_gap(edit self) {
  var places = List<(Int, Size)>()
  for at, found in @review.gaps { places += found.map(gap => (at + 1, gap.span.start)) }
  here = (@selected, @caret())
  (number, offset) = places.first_where(place => place > here) else places.first() else {
    @notice = "There are no gaps."
    return
  }

  if number != @selected { @select(number) }
  @editor.set_cursor(offset)
}

fn App.set_draft(edit self, take draft: Draft) {
  @review = Frozen.of(Review.new(draft))
  @draft = Frozen.of(draft)
}
