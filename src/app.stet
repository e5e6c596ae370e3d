// The state of the editor, and what the user can do to it. This knows nothing about the screen.
import extra/tui { Editor, Event }
import ./chains
import ./draft { Draft }
import ./gaps { Gap }
import ./parts
import ./phrases { Offer }
import ./reordering { Request }
import ./review { Review }
import ./tokens

// The state is copied for each key, so what's large is Frozen.
pub type App {
  pub readonly draft: Frozen<Draft>,
  pub readonly review: Frozen<Review>,
  // The number of the claim that `editor` holds.
  pub readonly selected: Int,
  pub readonly editor: Editor,
  pub readonly is_editing: Bool = false,
  // The words of the selected claim that are highlighted, for as long as the user is marking.
  pub readonly offer: Offer? = none,
  pub shows_help: Bool = false,
  // What the last key did, or why it couldn't. Each starts a row of its own.
  pub notices: List<Text> = [],
  // Why the draft isn't in its file, for as long as that lasts.
  pub save_trouble: Text? = none,
  // The user has asked for an export, which main hasn't written yet.
  pub wants_export: Bool = false,
  past: List<Version> = [],
  future: List<Version> = [],
  // All that's typed in one visit to the editor is one step to undo.
  has_typed: Bool = false,
  // Which of the claim's gaps Tab went to, until the caret moves. Several can start at one place.
  visited_gap: Size? = none,
  // Where each mark that's been made since m starts, in its own claim. They're the last of `past`.
  mark_starts: List<Size> = [],
}
  // The gaps on the screen are never those of an earlier draft.
  claim identical(@review.value, Review.new(@draft.value))

// What undoing or redoing a step leads to. `redo_notices` are told whenever that step is redone.
data Version { draft: Frozen<Draft>, selected: Int, redo_notices: List<Text> = [] }

pub fn App.new(take draft: Draft) -> App {
  App {
    review: Frozen.of(Review.new(draft)),
    selected: 1,
    editor: Editor.with_text(draft.text(1), []),
    draft: Frozen.of(draft),
  }
}

// Returns the caret's offset in the selected claim's text.
pub fn App.caret(self) -> Size { @editor.before_cursor.size }

pub fn App.selected_gaps(self) -> [Gap] { @review.gaps[@selected - 1] }

// Returns the position in `selected_gaps` of the one at or after the caret, or else of the last.
pub fn App.nearest_gap(self) -> Size? {
  found = @selected_gaps()
  @visited_gap else found.find_where(gap => @caret() <= gap.span.end) else Size.of(found.size - 1)
}

// Puts the caret at the end of this claim.
pub fn App.select(edit self, number: Int) {
  @selected = number
  @editor = Editor.with_text(@draft.text(number), [])
  @is_editing = false
  @offer = none
  @visited_gap = none
}

pub fn App.is_browsing(self) -> Bool { not @is_editing and @offer is none }

pub fn App.start_editing(edit self) { (@is_editing, @has_typed) = (true, false) }

pub fn App.stop_editing(edit self) { @is_editing = false }

// Gives a key or a paste to the editor, and returns false if it has no use for it.
pub fn App.send_to_editor(edit self, event: Event) -> Bool {
  if not @editor.handle_event(event) { return false }
  @visited_gap = none
  text = @editor.text()
  if text != @draft.text(@selected) {
    if not @has_typed { @remember(@version()) }
    @has_typed = true
    var changed = copy @draft.value
    changed.set_text(@selected, text)
    @set_draft(Frozen.of(changed))
  }

  true
}

// `columns` is the width that the text is wrapped to.
pub fn App.move_caret_by_row(edit self, is_down: Bool, columns: Size) {
  _ = @editor.move_by_row(is_down, columns)
  @visited_gap = none
}

// Moves the caret to the next gap, going round to the first after the last.
pub fn App.go_to_next_gap(edit self) {
  var all = List<(Int, Size)>()
  for at, found in @review.gaps {
    for position in 0..found.size { all.push((at + 1, position)) }
  }

  next = (@selected, @gaps_passed())
  (number, position) = all.first_where(each => each >= next) else all.first() else {
    @notices = ["There are no gaps."]
    return
  }

  @move_caret_to(number, @review.gaps[number - 1][position].span.start)
  @visited_gap = position
}

fn App.gaps_passed(self) -> Size {
  if @visited_gap is some(position) { return position + 1 }
  @selected_gaps().count(gap => gap.span.start <= @caret())
}

// Editing goes on in the other claim, or the next letters would be taken as commands.
fn App.move_caret_to(edit self, number: Int, offset: Size) {
  if number != @selected {
    was_editing = @is_editing
    @select(number)
    if was_editing { @start_editing() }
  }

  @editor.set_cursor(offset)
}

pub fn App.start_marking(edit self) {
  @mark_starts.clear()
  @offer_from(@selected, 0)
}

pub fn App.stop_marking(edit self) { @offer = none }

// Offers the first phrase from this offset in claim `first` to the end of the draft.
fn App.offer_from(edit self, first: Int, offset: Size) {
  for number in first..=@draft.count() {
    offer = phrases.first_offer(
      tokens.split(@draft.text(number)),
      @review.outlines[number - 1].mentions,
      if number == first { offset } else { 0 },
    ) else continue

    @select(number)
    return @show_offer(offer)
  }

  @stop_marking()
  @notices = ["Nothing more to mark."]
}

// The editor scrolls to its caret, so a caret at the end keeps all of the words in sight.
fn App.show_offer(edit self, take offer: Offer) {
  @editor.set_cursor(offer.span().end)
  @offer = offer
}

pub fn App.resize_offer(edit self, is_longer: Bool) {
  var offer = @offer else return
  if is_longer { offer.add_word() } else { offer.drop_word() }
  @show_offer(offer)
}

pub fn App.skip_offer(edit self) {
  words = @offer?.span() else return
  @offer_from(@selected, words.start + 1)
}

pub fn App.mark_offer(edit self, sets_aside: Bool) {
  words = @offer?.span() else return
  var changed = copy @draft.value
  changed.mark(@selected, words, sets_aside)
  @remember(@version())
  @restore(Version { draft: Frozen.of(changed), selected: @selected })
  @mark_starts.push(words.start)
  @editor.set_cursor(words.start)
  @offer_from(@selected, words.start + 1)
}

pub fn App.take_back_mark(edit self) {
  start = @mark_starts.pop() else return
  @undo()  // This selects the claim that had the mark.
  @offer_from(@selected, start)
}

// Starts an empty claim after the selected one.
pub fn App.add_claim(edit self) { @reorder(:add(@selected + 1, "")) }

// Starts a claim that builds on the selected one, after the others that do.
pub fn App.add_dependent(edit self) {
  var last = @selected
  for number in @selected + 1..=@draft.count() {
    if chains.ancestors(@review.outlines, number) is some(found) and found.has(@selected) {
      last = number
    }
  }

  mentions = @review.outlines[@selected - 1].mentions
  subject = parts.subject(@draft.text(@selected), mentions) else "invention"
  @reorder(:add(last + 1, "The {subject} of claim {@selected}, wherein "))
}

pub fn App.move_claim(edit self, is_down: Bool) {
  target = if is_down { @selected + 1 } else { @selected - 1 }
  if 1 <= target <= @draft.count() { @reorder(:move(@selected, target)) }
}

pub fn App.delete_claim(edit self) { @reorder(:delete(@selected)) }

fn App.reorder(edit self, request: Request) {
  changed = request.carry_out(@draft.value, @review.value) catch refusal {
    @notices = [reordering.refusal_notice(refusal, @selected)]
    return
  }

  (earlier, earlier_review) = (@version(), @review)
  selected = request.selected_after(changed)
  @restore(Version { draft: Frozen.of(changed), selected })
  rewording = request.rewording_notices(earlier_review.value, @review.value)
  @notices = rewording + request.outcome_notices(@review.value)
  @remember(Version { ..earlier, redo_notices: rewording })
  if request is :add(_, _) { @start_editing() }
}

pub fn App.undo(edit self) {
  version = @past.pop() else {
    @notices = ["There's nothing to undo."]
    return
  }

  @future.push(Version { ..@version(), redo_notices: version.redo_notices })
  @restore(version)
}

pub fn App.redo(edit self) {
  version = @future.pop() else {
    @notices = ["There's nothing to redo."]
    return
  }

  @past.push(Version { ..@version(), redo_notices: version.redo_notices })
  @restore(version)
  @notices = version.redo_notices
}

fn App.version(self) -> Version { Version { draft: @draft, selected: @selected } }

// Adds a step, which undoing takes back to this version.
fn App.remember(edit self, take earlier: Version) {
  @past.push(earlier)
  @future.clear()
}

fn App.restore(edit self, version: Version) {
  @set_draft(version.draft)
  @select(version.selected)
}

fn App.set_draft(edit self, take draft: Frozen<Draft>) {
  @review = Frozen.of(Review.new(draft.value))
  @draft = draft
}
