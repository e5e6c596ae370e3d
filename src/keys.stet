// What each key does.
import extra/term_ui as ui
import extra/tui { Event }
import ./app { App }

pub const browsing_help =
  "Enter edit  n new  d dependent  -/+ move  Tab gap  e export  ? help  q quit"

pub const editing_help = "Enter done  Tab next gap  Ctrl-J new line  Ctrl-Z undo typing"

pub const marking_help =
  "Enter mark  - set aside  Tab skip  Left/Right drop/add word  u undo  Esc stop"

pub const guide: List<(Text, Text)> = [
  ("a [fixed jaw]", "introduces a part, as do 'two' and 'a pair of'"),
  ("[+grease]", "introduces a part that takes no article"),
  ("the [jaw]", "refers to a part whose name ends in 'jaw'"),
  ("the [-steps]", "sets aside words that name no part"),
  ("of claim 2 or 3", "names the parents, as does 'claims 1 to 3'"),
  ("any preceding claim", "names every claim before this one as a parent"),
  ("", ""),
  ("Up, Down", "choose a claim, as do Home and End"),
  ("Left, Right", "move the caret"),
  ("Enter", "start or finish editing the claim"),
  ("m", "mark each phrase in turn, from this claim on"),
  ("n, d", "add a new claim, or one that depends on this one"),
  ("-, +", "move the claim up or down, keeping all parents"),
  ("x", "delete the claim"),
  ("u, r", "undo, redo"),
  ("Tab", "go to the next gap"),
  ("PgUp, PgDn", "scroll what's inherited"),
  ("e", "export the claim tree and its gaps"),
  ("q", "quit. The draft is saved as you type"),
]

const page_rows = 5

// Returns false for an event that's left to the widgets. `columns` is the editor's width.
pub fn handle(edit app: App, event: Event, columns: Size) -> Bool {
  if app.shows_help {
    if event is :key(:escape | :enter | :char('?' | 'q'), :plain) {
      app.shows_help = false
      return true
    }

    return false
  }

  match event {
    :key(:page_up, :plain) => ui.scroll_by("inherited", -page_rows)
    :key(:page_down, :plain) => ui.scroll_by("inherited", page_rows)
    _ if app.offer is not none => return handle_marking(edit app, event)
    :key(:tab, :plain) => app.go_to_next_gap()
    _ if app.is_editing => return handle_editing(edit app, event, columns)
    else => return handle_browsing(edit app, event)
  }

  true
}

fn handle_editing(edit app: App, event: Event, columns: Size) -> Bool {
  match event {
    :key(:enter | :escape, :plain) => app.stop_editing()
    :key(:up, :plain) => app.move_caret_by_row(is_down: false, columns: columns)
    :key(:down, :plain) => app.move_caret_by_row(is_down: true, columns: columns)
    :key(:char('z'), :ctrl) => _ = app.send_to_editor(:key(:char('_'), :ctrl))
    else => return app.send_to_editor(event)
  }

  true
}

fn handle_marking(edit app: App, event: Event) -> Bool {
  match event {
    :key(:enter, :plain) => app.mark_offer(sets_aside: false)
    :key(:char('-'), :plain) => app.mark_offer(sets_aside: true)
    :key(:tab, :plain) => app.skip_offer()
    :key(:left, :plain) => app.resize_offer(is_longer: false)
    :key(:right, :plain) => app.resize_offer(is_longer: true)
    :key(:char('u'), :plain) => app.take_back_mark()
    :key(:escape, :plain) => app.stop_marking()
    // Ctrl-C still quits, and Ctrl-L still redraws.
    :key(:char('c' | 'l'), :ctrl) => return false
    else => {}
  }

  true
}

fn handle_browsing(edit app: App, event: Event) -> Bool {
  match event {
    :key(:enter, :plain) => app.start_editing()
    :paste(_) => {
      app.start_editing()
      return app.send_to_editor(event)
    }
    :key(:left | :right, _) => return app.send_to_editor(event)
    :key(:char('m'), :plain) => app.start_marking()
    :key(:char('n'), :plain) => app.add_claim()
    :key(:char('d'), :plain) => app.add_dependent()
    :key(:char('x'), :plain) => app.delete_claim()
    :key(:char('-'), :plain) | :key(:up, :shift) => app.move_claim(is_down: false)
    :key(:char('+' | '='), :plain) | :key(:down, :shift) => app.move_claim(is_down: true)
    :key(:char('u'), :plain) | :key(:char('z'), :ctrl) => app.undo()
    :key(:char('r'), :plain) => app.redo()
    :key(:char('e'), :plain) => app.wants_export = true
    :key(:char('?'), :plain) => app.shows_help = true
    :key(:char('q'), :plain) => ui.quit()
    else => return false
  }

  true
}
