// What each key does.
import extra/term_ui as ui
import extra/tui { Event }
import ./app { App }

pub const browsing_help = "Enter edit  n new  d dependent  -/+ move  Tab gap  e export  q quit"
pub const editing_help = "Enter done  Tab next gap  Ctrl-J new line  Ctrl-Z undo typing"

// Returns false for an event that's left to the widgets. `columns` is the editor's width.
pub fn handle(edit app: App, event: Event, columns: Size) -> Bool {
  if event is :key(:tab, :plain) {
    app.go_to_next_gap()
    return true
  }

  if app.is_editing {
    handle_editing(edit app, event, columns)
  } else {
    handle_browsing(edit app, event)
  }
}

fn handle_editing(edit app: App, event: Event, columns: Size) -> Bool {
  match event {
    :key(:enter | :escape, :plain) => app.stop_editing()
    :key(:up, :plain) => app.move_caret_by_row(is_down: false, columns: columns)
    :key(:down, :plain) => app.move_caret_by_row(is_down: true, columns: columns)
    :key(:char('z'), :ctrl) => return app.send_to_editor(:key(:char('_'), :ctrl))
    else => return app.send_to_editor(event)
  }

  true
}

fn handle_browsing(edit app: App, event: Event) -> Bool {
  match event {
    :key(:enter, :plain) => app.start_editing()
    :paste(_) => {
      app.start_editing()
      return app.send_to_editor(event)
    }
    :key(:left | :right | :home | :end, _) => return app.send_to_editor(event)
    :key(:char('n'), :plain) => app.add_claim()
    :key(:char('d'), :plain) => app.add_dependent()
    :key(:char('x'), :plain) => app.delete_claim()
    :key(:char('-'), :plain) | :key(:up, :shift) => app.move_claim(is_down: false)
    :key(:char('+' | '='), :plain) | :key(:down, :shift) => app.move_claim(is_down: true)
    :key(:char('u'), :plain) | :key(:char('z'), :ctrl) => app.undo()
    :key(:char('r'), :plain) => app.redo()
    :key(:char('e'), :plain) => app.wants_export = true
    :key(:char('q'), :plain) => ui.quit()
    else => return false
  }

  true
}
