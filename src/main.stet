// claims FILE [--export FILE]
//
// Edits the patent claims in FILE, and saves them as they change.
import cli
import io
import screen_io { ScreenIo }
import terminal
import extra/term_ui as ui
import ./app { App }
import ./draft { Draft }
import ./draft_file
import ./report
import ./storage { Storage }
import ./view

// Edits patent claims, and finds parts that are called "the" before they're introduced.
data Options {
  file: cli.File,     // the draft, which is created if it's missing
  export: cli.File?,  // where e writes the claim tree (default: claim-tree.txt)
}

Options is cli.Cli { file as "FILE", export as "--export FILE" }

// Files are written in just three places, and each has claims of its own.
claim never uses files except [files.read, Storage.save, export_tree, rescue]

// How long the program has to finish after a signal such as SIGTERM.
const time_to_stop = 5s
const save_interval = 500ms

type State { app: App, storage: Storage }
type Failure { message: LogLine }

// Editing goes on after a save fails, and the save is tried again.
fn autosave(path: Path, edit state: State) {
  if state.storage.holds(state.app.draft.value) {
    state.app.save_trouble = none
  } else if ui.every("save", save_interval) {
    state.storage.save_changes(path, state.app.draft) catch e { state.app.save_trouble = "{e}" }
  }
}

// Returns what to tell the user.
fn export_tree(options: Options, edit state: State) -> Text {
  // An export is written only to a path that was just found not to be the draft's.
  claim before io.save(target, _, _) {
    last io.is_same_file(first, second) returned false
      and first == target
      and second == options.file.path()
  }

  claim never uses files except [files.read, Storage.save, io.save]

  draft_path = options.file.path()
  path: Path = if options.export is some(file) { file.path() } else { "claim-tree.txt" }

  // Two paths can only be compared once the file is there.
  if not io.exists(draft_path) { state.storage.save(draft_path, state.app.draft) }
  if io.is_same_file(path, draft_path) {
    return "Not exported, as that would overwrite the draft. Start again with --export FILE."
  }

  io.save(path, report.write(state.app.draft.value))
  "Exported {state.app.review.summary()}, to {path.display()}."
}

// Takes over the terminal, runs the view until it ends, and then puts the terminal back.
fn run_on_screen(options: Options, edit state: State) -> ui.Ending {
  (ending, received) = terminal.full_screen(time_to_stop, screen => with ScreenIo = screen.io() {
    ui.run(
      edit state,
      ui.Options { theme: view.theme },
      (edit next, edit provider) => with ui.View = edit provider {
        autosave(options.file.path(), edit next)
        if replace(edit next.app.wants_export, false) {
          outcome = export_tree(options, edit next) catch e { "Not exported: {e}" }

          // A file's name can have a line break.
          next.app.notices = outcome.split('\n').map(line => Text(line))
        }

        view.show(edit next.app)
      },
    )
  })

  // If a signal stopped the program, it exits by that signal once main has returned.
  if received is some(signal) { Signals.exit_with_signal(signal) }
  ending
}

// Puts a draft that couldn't be saved somewhere else, and says where.
fn rescue(draft: Draft) -> LogLine {
  claim never uses files except [io.save_new]
  claim (any io.save_new(_, saved) returned _ { saved == draft_file.write(draft).bytes })
    or Console.print(draft_file.write(draft)) called

  contents = draft_file.write(draft)
  var attempt = 0
  loop {
    attempt += 1
    path: Path = if attempt == 1 { "unsaved-claims.txt" } else { "unsaved-claims-{attempt}.txt" }
    io.save_new(path, contents) catch e {
      if e.reason is :exists { continue }
      Console.print(contents)
      return "printed above"
    }

    return "in {path.display()}"
  }
}

fn save_or_rescue(path: Path, edit state: State) {
  claim if succeeds {
    Storage.finish(_, path, (old state).app.draft) returned _
  } else {
    rescue(draft: (old state).app.draft.value) called
  }

  claim if (old state).storage.is_untouched((old state).app.draft.value) {
    succeeds and Storage.save never called and rescue never called
  }

  state.storage.finish(path, state.app.draft) catch e {
    fail Failure { message: "can't save the draft, so it's {rescue(state.app.draft.value)}: {e}" }
  }
}

fn run(options: Options) -> ui.Ending {
  // However the screen ends, the last keys are saved.
  claim after run_on_screen(_, _) returned _ { save_or_rescue called }
  claim after run_on_screen(_, _) failed _ { save_or_rescue called }

  path = options.file.path()
  (draft, opened) = storage.open(path) catch e {
    fail Failure { message: "can't read the draft: {e}" }
  }

  var state = State { app: App.new(draft), storage: opened }
  ending = run_on_screen(options, edit state) catch e {
    save_or_rescue(path, edit state)
    fail Failure { message: "can't use the terminal: {e}" }
  }

  save_or_rescue(path, edit state)
  ending
}

fn main() -> u8 {
  options = cli.read<Options>("claims") catch e { return cli.report(e) }
  ending = run(options) catch failure { return io.report(1, "claims: {failure.message}") }
  match ending {
    :quit => 0
    :interrupted => 130  // as a shell reports Ctrl-C
  }
}
