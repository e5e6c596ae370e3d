// These tests run the real main on a simulated machine, where waiting takes no time.
import extra/tui
import server/scenarios {
  HostProcess, becomes_true, main_host, read_file, remove_file, run_command, start_command, wait,
  write_file,
}
import ./inputs { control_c, left }

const first_draft = "1. A [clamp]\n"

fn with_draft(scene: fn()) {
  scenarios.run(main, autostart: false, files: [("clamp.txt", first_draft)], scene)
}

fn screen(editor: HostProcess) -> Text {
  var pane = tui.Pane.new(80, 24, 0)
  _ = pane.push(editor.terminal_output().bytes)
  pane.frame(0).text()
}

// Types the keys, and waits for the screen to show the text.
fn press(editor: HostProcess, keys: Str, expected: Str) {
  editor.type_text(keys)
  expect becomes_true(2s, () => screen(editor).contains(expected))
}

fn start(arguments: Str) -> HostProcess {
  editor = start_command(arguments, has_terminal: true)
  expect becomes_true(1s, () => screen(editor).contains("Claim 1"))
  editor
}

test "a new draft is saved as it's typed, and is there the next time" with scenarios {
  with_draft(() => {
    editor = start("new.txt")
    press(editor, "\rA [vise]", "no gaps")
    wait(1s)
    editor.signal(:kill)
    expect read_file("new.txt") == "1. A [vise]\n"
    expect screen(start("new.txt")).contains("1. A [vise]")
  })
}

test "a new draft shows a hint, and makes no file if nothing is typed" with scenarios {
  with_draft(() => {
    editor = start("new.txt")
    expect screen(editor).contains("Put part names in brackets:")
    expect screen(editor).contains("The claim is empty.")
    editor.type_text("q")
    expect editor.wait_for_exit(1s) == 0 and read_file("new.txt") is none
  })
}

test "it exits with 2 if no file is named" with scenarios {
  with_draft(() => { expect run_command("").exit_code == 2 })
}

test "a mark is saved as typing is, and Ctrl-C quits while marking" with scenarios {
  with_draft(() => {
    write_file("clamp.txt", "1. A clamp with a jaw and a pad\n")
    editor = start("clamp.txt")
    press(editor, "m\r", "[clamp]")
    expect becomes_true(1s, () => read_file("clamp.txt") == "1. A [clamp] with a jaw and a pad\n")
    editor.type_text("-{control_c}")
    expect editor.wait_for_exit(1s) == 130
    expect read_file("clamp.txt") == "1. A [clamp] with a [-jaw] and a pad\n"
  })
}

test "the last keys are saved, however the program is ended" with scenarios {
  with_draft(() => {
    editor = start("clamp.txt")
    press(editor, "\r!\r", "[clamp]!")
    exit_code = each(0, 130, 143, 129)
    match exit_code {
      0 => editor.type_text("q")
      130 => editor.type_text(control_c)
      143 => editor.signal(:term)
      else => editor.signal(:hup)
    }

    expect editor.wait_for_exit(1s) == exit_code and read_file("clamp.txt") == "1. A [clamp]!\n"
    expect editor.terminal_output().contains("\x1b[?1049l")  // The terminal is put back.
  })
}

test "when two editors change one file, neither's work is lost" with scenarios {
  with_draft(() => {
    editors = [start("clamp.txt"), start("clamp.txt")]
    for at, editor in editors { editor.type_text("\r {at}\r") }
    wait(2s)
    expect editors.count(editor => screen(editor).contains("NOT SAVED")) == 1
    for editor in editors { editor.type_text("q") }
    expect editors.filter_map(editor => editor.wait_for_exit(1s)).sorted() == [0, 1]
    expect ["clamp.txt", "unsaved-claims.txt"].filter_map(name => read_file(name)).sorted()
      == ["1. A [clamp] 0\n", "1. A [clamp] 1\n"]
  })
}

test "a draft that can't be saved is printed, if no rescue file can be written" with scenarios {
  with_draft(() => {
    write_file("unsaved-claims.txt", "earlier")
    editor = start("clamp.txt")
    write_file("clamp.txt", "1. Theirs\n")
    press(editor, "\r!\r", "another program has changed the file")
    main_host().edit_disk(disk => disk.free_bytes = 0)
    press(editor, "q", "printed above")
    expect editor.wait_for_exit(1s) == 1 and screen(editor).contains("1. A [clamp]!")
    expect read_file("unsaved-claims.txt") == "earlier"
  })
}

test "a full disk is reported until there's room again" with scenarios {
  with_draft(() => {
    editor = start("clamp.txt")
    main_host().edit_disk(disk => disk.free_bytes = 0)
    press(editor, "\r!", "NOT SAVED")
    main_host().edit_disk(disk => disk.free_bytes = 1 << 20)
    expect becomes_true(2s, () => not screen(editor).contains("NOT SAVED"))
    expect read_file("clamp.txt") == "1. A [clamp]!\n"
  })
}

test "after a crash or a failing disk, the file has the old draft or the new one" with scenarios {
  with_draft(() => {
    editor = start("clamp.txt")
    simulate(() => {
      editor.type_text("\r!\rq")
      _ = editor.wait_for_exit(1m)
    })

    saved = read_file("clamp.txt")
    expect saved == "1. A [clamp]!\n" or (saved == first_draft and editor.exit_code() != 0)
  })
}

test "e exports the draft as it stands" with scenarios {
  with_draft(() => {
    (arguments, name) = each(("clamp.txt", "claim-tree.txt"), ("clamp.txt --export out", "out"))
    press(start(arguments), "\r on the [bench]\re", "Exported 1 claim, 1 gap, to {name}.")
    expect read_file(name) is some(text) and text.contains("Claim 1: 'the bench' hasn't been")
  })
}

test "an export never overwrites the draft, and says if it fails" with scenarios {
  with_draft(() => {
    arguments =
      each("clamp.txt --export ./clamp.txt", "claim-tree.txt", "clamp.txt --export nowhere/out")
    press(start(arguments), "e", "Not exported")
    expect read_file("clamp.txt") == first_draft
      and read_file("claim-tree.txt") == if arguments == "claim-tree.txt" { "1. \n" } else { none }
  })
}

test "a file that isn't a draft is left alone" with scenarios {
  with_draft(() => {
    write_file("list.txt", "milk")
    result = run_command("list.txt")
    expect result.exit_code == 1 and read_file("list.txt") == "milk"
    expect result.stderr == "claims: can't read the draft: line 1 should start claim 1\n"
  })
}

test "a file that can't be read as text isn't taken for a new draft" with scenarios {
  with_draft(() => {
    write_file("old.txt", concat(["1. A [b", [0xe9], "ton]\n"]))
    editor = start_command("old.txt", has_terminal: true)
    expect editor.wait_for_exit(1s) == 1 and screen(editor).contains("can't read the draft")
  })
}

test "it says so if there's no terminal" with scenarios {
  with_draft(() => {
    result = run_command("clamp.txt")
    expect result.exit_code == 1 and result.stderr.contains("can't use the terminal")
  })
}

test "a draft that can't be saved is rescued, however the program is ended" with scenarios {
  with_draft(() => {
    editor = start("clamp.txt")
    write_file("clamp.txt", "1. Theirs\n")
    press(editor, "\r!\r", "another program has changed the file")
    end_by(each(Exit.all), editor)
    expect editor.wait_for_exit(10s) is some(exit_code) and exit_code != 0
    expect read_file("clamp.txt") == "1. Theirs\n"
    expect read_file("unsaved-claims.txt") == "1. A [clamp]!\n"
  })
}

test "closing the window doesn't lose a draft, though an earlier one was rescued" with scenarios {
  with_draft(() => {
    write_file("unsaved-claims.txt", "earlier")
    editor = start("clamp.txt")
    write_file("clamp.txt", "1. Theirs\n")
    press(editor, "\r!\r", "another program has changed the file")
    editor.signal(:hup)
    expect editor.wait_for_exit(10s) == 129
    expect read_file("unsaved-claims-2.txt") == "1. A [clamp]!\n"
    expect read_file("unsaved-claims.txt") == "earlier"
    expect screen(editor).contains("so it's in ./unsaved-claims-2.txt")
  })
}

test "however many editors end at once, and however they end, each draft is in a file"
    with scenarios {
  with_draft(() => {
    editors = List.filled_by(each(3, 4), _ => start("clamp.txt"))
    for at, editor in editors { editor.type_text("\r {at}\r") }
    wait(2s)
    ending = each("q", "term", "hup")
    for editor in editors {
      match ending {
        "term" => editor.signal(:term)
        "hup" => editor.signal(:hup)
        keys => editor.type_text(keys)
      }
    }

    for editor in editors { expect editor.wait_for_exit(10s) is not none }
    names = ["clamp.txt", "unsaved-claims.txt", "unsaved-claims-2.txt", "unsaved-claims-3.txt"]
    expect names.filter_map(name => read_file(name)).sorted()
      == List.filled_by(editors.size, at => "1. A [clamp] {at}\n")
  })
}

const with_widget = "1. A [clamp]\n\n2. A [widget].\n"
const thing = "1. A [thing].\n"

fn start_and_save_widget() -> HostProcess {
  editor = start("clamp.txt")
  editor.type_text("nA [widget].\r")
  expect becomes_true(2s, () => read_file("clamp.txt") == with_widget)
  editor
}

test "a saved draft is rescued if its file has been replaced" with scenarios {
  with_draft(() => {
    editor = start_and_save_widget()
    write_file("clamp.txt", thing)
    exit_code = each(1, 129)
    if exit_code == 1 { editor.type_text("q") } else { editor.signal(:hup) }
    expect editor.wait_for_exit(10s) == exit_code
    expect read_file("clamp.txt") == thing and read_file("unsaved-claims.txt") == with_widget
    expect screen(editor).contains("so it's in unsaved-claims.txt")
  })
}

test "a saved draft is written again if its file has been deleted" with scenarios {
  with_draft(() => {
    editor = start_and_save_widget()
    remove_file("clamp.txt")
    expect read_file("clamp.txt") is none
    editor.type_text("q")
    expect editor.wait_for_exit(1s) == 0
    expect read_file("clamp.txt") == with_widget and read_file("unsaved-claims.txt") is none
  })
}

test "a draft that was only read is neither rescued nor written again" with scenarios {
  with_draft(() => {
    editor = start("clamp.txt")
    editor.type_text(left)
    is_replaced = each(true, false)
    if is_replaced { write_file("clamp.txt", thing) } else { remove_file("clamp.txt") }
    editor.type_text("q")
    expect editor.wait_for_exit(1s) == 0 and read_file("unsaved-claims.txt") is none
    expect read_file("clamp.txt") == if is_replaced { thing } else { none }
  })
}

// What the user or another program can do while the editor runs.
type Step = type_more | undo | export | delete | replace | put_back | empty
type Steps = List<Step> where it.size <= 6
type Exit = quit | control_c | terminate | close_window | no_input | no_output

fn end_by(exit: Exit, editor: HostProcess) {
  match exit {
    :quit => editor.type_text("q")
    :control_c => editor.type_text(control_c)
    :terminate => editor.signal(:term)
    :close_window => editor.signal(:hup)
    :no_input => editor.close_input()
    :no_output => {
      editor.close_output()
      editor.type_text("?qq")
    }
  }
}

test "whatever happens to the file, my changes outlast the run, and so do everyone else's" (
  steps: Steps,
  exit: Exit,
) with scenarios {
  set_time_limit(120s)
  with_draft(() => {
    editor = start("clamp.txt")
    var edits = 0, on_screen = Text(first_draft), last_saved: Text? = none
    for step in steps {
      match step {
        :type_more => editor.type_text("\r!\r")
        :undo => editor.type_text("u")
        :export => editor.type_text("e")
        :delete => remove_file("clamp.txt")
        :replace => write_file("clamp.txt", thing)
        :put_back => write_file("clamp.txt", first_draft)
        :empty => write_file("clamp.txt", "")
      }

      if step is :type_more { edits += 1 }
      if step is :undo and edits > 0 { edits -= 1 }
      on_screen = "1. A [clamp]{"!".repeat(edits)}\n"
      wait(1s)
      is_changed = edits > 0 or last_saved is not none
      if is_changed and not screen(editor).contains("NOT SAVED") { last_saved = on_screen }
    }

    found = read_file("clamp.txt")
    end_by(exit, editor)
    exit_code = editor.wait_for_exit(10s) else panic("it didn't end")
    (in_file, in_rescue): (Text?, Text?) = if edits == 0 and last_saved is none {
      (found, none)
    } else if found is none or (found == on_screen and last_saved == on_screen) {
      (on_screen, none)
    } else {
      (found, on_screen)
    }

    expect (read_file("clamp.txt"), read_file("unsaved-claims.txt")) == (in_file, in_rescue)
    if exit is :quit {
      expect exit_code == if in_rescue is none { 0 } else { 1 }
    }
  })
}
