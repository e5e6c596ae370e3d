import ./driver { Driver, backspace, clamp, down, escape, left, up }

test "a gap appears as it's typed, and goes when it's mended" {
  var editor = Driver.new([])
  editor.press("\rA [clamp] with the [jaw]")
  expect editor.shows("1 claim, 1 gap") and editor.shows("'the jaw' hasn't been introduced.")
  editor.press("{left.repeat(6)}{backspace.repeat(3)}a")
  expect editor.texts() == ["A [clamp] with a [jaw]"] and editor.shows("1 claim, no gaps")
}

test "letters are text while editing, and commands afterward" {
  var editor = Driver.new([])
  editor.press("\rq\nq{escape}")
  expect editor.texts() == ["q\nq"] and not editor.session.has_quit()
  editor.press("q")
  expect editor.session.has_quit()
}

test "the arrows choose a claim, or while editing a row" {
  var editor = Driver.new(["one", "two\nrows"])
  editor.press("{down}\r{up}!")
  expect editor.texts() == ["one", "two!\nrows"]
}

test "Ctrl-Z undoes typing" {
  var editor = Driver.new(["A"])
  editor.press("\rbc\x1a")
  expect editor.texts() == ["A"]
}

test "a paste's line breaks are plain ones" {
  var editor = Driver.new([])
  editor.press("{each("", "\r")}\x1b[200~a\r\nb\rc\x1b[201~")
  expect editor.texts() == ["a\nb\nc"]
}

test "Tab goes round the gaps" {
  var editor = Driver.new(clamp)
  for next in ["[spring]", "[jaw]", "[spring]"] {
    editor.press("\t")
    expect editor.app.selected == 4 and editor.app.editor.after_cursor.starts_with(next)
  }

  var sound = Driver.new(clamp[..2])
  sound.press("\t")
  expect sound.shows("There are no gaps.")
}

test "the gap at the caret is in sight, however many come before it" {
  var editor = Driver.new([List.filled_by(20, i => "the [part{i}]").join(" ")])
  editor.press("\t")
  for i in 0..20 {
    expect editor.shows("'the part{i}' hasn't")
    editor.press("\t")
  }
}
