import system { FakeDisk }

with Fs, Disk, FileInfo, FileControl = FakeDisk.new()

fn one_claim(text: Str) -> Frozen<Draft> { Frozen.of(Draft.of([text])) }

test "a file is left as it was until the draft changes" {
  io.save("claims", "\u{feff}1. A\r\n\r\n")
  (draft, opened) = open("claims")
  var storage = opened
  storage.save_changes("claims", Frozen.of(draft))
  expect io.read("claims") == "\u{feff}1. A\r\n\r\n".bytes
  storage.save_changes("claims", one_claim("B"))
  expect io.read_text("claims") == "1. B\n"
}

test "another program's change is never overwritten" {
  var storage = open("claims").1
  if each(true, false) { storage.save_changes("claims", one_claim("A")) }
  io.save("claims", "1. Theirs\n")
  expect storage.save_changes("claims", one_claim("B")) fails ChangedElsewhere {}
  expect io.read_text("claims") == "1. Theirs\n"
}

test "saving recovers from a failure at any step" {
  io.save("claims", "1. A\n")
  var storage = open("claims").1
  simulate(() => storage.save_changes("claims", one_claim("B")) catch _ {})
  next = each("A", "B", "C")
  storage.save_changes("claims", one_claim(next))
  expect io.read_text("claims") == "1. {next}\n"
}

test "the last save needs no room on the disk if the file has the draft" {
  var storage = open("claims").1
  storage.save_changes("claims", one_claim("A"))
  Fs.free_bytes = 0
  storage.finish("claims", one_claim("A"))
  expect io.read_text("claims") == "1. A\n"
}

test "the last save fails if the file can't be read, or can't be written again" {
  var storage = open("claims").1
  storage.save_changes("claims", one_claim("A"))
  io.remove("claims")
  if each(true, false) { io.make_folders("claims") } else { Fs.free_bytes = 0 }
  expect storage.finish("claims", one_claim("A")) fails io.Error { .. }
}

test "saving the draft as it was opened, as an export may, isn't a change" {
  io.save("claims", "1. A\n")
  var storage = open("claims").1
  simulate(() => storage.save("claims", one_claim("A")) catch _ {})
  io.remove("claims")
  storage.finish("claims", one_claim("A"))
  expect not io.exists("claims")
}
