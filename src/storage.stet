// Keeps the draft's file up to date, without overwriting what another program has put there.
import file_changes
import io
import ./draft { Draft }
import ./draft_file

pub type Storage {
  // The draft that the file is known to hold.
  saved: Frozen<Draft>?,
  // What we may have left in the file. A save that fails can leave the old contents or the new.
  own_contents: List<Frozen<List<u8>>>,
}

// Returns the draft in the file, or an empty one if there's no file yet.
pub fn open(path: Path) -> (Draft, Storage) {
  contents = io.read_text(path) catch io.Error { reason: :missing, .. } { "" }
  draft = draft_file.read(contents)
  (draft, Storage { saved: Frozen.of(draft), own_contents: [Frozen.of(contents.into_bytes())] })
}

pub fn Storage.holds(self, draft: Draft) -> Bool {
  @saved is some(saved) and saved.texts == draft.texts
}

pub data ChangedElsewhere {}

ChangedElsewhere is Shown {
  fn text(self) -> LogLine { "another program has changed the file" }
}

pub fn Storage.save_changes(edit self, path: Path, draft: Frozen<Draft>) {
  claim if succeeds { @holds(draft.value) }

  if not @holds(draft.value) { @save(path, draft) }
}

pub fn Storage.save(edit self, path: Path, draft: Frozen<Draft>) {
  claim never uses files except [file_changes.snapshot, file_changes.Snapshot.replace_if_unchanged]

  // Only a missing file or our own contents are replaced, and only by this draft.
  claim before file_changes.Snapshot.replace_if_unchanged(seen, target, bytes, _) {
    target == path
      and bytes == draft_file.write(draft.value).bytes
      and (seen.bytes is not some(found) or (old @own_contents).any(own => own.value == found))
  }

  // Another program's contents never come to count as our own.
  claim every own in @own_contents {
    (old @own_contents).any(earlier => earlier.value == own.value)
      or own.value == draft_file.write(draft.value).bytes
  }

  // A draft counts as saved only once it has been written, and after a failed write none does.
  claim if succeeds {
    file_changes.Snapshot.replace_if_unchanged returned _ and @holds(draft.value)
  }

  claim if fails {
    @saved is none
      or (file_changes.Snapshot.replace_if_unchanged never called and identical(@saved, old @saved))
  }

  current = file_changes.snapshot(path)
  if current.bytes is some(found) {
    if not @own_contents.any(own => own.value == found) { fail ChangedElsewhere {} }
    @own_contents.retain(own => own.value == found)
  }

  contents = Frozen.of(draft_file.write(draft.value).into_bytes())
  @own_contents.push(contents)
  @saved = none
  current.replace_if_unchanged(path, contents.value)
  @own_contents = [contents]
  @saved = draft
}
