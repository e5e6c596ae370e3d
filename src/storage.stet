// Keeps the draft's file up to date, without overwriting what another program has put there.
import file_changes
import io
import ./draft { Draft }
import ./draft_file

pub type Storage {
  // The draft that was last read or written. Another program may have changed the file since.
  saved: Frozen<Draft>?,
  // The draft as it was opened, until we start to write a changed one.
  original: Frozen<Draft>?,
  // What we may have left in the file. A save that fails can leave the old contents or the new.
  own_contents: List<Frozen<List<u8>>>,
}

// Returns the draft in the file, or an empty one if there's no file yet.
pub fn open(path: Path) -> (Draft, Storage) {
  contents = io.read_text(path) catch io.Error { reason: :missing, .. } { "" }
  draft = draft_file.read(contents)
  saved = Frozen.of(draft)
  (draft, Storage { saved, original: saved, own_contents: [Frozen.of(contents.into_bytes())] })
}

pub fn Storage.holds(self, draft: Draft) -> Bool {
  @saved is some(saved) and saved.texts == draft.texts
}

// Whether the user has no work at stake: this is the draft as it was opened, and no other has been
// saved since.
pub fn Storage.is_untouched(self, draft: Draft) -> Bool {
  @original is some(original) and original.texts == draft.texts
}

pub data ChangedElsewhere {}

ChangedElsewhere is Shown {
  fn text(self) -> LogLine { "another program has changed the file" }
}

pub fn Storage.save_changes(edit self, path: Path, draft: Frozen<Draft>) {
  claim if succeeds { @holds(draft.value) }

  if not @holds(draft.value) { @save(path, draft) }
}

// The last save of a run. It looks at the file, since there's no later save to notice a change.
pub fn Storage.finish(edit self, path: Path, draft: Frozen<Draft>) {
  claim if (old self).is_untouched(draft.value) {
    succeeds and Storage.save never called
  } else if succeeds {
    Storage.save(_, path, draft) returned _ or any file_changes.snapshot(target, _) returned seen {
      target == path and seen.bytes is some(found) and found == draft_file.write(draft.value).bytes
    }
  }

  claim never uses files except [file_changes.snapshot, Storage.save]

  if @is_untouched(draft.value) { return }
  is_in_file = @holds(draft.value)
    and file_changes.snapshot(path).bytes is some(found)
    and found == draft_file.write(draft.value).bytes
  if not is_in_file { @save(path, draft) }
}

pub fn Storage.save(edit self, path: Path, draft: Frozen<Draft>) {
  claim never uses files except [file_changes.snapshot, file_changes.Snapshot.replace_if_unchanged]

  // Only a missing file or our own contents are replaced, and only by this draft.
  claim before file_changes.Snapshot.replace_if_unchanged(seen, target, bytes, _) {
    target == path
      and bytes == draft_file.write(draft.value).bytes
      and (seen.bytes is not some(found) or (old @own_contents).any(own => own.value == found))
  }

  // Another program's contents never come to count as our own.
  claim every own in @own_contents {
    (old @own_contents).any(earlier => earlier.value == own.value)
      or own.value == draft_file.write(draft.value).bytes
  }

  // A draft counts as saved only once it has been written, and after a failed write none does.
  claim if succeeds {
    file_changes.Snapshot.replace_if_unchanged returned _ and @holds(draft.value)
  }

  claim if fails {
    @saved is none
      or (file_changes.Snapshot.replace_if_unchanged never called and identical(@saved, old @saved))
  }

  // Once a change has been saved, no draft counts as untouched, even if that change is undone.
  claim @original is none or identical(@original, old @original)
  claim if succeeds and not (old self).is_untouched(draft.value) { @original is none }

  current = file_changes.snapshot(path)
  if current.bytes is some(found) {
    if not @own_contents.any(own => own.value == found) { fail ChangedElsewhere {} }
    @own_contents.retain(own => own.value == found)
  }

  contents = Frozen.of(draft_file.write(draft.value).into_bytes())
  @own_contents.push(contents)
  @saved = none
  if not @is_untouched(draft.value) { @original = none }
  current.replace_if_unchanged(path, contents.value)
  @own_contents = [contents]
  @saved = draft
}
