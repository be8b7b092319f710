part of main

// A failure that the disk didn't let the run clean up after.
type Unsettled { failure: Text, left: Text }

Unsettled is Shown {
  fn text(self) -> Text { "{@failure}; {@left}" }
}

const still_written = "the output was written, and couldn't be taken back"
const perhaps_written = "the output may have been written"

// A save's last sync comes after its rename, so a failing disk can leave the new file in place. The
// old one is held open until then, so that it can be put back.
fn write_output(out: cli.File, bytes: [u8]) {
  proved require tzif.is_encoded(bytes)

  before = io.stat(out.path())
  var old_file: io.File? = none
  if before?.kind == :file {
    old_file = file_details.open_regular_file(out.path()) catch _ { none }
  }

  io.save_or_print(out.path(), add => add(bytes)) catch e {
    is_left = undo_save(out, bytes, before, old_file) catch _ {
      fail Unsettled { failure: "{e}", left: perhaps_written }
    }

    if is_left { fail Unsettled { failure: "{e}", left: still_written } }
    fail e
  }
}

// Returns whether the new file is still there.
fn undo_save(out: cli.File, bytes: [u8], before: io.Stat?, old_file: read io.File?) -> Bool {
  if not is_new_file(out, bytes, before) { return false }
  target = file_details.resolve_link(out.path())

  // Either of these can fail at its own last sync, and still have done its job.
  old_stat = before else {
    io.remove(target) catch _ { return io.exists(target) }
    return false
  }

  file = old_file else return true
  io.save_with(target, add => file.read_with(f: chunk => add(chunk))) catch _ {
    if is_new_file(out, bytes, before) { return true }
  }

  file_details.set_times(target, old_stat.modified, old_stat.modified) catch _ {}
  false
}

// Whether the save took effect, and no other run has replaced its file since.
fn is_new_file(out: cli.File, bytes: [u8], before: io.Stat?) -> Bool {
  now = io.stat(out.path()) else return false
  if before is some(old_stat) and old_stat.is_same_file(now) { return false }
  now.kind is :file and now.size == bytes.size and io.read(out.path()) == bytes
}
