part of main

// The old file is held open until the save is over, so that it can be put back.
fn write_output(out: cli.File, bytes: [u8]) {
  proved require tzif.is_encoded(bytes)

  before = io.stat(out.path())
  var old_file: io.File? = none
  if before?.kind == :file {
    old_file = file_details.open_regular_file(out.path()) catch _ { none }
  }

  io.save_or_print(out.path(), add => add(bytes)) catch e {
    left: List<Leftover> = undo_file(out, bytes, before, old_file) catch _ { [:possible_output] }
    fail FailedSave { cause: "{e}", left }
  }
}

// Removes the new file, or puts the old one back. Returns what's left, and fails if it can't tell.
fn undo_file(
  out: cli.File,
  bytes: [u8],
  before: io.Stat?,
  old_file: read io.File?,
) -> List<Leftover> {
  if not is_new_file(out, bytes, before) { return [] }
  target = file_details.resolve_link(out.path())

  // Either of these can fail at its own last sync, and still have done its job.
  old_stat = before else {
    io.remove(target) catch _ {
      if io.exists(target) { return [:output] }
    }

    return []
  }

  file = old_file else return [:output]
  io.save_with(target, add => file.read_with(f: chunk => add(chunk))) catch _ {
    if is_new_file(out, bytes, before) { return [:output] }
  }

  file_details.set_times(target, old_stat.modified, old_stat.modified) catch _ {}
  []
}

// Whether the save took effect, and no other run has replaced its file since.
fn is_new_file(out: cli.File, bytes: [u8], before: io.Stat?) -> Bool {
  now = io.stat(out.path()) else return false
  if before is some(old_stat) and old_stat.is_same_file(now) { return false }
  now.kind is :file and now.size == bytes.size and io.read(out.path()) == bytes
}
