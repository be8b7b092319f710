part of main

// Makes a new folder, which appears whole or not at all. The report is printed before it appears,
// so that a lost report leaves nothing to take back.
fn save_tree(trimmed: Image, out: cli.File, report_bytes: [u8]) {
  claim before take_back(_) { is_saved returned true }

  var is_reported = false
  write_tree(trimmed, out, () => {
    io.write_stdout(report_bytes)
    is_reported = true
  }) catch error.Error(e) {
    // The rename follows the report, and of file_trees' codes only "other" says that it may have
    // happened. After any of the rest, a folder of that name is somebody else's.
    may_be_saved = is_reported and e.code == "other"
    fail FailedSave { cause: tree_failure(e, out), left: undo_tree(trimmed, out, may_be_saved) }
  }
}

// Builds the tree under a hidden name, and then renames it.
fn write_tree(trimmed: Image, out: cli.File, before_rename: fn() fails io.Error) {
  var waiting = trimmed.entries()
  waiting.reverse()
  keep = file_trees.Preserve { times: false }
  _ = file_trees.save_tree_preserving(
    out.path(),
    tree_options(),
    keep,
    none,
    (_, edit contents) => {
      if waiting.pop() is some(entry) { return step_for(entry, edit contents) }
      before_rename()
      :done
    },
  )
}

// The error names either the output or an entry in it, and the message names the output just once.
fn tree_failure(e: error.Error, out: cli.File) -> Text {
  problem = "{e.detail()}".trim_prefix("\"{out.text()}\": ")
  "{FileError { name: out.text(), problem }}"
}

// Takes the folder away if this run saved it. Returns what's left.
fn undo_tree(trimmed: Image, out: cli.File, may_be_saved: Bool) -> List<Leftover> {
  var left = List<Leftover>()
  if may_be_saved {
    if is_saved(trimmed, out) {
      take_back(out) catch _ {}
    }

    left = (if io.exists(out.path()) { [:output] } else { [] }) catch _ { [:possible_output] }
  }

  if may_have_hidden_folder(out) { left.push(:hidden_folder) }
  left
}

fn may_have_hidden_folder(out: cli.File) -> Bool {
  {
    place = Place.of(out)
    place.parent.exists(place.hidden)
  } catch e {
    e.reason is not :missing
  }
}

// Where a tree goes. The hidden name is the one that its save uses, which the limits allow.
type Place { parent: io.Folder, shown: Text, hidden: Text }

fn Place.of(out: cli.File) -> Place {
  name = out.path().name() else fail io.error(out.path(), :invalid)
  handle = match FileInfo.open_parent(out.path(), :manage) {
    :ok(opened) => opened
    :failed(:missing | :not_folder) => fail io.error(out.path(), :missing)
    else => fail io.error(out.path(), :other)
  }

  parent = file_details.folder_of(io.File.of(handle, out.text()))
  shown = system.decode_file_name(name.bytes)
  Place { parent, shown, hidden: ".partial-tree-of-{shown}" }
}

// The defaults are for untrusted archives, with limits and private files.
fn tree_options() -> system.TreeOptions {
  system.TreeOptions {
    max_total_bytes: Size.largest(),
    max_entries: Size.largest(),
    max_name_bytes: Size.largest(),
    max_depth: Size.largest(),
    special_files: :inside_links_or_reject,
    allow_control_chars: true,
    mode: 0o666,
  }
}

fn step_for(entry: image.Entry, edit contents: List<u8>) -> system.UnpackStep {
  match entry {
    :folder(name) => :folder(name, system.EntryMetadata {})
    :hard_link(name, to) => :hard_link(name, to, system.EntryMetadata {})
    :file(name, bytes) => {
      contents.extend(bytes)
      :file(name, system.EntryMetadata {})
    }
  }
}

// Whether each of the image's names can be read back from the folder.
fn is_saved(trimmed: Image, out: cli.File) -> Bool {
  saved = Tree.open(out.path()) catch _ { return false }
  trimmed.files.all((bytes, linked) => linked.all(name => saved.read(name) == bytes)) catch _ {
    false
  }
}

fn take_back(out: cli.File) {
  hide_and_remove(out) catch _ { io.remove_tree(out.path(), durable: false) }
}

// The rename stops a kill from leaving part of the tree.
fn hide_and_remove(out: cli.File) {
  place = Place.of(out)
  place.parent.rename_new(place.shown, place.hidden, durable: false)
  place.parent.remove_tree(place.hidden, durable: false)
}
