part of main

// Makes a new folder, which appears whole or not at all. It's built under a hidden name, and the
// report is printed before it's renamed, so that a lost report leaves nothing to take back.
fn save_tree(trimmed: Image, out: cli.File, report_bytes: [u8]) {
  claim before take_back(_) { is_saved returned true }

  var waiting = trimmed.entries(), is_reported = false
  waiting.reverse()
  keep = file_trees.Preserve { times: false }
  _ = file_trees.save_tree_preserving(
    out.path(),
    tree_options(),
    keep,
    none,
    (_, edit contents) => {
      if waiting.pop() is some(entry) { return step_for(entry, edit contents) }
      io.write_stdout(report_bytes)
      is_reported = true
      :done
    },
  ) catch error.Error(e) {
    // The last sync comes after the rename, so a failing disk can leave the folder in place.
    may_be_saved = is_reported and e.code == "other"
    if may_be_saved and is_saved(trimmed, out) {
      take_back(out) catch _ {}
    }

    problem = "{e.detail()}".trim_prefix("\"{out.text()}\": ")
    failure = FileError { name: out.text(), problem }
    left = what_is_left(out, may_be_saved)
    if left.is_empty() { fail failure }
    fail Unsettled { failure: "{failure}", left: left.join("; ") }
  }
}

fn what_is_left(out: cli.File, may_be_saved: Bool) -> List<Text> {
  var left = List<Text>()
  is_there = (may_be_saved and io.exists(out.path())) catch _ {
    left.push(perhaps_written)
    false
  }

  if is_there { left.push(still_written) }

  may_be_hidden = is_hidden(out) catch e { e.reason is not :missing }
  if may_be_hidden { left.push("a hidden folder may be left beside it") }
  left
}

fn is_hidden(out: cli.File) -> Bool {
  place = Place.of(out)
  place.parent.exists(place.hidden)
}

// Where a tree goes. The hidden name is the one that its save uses, which the limits allow.
type Place { parent: io.Folder, shown: Text, hidden: Text }

fn Place.of(out: cli.File) -> Place {
  name = out.path().name() else fail io.error(out.path(), :invalid)
  handle = match FileInfo.open_parent(out.path(), :manage) {
    :ok(opened) => opened
    :failed(:missing | :not_folder) => fail io.error(out.path(), :missing)
    else => fail io.error(out.path(), :other)
  }

  parent = file_details.folder_of(io.File.of(handle, out.text()))
  shown = system.decode_file_name(name.bytes)
  Place { parent, shown, hidden: ".partial-tree-of-{shown}" }
}

// The defaults are for untrusted archives, with limits and private files.
fn tree_options() -> system.TreeOptions {
  system.TreeOptions {
    max_total_bytes: Size.largest(),
    max_entries: Size.largest(),
    max_name_bytes: Size.largest(),
    max_depth: Size.largest(),
    special_files: :inside_links_or_reject,
    allow_control_chars: true,
    mode: 0o666,
  }
}

fn step_for(entry: image.Entry, edit contents: List<u8>) -> system.UnpackStep {
  match entry {
    :folder(name) => :folder(name, system.EntryMetadata {})
    :hard_link(name, to) => :hard_link(name, to, system.EntryMetadata {})
    :file(name, bytes) => {
      contents.extend(bytes)
      :file(name, system.EntryMetadata {})
    }
  }
}

// Whether each of the image's names can be read back from the folder.
fn is_saved(trimmed: Image, out: cli.File) -> Bool {
  saved = Tree.open(out.path()) catch _ { return false }
  trimmed.files.all((bytes, linked) => linked.all(name => saved.read(name) == bytes)) catch _ {
    false
  }
}

fn take_back(out: cli.File) {
  hide_and_remove(out) catch _ { io.remove_tree(out.path(), durable: false) }
}

// The rename stops a kill from leaving part of the tree.
fn hide_and_remove(out: cli.File) {
  place = Place.of(out)
  place.parent.rename_new(place.shown, place.hidden, durable: false)
  place.parent.remove_tree(place.hidden, durable: false)
}
