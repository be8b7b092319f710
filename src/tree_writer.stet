part of main

// Makes a new folder, which appears whole or not at all. It's built under a hidden name, and the
// report is printed before it's renamed, so that a lost report leaves nothing to take back.
fn save_tree(trimmed: Image, out: cli.File, report_bytes: [u8]) {
  claim before take_back(_) { is_saved returned true }

  var waiting = trimmed.entries(), is_reported = false
  waiting.reverse()
  keep = file_trees.Preserve { times: false }
  _ = file_trees.save_tree_preserving(
    out.path(),
    tree_options(),
    keep,
    none,
    (_, edit contents) => {
      if waiting.pop() is some(entry) { return step_for(entry, edit contents) }
      io.write_stdout(report_bytes)
      is_reported = true
      :done
    },
  ) catch error.Error(e) {
    // The last sync comes after the rename, so a failing disk can leave the folder in place.
    if is_reported and e.code == "other" and is_saved(trimmed, out) { take_back(out) }
    fail FileError { name: out.text(), problem: "{e.detail()}".trim_prefix("\"{out.text()}\": ") }
  }
}

// The defaults are for untrusted archives, with limits and private files.
fn tree_options() -> system.TreeOptions {
  system.TreeOptions {
    max_total_bytes: Size.largest(),
    max_entries: Size.largest(),
    max_name_bytes: Size.largest(),
    max_depth: Size.largest(),
    special_files: :inside_links_or_reject,
    allow_control_chars: true,
    mode: 0o666,
  }
}

fn step_for(entry: image.Entry, edit contents: List<u8>) -> system.UnpackStep {
  match entry {
    :folder(name) => :folder(name, system.EntryMetadata {})
    :hard_link(name, to) => :hard_link(name, to, system.EntryMetadata {})
    :file(name, bytes) => {
      contents.extend(bytes)
      :file(name, system.EntryMetadata {})
    }
  }
}

// Whether each of the image's names can be read back from the folder.
fn is_saved(trimmed: Image, out: cli.File) -> Bool {
  saved = Tree.open(out.path()) catch _ { return false }
  trimmed.files.all((bytes, linked) => linked.all(name => saved.read(name) == bytes)) catch _ {
    false
  }
}

fn take_back(out: cli.File) {
  hide_and_remove(out) catch _ { io.remove_tree(out.path(), durable: false) }
}

// The rename stops a kill from leaving part of the tree. The hidden name is the one that the save
// used, which the limits allow.
fn hide_and_remove(out: cli.File) {
  name = out.path().name() else fail io.error(out.path(), :invalid)
  :ok(handle) = FileInfo.open_parent(out.path(), :manage) else fail io.error(out.path(), :other)
  parent = file_details.folder_of(io.File.of(handle, out.text()))
  shown = system.decode_file_name(name.bytes)
  hidden = ".partial-tree-of-{shown}"
  parent.rename_new(shown, hidden, durable: false)
  parent.remove_tree(hidden, durable: false)
}
