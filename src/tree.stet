// Finds and reads the zones below a folder.
import file_details
import io
import system
import ./choice { Choice, covers }

pub type Tree { pub readonly path: Path, folder: io.Folder }

// The names of the chosen things in a tree, other than its folders.
pub data Inventory { zones: Set<Text> = Set(), skipped: Set<Text> = Set() }

pub type BadChoice = covers_no_zone(Text) | nothing_chosen(trees: List<Text>)

pub BadChoice is Shown {
  fn text(self) -> Text {
    match self {
      :covers_no_zone(option) => "--only \"{option}\" covers no zone"
      :nothing_chosen(trees) =>
        "no zone is chosen in {trees.map(tree => "\"{tree}\"").join(" or ")}"
    }
  }
}

pub fn Tree.open(take path: Path) -> Tree { Tree { folder: io.Folder.open_to_read(path), path } }

// Returns the name with the tree's before it, for a message.
pub fn Tree.full_name(self, name: Str) -> Text { @folder.name_of(name) }

pub fn Tree.read(self, name: Str) -> List<u8> { @open_file(name).read_all() }

// What isn't chosen mustn't fail a run, so it isn't even looked up, as `io.walk` would do.
pub fn Tree.inventory(self, choice: Choice) -> Inventory {
  claim if succeeds {
    every name: Text {
      if result.zones.has(name) or result.skipped.has(name) { choice.has(name) }
    }
  }

  var found = Inventory {}, waiting = @folder.list_names()
  while waiting.pop() is some(name) {
    if not choice.reaches(name) { continue }
    if @kind(name) is :folder {
      for child in @folder.list_names(name) { waiting.push("{name}/{child}") }
    } else if choice.has(name) {
      if @is_zone(name) { found.zones.add(name) } else { found.skipped.add(name) }
    }
  }

  found
}

// `chosen` has the zones that the choice found in any of the trees.
pub fn check_choice(choice: Choice, trees: [Tree], chosen: Set<Text>) {
  for option in choice.only {
    if not chosen.any(name => covers(option, name))
        and not trees.any(tree => tree.may_have_zone_under(option)) {
      fail BadChoice.covers_no_zone(option)
    }
  }

  if chosen.is_empty() {
    fail BadChoice.nothing_chosen(trees.map(tree => tree.path.display()))
  }
}

// This looks at what `--except` leaves out, so what can't be read gets the benefit of the doubt.
fn Tree.may_have_zone_under(self, option: Str) -> Bool {
  found = @inventory(Choice { only: [option] }) catch _ { return true }
  not found.zones.is_empty()
}

fn Tree.is_zone(self, name: Str) -> Bool {
  @leads_to_file(name) and @open_file(name).read_exact(0, 4) == "TZif".bytes
}

// Whether it's a regular file, or a symbolic link to one.
fn Tree.leads_to_file(self, name: Str) -> Bool {
  kind = @kind(name)
  if kind is not :link { return kind is :file }
  link = @link_path(name)
  target = io.stat(link) catch e {
    // If the link's own path is valid, then it's in a loop or names what no file could be called.
    if e.reason is :invalid and io.exists(link) { return false }
    fail e
  }

  target?.kind == :file
}

fn Tree.open_file(self, name: Str) -> io.File {
  if @kind(name) is :link {
    file_details.open_regular_file(@link_path(name))
  } else {
    @folder.open(name)
  }
}

// This doesn't follow a link.
fn Tree.kind(self, name: Str) -> system.FileKind {
  @folder.stat(name)?.kind else fail @folder.error(name, :missing)
}

// A link to a zone may lead anywhere, as localtime does.
fn Tree.link_path(self, name: Str) -> Path {
  (@path.inside(name) else fail @folder.error(name, :invalid)).any_links()
}
