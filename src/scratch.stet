// A throwaway copy of the class's folder, in which programs can be run without harming its files.
//
// The copy is as far below a root of its own as the class is below /, and the folders on the way
// down have links to all that's in the real ones. So a relative path or a link that would lead into
// the class leads into the copy, and one that would lead outside still gets there.
import exec
import file_changes
import file_details
import io
import system
import unix
import ./class { Step }

// Steps whose programs run in a copy. They see `root` at the start of their folders' full paths.
pub type Scratch { pub readonly steps: List<Step>, pub readonly root: Text }

// The folder that stands for /. `path` is its full path, and `class` is the real class's.
data Root { folder: io.Folder, path: Text, class: Text }

pub type Purpose = search | practice

// Whether the copy has what's in a folder, which is named from the class's.
fn Purpose.needs(self, folder: Str) -> Bool {
  match self {
    // The learners' notes may be large, and are still being written.
    :search => not folder.starts_with("notes/")
    // A program has to find all that it would in class, so only the copies themselves are left out.
    :practice => not (folder.starts_with("notes/tmp-") and folder.ends_with("~"))
  }
}

// Makes the copy in the class's notes/, and removes it once `use` returns.
pub fn with_copy<T: Owned, E>(
  class: Path,
  steps: [Step],
  purpose: Purpose,
  use: fn(Scratch) -> T fails E,
) -> T {
  claim never uses Stdout except [use]

  notes: Path = "{class}/notes"
  if not io.exists(notes) { io.make_private_folders(notes) }
  file_changes.with_temp_folder_in(notes, (name, _) => {
    top: Path = "{notes}/{name}"
    root = Root {
      folder: io.Folder.open_to_edit(top),
      path: io.real_path(top),
      class: io.real_path(class),
    }

    copied = top.inside(root.class[1..]) else fail io.error(class, :invalid)
    root.copy_class(class, copied, purpose)
    for neighbor in neighbors_of(root.class) {
      match neighbor.link {
        some(target) => root.copy_link(neighbor.path, target)
        none => root.make_link(neighbor.path, neighbor.path)
      }
    }

    use(Scratch { steps: steps.map(step => step.in_class(copied.any_links())), root: root.path })
  })
}

fn Root.copy_class(self, from: Path, to: Path, purpose: Purpose) {
  io.make_folders(to, durable: false)
  for entry in io.walk(from, below => purpose.needs(below), skip_if_unreadable) {
    copied = to.inside(entry.name) else fail io.error(entry.path, :invalid)
    @copy_entry(entry, copied) catch io.Error(e) { skip_if_unreadable(entry.name, e) }
  }
}

// The programs can't read such a file either. One goes missing if the running class removes it.
fn skip_if_unreadable(_name: Str, failure: io.Error) {
  if failure.reason is not :denied | :missing { fail failure }
}

fn Root.copy_entry(self, entry: io.WalkEntry, to: Path) {
  match entry.stat.kind {
    :folder => io.make_folders(to, durable: false)
    :file => copy_file(entry.path, to)
    :link => {
      target = system.decode_file_name(file_details.link_target(entry.path))
      @copy_link("{@class}/{entry.name}", target)
    }
    :pipe => file_details.make_pipe(to, 0o600)
    :socket | :char_device | :block_device | :unknown => {}
  }
}

// The running class may keep writing to a file. Then it's copied as a program would read it.
fn copy_file(from: Path, to: Path) {
  file_details.copy_with_times(from, to, durable: false) catch io.Error { reason: :busy, .. } {
    (original, copied) = (io.open(from), io.create_new(to, none))
    _ = file_details.copy_permissions(original, copied)

    // This is only busy if the file has become shorter.
    original.read_with(chunk => copied.add(chunk)) catch io.Error { reason: :busy, .. } {}
  }
}

// A link may come back into the class, or above it, by way of links in other folders. Those aren't
// copied, so its copy goes straight to where it ends.
fn Root.copy_link(self, link: Str, target: Str) {
  printed = exec.run("realpath -m -- {exec.any_argument(link)}", timeout: 10s)
  line = printed.output_if_ok()?.strip_suffix("\n") else fail @folder.error(link, :other)
  end = system.decode_file_name(line)
  is_near = end == "/" or "{end}/".starts_with("{@class}/") or @class.starts_with("{end}/")
  to = if is_near { end[..] } else { target }
  @make_link(link, if to.starts_with("/") { @path + to } else { copy to })
}

// `link` is a full path, from this root.
fn Root.make_link(self, link: Str, target: Str) {
  @folder.with_parent(link[1..], (folder, name) => {
    made = FileControl.any_link_in(
      system.raw_name_bytes(target),
      folder.handle,
      system.raw_name_bytes(name),
    )
    if made is :failed(reason) { fail reason }
  })
}

// Something that's beside the class's folder, or beside a folder above it. If it's a link, `link`
// is its target.
data Neighbor { path: Text, link: Text? }

// The runner may read no folder but the class's, so `find` lists these. A program can't reach
// what's left out, which may cost it a small example or spoil its practice, but harms no file.
fn neighbors_of(class: Str) -> List<Neighbor> {
  var way: List<Text> = ["/"], path = ""
  for name in class[1..].split('/') {
    path.add("/{name}")
    way.push(path)
  }

  above = exec.any_argument(way[..way.size - 1])
  command: Command = "find {above} -mindepth 1 -maxdepth 1 -printf %p\\0%l\\0"
  listing = exec.run(command, timeout: 10s) catch _ { return [] }
  fields = listing.unchecked_output.split(0).map(field => system.decode_file_name(field))
  fields.chunks(2).filter_map(pair => {
    [found, link] = pair else return none
    if way.has(found) { return none }
    Neighbor { path: found, link: if link.is_empty() { none } else { link } }
  })
}
