// A throwaway copy of the class's folder, in which programs can be run without harming its files.
//
// The copy is as far below a root of its own as the class is below /, and the folders on the way
// down have links to all that's in the real ones. So a relative path or a link that would lead into
// the class leads into the copy, and one that would lead outside still gets there.
import exec
import file_changes
import file_details
import io
import system
import unix
import ./class { Step }

// A step whose programs run in a copy. They see `root` at the start of their folders' full paths.
pub type Scratch { pub readonly step: Step, pub readonly root: Text }

// Makes the copy in the class's notes/, and removes it once `use` returns.
pub fn with_copy<T: Owned>(class: Path, step: Step, use: fn(Scratch) -> T) -> T {
  notes: Path = "{class}/notes"
  place = copy io.real_path(class).trim_prefix("/")
  file_changes.with_temp_folder_in(notes, (name, root) => {
    root_path: Path = "{notes}/{name}"
    real_root = io.real_path(root_path)
    copied = root_path.inside(place) else fail root.error(place, :invalid)
    root.make_folders(place, durable: false)

    // The other learners' notes may be large, and are still being written.
    for entry in io.walk(class, below => not below.starts_with("notes/"), skip_if_denied) {
      at = "{place}/{entry.name}"
      to = root_path.inside(at) else fail root.error(at, :invalid)
      match entry.stat.kind {
        :folder => root.make_folders(at, durable: false)
        :file => file_details.copy_with_times(entry.path, to, durable: false) catch e {
          skip_if_denied(entry.name, e)
        }
        :link => make_link(root, at, under(real_root, file_details.link_target(entry.path)))
        :pipe => file_details.make_pipe(to, 0o600)
        :socket | :char_device | :block_device | :unknown => {}
      }
    }

    for neighbor in neighbors_of(place) {
      target = if neighbor.link is some(link) { under(real_root, link) } else { neighbor.path }
      make_link(root, system.decode_file_name(neighbor.path[1..]), target)
    }

    use(Scratch { step: step.in_class(copied.any_links()), root: real_root })
  })
}

// The programs can't read such a file either.
fn skip_if_denied(_name: Str, failure: io.Error) {
  if failure.reason is not :denied { fail failure }
}

// Where a link's copy has to lead.
fn under(root: Str, target: [u8]) -> List<u8> {
  if target.starts_with("/") { concat([system.raw_name_bytes(root), target]) } else { copy target }
}

fn make_link(root: io.Folder, at: Str, target: [u8]) {
  root.with_parent(at, (folder, name) => {
    made = FileControl.any_link_in(target, folder.handle, system.raw_name_bytes(name))
    if made is :failed(reason) { fail reason }
  })
}

// Something that's beside the class's folder, or beside a folder above it. If it's a link, `link`
// is its target.
data Neighbor { path: List<u8>, link: List<u8>? }

// The runner may read no folder but the class's, so `find` lists these. A program can't reach
// what's left out, which may cost it a small example but harms nothing.
fn neighbors_of(place: Str) -> List<Neighbor> {
  var way: List<Text> = ["/"], path = ""
  for name in place.split('/') {
    path.add("/{name}")
    way.push(path)
  }

  above = exec.any_argument(way[..way.size - 1])
  command: Command = "find {above} -mindepth 1 -maxdepth 1 -printf %p\\0%l\\0"
  listing = exec.run(command, timeout: 10s) catch _ { return [] }
  listing.unchecked_output.split(0).list().chunks(2).filter_map(fields => {
    [found, link] = fields else return none
    if way.has(system.decode_file_name(found)) { return none }
    Neighbor { path: copy found, link: if link.is_empty() { none } else { copy link } }
  })
}
