// A board's folder, locked and held open. A helper may move a backup to its path at any moment, and
// `files` is then still the folder that was locked.
import file_details
import file_trees
import io

pub const journal_name = "journal"

// For looking at the journal without the lock.
pub fn journal_path(folder: Path) -> Path { "{folder}/{journal_name}" }

// The lock is the folder's own flock, which the kernel releases however a run ends. The last three
// fields are paths inside `files`.
pub unique type Folder {
  path: Path,
  lock: io.Lock,
  pub readonly files: io.Folder,
  pub readonly journal: Text,
  pub readonly recordings: Text,
  pub readonly set_aside: Text,
}

// With `shared`, other readers are let in, and nothing can be changed.
pub fn Folder.hold(path: Path, shared: Bool) -> Folder {
  loop {
    lock = io.lock("{path}/", shared: shared)
    journal = followed(path, journal_name)
    recordings = followed(path, "recordings")
    set_aside = followed(path, "set-aside")
    files = if shared { io.Folder.open_to_read(path) } else { io.Folder.open_to_edit(path) }

    // These differ if a backup was restored just now.
    (locked, opened) = (file_details.metadata_of(lock.file), file_details.metadata_of(files))
    if (locked.device, locked.inode) == (opened.device, opened.inode) {
      return Folder { path, lock, files, journal, recordings, set_aside }
    }
  }
}

pub fn Folder.recording(self, name: Str) -> Text { "{@recordings}/{name}" }
pub fn Folder.aside(self, name: Str) -> Text { "{@set_aside}/{name}" }

// `inner` may be missing, as `recordings` is until the first recording.
pub fn Folder.names_in(self, inner: Str) -> List<Text> {
  @files.list_names(inner) catch io.Error { reason: :missing, .. } { [] }
}

// Whoever saves a file holds the lock, so no save is still using one of these.
pub fn Folder.clear_half_written(self) {
  for inner in ["", @recordings] {
    for name in @names_in(inner) {
      if not file_trees.is_unfinished(name) { continue }
      path = if inner.is_empty() { name } else { "{inner}/{name}" }
      if @files.stat(path)?.kind == :file { @files.remove(path, durable: false) }
    }
  }
}

pub fn Folder.read_sound(self, file: Str) -> List<u8> {
  @files.read(file) catch io.Error { reason: :link, .. } { @files.read(followed(@path, file)) }
}

// An open folder follows no link, so this says where one leads inside it. If it leads nowhere or
// outside, that's reported by the first call that needs it.
fn followed(path: Path, name: Str) -> Text {
  file_details.resolve_inside_text(path, name, :follow) catch _ { copy name }
}
