// Notices changes to the journal in whichever folder has the board's path, since a helper may put a
// backup in its place.
import file_watch { TreeWatch }
import io
import tasks
import unix

// inotify doesn't say when a path comes to lead somewhere else, so that's looked at this often.
const path_check_interval = 2s

// `tree` is none while there's no such folder.
pub unique type Watch { folder: Path, identity: Identity?, tree: TreeWatch? }

data Identity { device: Int, inode: Int }

pub type News =
  | nothing
  | journal_changed
  | folder_changed  // This watch is of no more use.

pub fn Watch.new(folder: Path) -> Watch {
  identity = identity_of(folder)
  tree = some(file_watch.watch_tree(folder, [
    "/recordings",
  ])) catch io.Error { reason: :missing, .. } {
    return Watch { folder, identity: none, tree: none }
  }

  Watch { folder, identity, tree }
}

// Waits for something to happen. It loses no news if it's canceled.
pub fn Watch.next(edit self) -> News {
  var changes = List<unix.Change>(), failure: io.Error? = none
  (folder, identity) = (@folder, @identity)
  (_, is_replaced) = tasks.race(
    () => changes = next_changes(edit @tree) catch e {
      failure = e
      []
    },
    () => is_replaced_later(folder, identity),
  )

  if is_replaced or changes.any(change => change.kind is :watch_ended) { return :folder_changed }
  if failure is some(e) { fail e }
  if changes.any(affects_journal) { :journal_changed } else { :nothing }
}

fn next_changes(edit tree: TreeWatch?) -> List<unix.Change> {
  if edit tree is some(watching) { return watching.next() else [] }
  _ = tasks.sleep(forever)
  []
}

// Returns false only if it's canceled.
fn is_replaced_later(folder: Path, identity: Identity?) -> Bool {
  while tasks.sleep(path_check_interval) is :woke {
    // A new watch meets the same failure, if it lasts, and reports it.
    now = identity_of(folder) catch _ { return true }
    if now != identity { return true }
  }

  false
}

fn identity_of(folder: Path) -> Identity? {
  io.stat(folder).map(stat => Identity { device: stat.device, inode: stat.inode })
}

// A close doesn't count, since every refresh closes the journal and would set off the next one.
fn affects_journal(change: unix.Change) -> Bool {
  change.kind is :events_lost
    or change.name == "journal".bytes
      and change.kind is :written | :created | :moved_here | :moved_away | :removed
}
