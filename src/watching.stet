// Notices changes to the journal in whichever folder has the board's path, since a helper may put a
// backup in its place.
import file_details
import file_watch { TreeWatch }
import io
import system
import tasks
import unix
import ./folders { journal_name, journal_path }

// inotify doesn't say when a path comes to lead somewhere else, so that's checked this often. So is
// the journal, if the folder can't be watched.
const check_interval = 1s

pub unique type Watch {
  folder: Path,
  checked: Check,
  tree: TreeWatch? = none,  // It's none while there's no such folder, or it can't be watched.
  has_warned: Bool = false,
}

// What the path led to, and when. The journal is looked at only if there's no `tree`.
data Check { at: MonotonicTime, identity: Identity? = none, journal: Stamp? = none }

data Identity { device: Int, inode: Int }

// A copy can put a file's time of modification back, but not its time of change.
data Stamp { inode: Int, size: Int, changed: system.FileTime }

pub type News =
  | nothing
  | journal_changed
  | folder_changed  // This watch is of no more use until it's restarted.

pub fn Watch.new(folder: Path) -> Watch {
  var watch = Watch { folder, checked: Check { at: Clock.monotonic() } }
  watch.restart()
  watch
}

pub fn Watch.restart(edit self) {
  @tree = none  // The new watch may need what the old one holds.
  @checked = check(@folder, with_journal: false)
  @tree = file_watch.watch_tree(@folder, ["/recordings"]) catch e {
    if e.reason is :not_folder { fail e }
    if e.reason is :missing { @checked.identity = none } else { @do_without(e) }
    return
  }
}

// Other programs may have used up inotify's watches or instances, and the user still has to speak.
fn Watch.do_without(edit self, failure: io.Error) {
  @tree = none
  @checked.journal = stamp_of(@folder)
  if @has_warned { return }
  Log.line("saver: can't watch {failure}. It will be checked every second instead")
  @has_warned = true
}

// Waits for something to happen. It loses no news if it's canceled, and puts off no check.
pub fn Watch.next(edit self) -> News {
  var changes = List<unix.Change>(), failure: io.Error? = none
  (folder, was, with_journal) = (@folder, @checked, @tree is none)
  (_, now) = tasks.race(
    () => changes = next_changes(edit @tree) catch e {
      failure = e
      []
    },
    () => check_until_changed(folder, was, with_journal),
  )

  @checked = now
  if now.identity != was.identity or changes.any(change => change.kind is :watch_ended) {
    return :folder_changed
  }

  if failure is some(e) {
    @do_without(e)
    return :journal_changed  // It may have, unseen.
  }

  if now.journal != was.journal or changes.any(affects_journal) {
    :journal_changed
  } else {
    :nothing
  }
}

fn next_changes(edit tree: TreeWatch?) -> List<unix.Change> {
  if edit tree is some(watching) { return watching.next() else [] }
  _ = tasks.sleep(forever)
  []
}

// Returns the first check that finds a difference, or the latest if it's canceled.
fn check_until_changed(folder: Path, was: Check, with_journal: Bool) -> Check {
  var latest = was
  while (latest.identity, latest.journal) == (was.identity, was.journal) {
    pause = latest.at + check_interval - Clock.monotonic()
    if pause > 0s and tasks.sleep(pause) is not :woke { break }
    latest = check(folder, with_journal)
  }

  latest
}

fn check(folder: Path, with_journal: Bool) -> Check {
  journal = if with_journal { stamp_of(folder) } else { none }
  Check { at: Clock.monotonic(), identity: identity_of(folder), journal }
}

// These two are none for what can't be looked at, too. Reading the board then says what's wrong.
fn identity_of(folder: Path) -> Identity? {
  stat = try (io.stat(folder) catch _ { none })
  Identity { device: stat.device, inode: stat.inode }
}

fn stamp_of(folder: Path) -> Stamp? {
  file = try (file_details.metadata(journal_path(folder), follow: true) catch _ { none })
  Stamp { inode: file.inode, size: file.size, changed: file.changed }
}

// A close doesn't count, since every refresh closes the journal and would set off the next one.
fn affects_journal(change: unix.Change) -> Bool {
  change.kind is :events_lost
    or change.name == journal_name.bytes
      and change.kind is :written | :created | :moved_here | :moved_away | :removed
}
