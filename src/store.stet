// Makes and reads a board's folder, which has the file `journal`, and the folders `recordings` and
// `set-aside`. turns.stet changes it.
import io
import ./folders { Folder }
import ./histories { History }
import ./journals { Journal }
import ./problems { Problem }
import ./recordings

pub fn create(path: Path, history: History) {
  io.make_private_folders(path)  // It holds someone's voice.
  folder = Folder.hold(path, shared: false)

  // A new history wouldn't need the old one's recordings, so the next tidy would set them aside.
  if not folder.files.exists(folder.journal) and not recordings.stored(folder).is_empty() {
    fail Problem.lost_journal
  }

  folder.files.save_new(
    folder.journal,
    journals.encode(history),
  ) catch io.Error { reason: :exists, .. } {
    fail Problem.already_a_board
  }
}

pub fn require_board(path: Path) {
  if not io.exists(folders.journal_path(path)) { fail Problem.no_board }
}

pub fn hold(path: Path, shared: Bool) -> Folder {
  require_board(path)
  Folder.hold(path, shared)
}

// This writes nothing, so it works on a disk that's full or has turned read-only.
pub fn read(path: Path) -> Journal {
  folder = hold(path, shared: true)
  parse(folder.files.read(folder.journal))
}

pub fn parse(bytes: [u8]) -> Journal {
  Journal.read(bytes) catch _ { fail Problem.unreadable }
}

// Reads the journal and every recording that it needs, and returns those that are missing or whose
// sound has changed.
pub fn audit(path: Path) -> (Journal, List<Text>) {
  folder = hold(path, shared: true)
  journal = parse(folder.files.read(folder.journal))
  faulty = recordings.faulty(folder, journal.history)
  (journal, faulty)
}
