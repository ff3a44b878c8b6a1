// What can be wrong with a board's folder, and how a helper is told.
import ./journals { Journal }

pub type Problem =
  | no_board
  | already_a_board
  | unreadable
  | lost_journal
  | damaged(line_number: Int)
  | unfinished(line_number: Int)
  | faulty_recordings

pub Problem is Shown {
  fn text(self) -> Text {
    match self {
      :no_board => "there's no board in that folder. Make one with init"
      :already_a_board => "there's already a board in that folder"
      :unreadable => "the journal can't be read. Restore it from a backup"
      :lost_journal => "that folder has recordings but no journal. Restore it from a backup"
      :faulty_recordings => "some recordings have to be restored from a backup, or made again"
      :damaged(line) =>
        "line {line} of the journal is damaged, so that edit and all later ones are left out, and "
          + "nothing can be changed. Restore it from a backup, or cut it off before that line"
      :unfinished(line) =>
        "line {line} of the journal is unfinished, so it's left out, and nothing is forgotten or "
          + "cleared. If a crash left it, the next edit will drop it. If not, restore the journal "
          + "from a backup"
    }
  }
}

pub fn refuse_damage(journal: Journal) {
  if journal.ending is :damaged { fail Problem.damaged(journal.next_line_number()) }
}

pub fn refuse_torn_end(journal: Journal) {
  if journal.ending is :torn { fail Problem.unfinished(journal.next_line_number()) }
}

// What to tell whoever is shown this journal. An unfinished end may have been saved edits, which
// can be restored only until the next edit drops it.
pub fn notice_of_torn_end(journal: Journal) -> Text? {
  if journal.ending is :torn { Problem.unfinished(journal.next_line_number()).text() } else { none }
}
