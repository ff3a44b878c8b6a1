// A board's folder, which has the file `journal` and the folder `recordings`. The lock is the
// folder's own flock, which the kernel releases however a run ends.
import file_changes
import io
import ./boards { Board, Flaw, Recording }
import ./histories { Author, Edit, History }
import ./journals { Journal }
import ./requests { BadRequest, Request }
import ./retention
import ./wording { Names, Refused }

pub type Problem =
  | no_board
  | already_a_board
  | unreadable
  | lost_journal
  | damaged(line_number: Int)
  | unfinished(line_number: Int)
  | faulty_recordings

pub Problem is Shown {
  fn text(self) -> Text {
    match self {
      :no_board => "there's no board in that folder. Make one with init"
      :already_a_board => "there's already a board in that folder"
      :unreadable => "the journal can't be read. Restore it from a backup"
      :lost_journal => "that folder has recordings but no journal. Restore it from a backup"
      :faulty_recordings => "some recordings have to be restored from a backup, or made again"
      :damaged(line) =>
        "line {line} of the journal is damaged, so that edit and all later ones are left out, and "
          + "nothing can be changed. Restore it from a backup, or cut it off before that line"
      :unfinished(line) =>
        "line {line} of the journal is unfinished, so nothing is forgotten or cleared. If a crash "
          + "left it, the next edit will drop it. If not, restore the journal from a backup"
    }
  }
}

fn journal_path(folder: Path) -> Path { "{folder}/journal" }
fn recordings_path(folder: Path) -> Path { "{folder}/recordings" }
fn recording_path(folder: Path, name: Str) -> Path { "{recordings_path(folder)}/{name}" }

// The folder is made for the first recording. Any other files in it are left alone.
fn stored_recordings(folder: Path) -> List<Text> {
  names = io.list_names(recordings_path(folder)) catch io.Error { reason: :missing, .. } { [] }
  names.filter(name => Recording.of(name) is not none)
}

pub fn create(folder: Path, history: History) {
  io.make_private_folders(folder)  // It holds someone's voice.
  _lock = io.lock("{folder}/")

  // A new history wouldn't need the old one's recordings, so the next tidy would delete them.
  if not io.exists(journal_path(folder)) and not stored_recordings(folder).is_empty() {
    fail Problem.lost_journal
  }

  io.save_new(
    journal_path(folder),
    journals.encode(history),
  ) catch io.Error { reason: :exists, .. } {
    fail Problem.already_a_board
  }
}

pub fn require_board(folder: Path) {
  if not io.exists(journal_path(folder)) { fail Problem.no_board }
}

fn lock(folder: Path, shared: Bool) -> io.Lock {
  require_board(folder)
  io.lock("{folder}/", shared: shared)
}

// This writes nothing, so it works on a disk that's full or has turned read-only.
pub fn read(folder: Path) -> Journal {
  _lock = lock(folder, shared: true)
  parse(io.read(journal_path(folder)))
}

fn parse(bytes: [u8]) -> Journal {
  Journal.read(bytes) catch _ { fail Problem.unreadable }
}

pub fn refuse_damage(journal: Journal) {
  if journal.ending is :damaged { fail Problem.damaged(journal.next_line_number()) }
}

// Reads the journal and every recording that it needs, and returns those that are missing or whose
// sound has changed.
pub fn audit(folder: Path) -> (Journal, List<Text>) {
  _lock = lock(folder, shared: true)
  journal = parse(io.read(journal_path(folder)))
  var faulty = List<Text>()
  for name in retention.needed_recordings(journal.history) {
    sound = io.read(recording_path(folder, name)) catch io.Error { reason: :missing, .. } { [] }
    if requests.recording_name(sound) != name { faulty.push(name) }
  }

  (journal, faulty)
}

// One run's turn at changing the board. Other runs wait until it's dropped.
pub unique type Turn {
  folder: Path,
  lock: io.Lock,
  log: io.Appender,
  pub readonly journal: Journal,
}

// What a run that stays open keeps between turns, so that it reads only what others have added.
pub unique type Cache { journal: Journal, bookmark: io.Bookmark }

// This changes no byte of the journal, so it's safe while someone is copying a backup over it.
pub fn Turn.begin(folder: Path, take cache: Cache? = none) -> Turn {
  held = lock(folder, shared: false)
  var (log, journal) = open_journal(folder, cache)
  refuse_damage(journal)

  // A run that was killed may have left the journal, or its name, unsynced. If this turn built on
  // that, a power cut could spoil more than the last line, or bring back edits whose recordings
  // have been cleared.
  if log.change is not :same { log.sync() }
  Turn { folder, lock: held, log, journal }
}

fn open_journal(folder: Path, take cache: Cache?) -> (io.Appender, Journal) {
  some(Cache { journal: known, bookmark }) = take cache else {
    log = io.open_appender(journal_path(folder))
    journal = parse(log.file.read_all())
    return (log, journal)
  }

  log = io.open_appender(journal_path(folder), bookmark)
  var journal = known
  match log.change {
    :same => {}
    :grown(_) => {
      var rest = List<u8>()
      log.file.read_with(at: journal.size, piece => rest.extend(piece))
      journal.read_on(rest) catch _ { fail Problem.unreadable }
    }
    :other => journal = parse(log.file.read_all())
  }

  (log, journal)
}

pub fn Turn.end(take self) -> Journal { take @journal }

// It's none after a failed write, when the journal in memory may be ahead of the disk.
pub fn Turn.end_with_cache(take self) -> Cache? {
  Turn { log, journal, lock: _held, .. } = take self
  Cache { bookmark: try log.into_bookmark(), journal }
}

// Returns the edit that was saved, or none if the board was like that already.
pub fn Turn.perform(edit self, request: Request, by: Author) -> Edit? {
  history = @journal.history
  board = request.applied_to(history.board, history.fresh) catch BadRequest(problem) {
    fail Refused { reason: Names.of(history).bad_request(problem) }
  }

  // The sound is on the disk before the journal names it.
  if request is :record(record) and record.sound is some(sound) {
    io.make_private_folders(recordings_path(@folder))
    io.save(recording_path(@folder, requests.recording_name(sound)), sound)
  }

  @commit(board, by)
}

// Makes `board` the current one, by adding one line to the journal.
pub fn Turn.commit(edit self, board: Board, by: Author) -> Edit? {
  // Nothing is written unless the history has accepted it, which it does only for a sound board.
  claim before io.Appender.add(_, _) { History.replay returned _ }
  claim io.Appender.add.calls.size <= 1
  claim if succeeds and result is not none { io.Appender.add returned _ }
  claim if succeeds {
    after io.Appender.add(_, _) returned _ { io.Appender.sync returned _ }
  }

  change = try @journal.history.edit_to(board, by, Clock.now())
  saved = @journal.size
  line = @journal.add(change) catch e {
    match e {
      Flaw(flaw) => fail Refused { reason: Names.of(@journal.history).flaw(flaw, board) }
      histories.Misfit(_) => panic("the edit was made from this history")
    }
  }

  if @journal.ending is :torn { @cut_torn_end(saved) }
  @log.add(line)
  @log.sync()
  change
}

fn Turn.cut_torn_end(edit self, size: Size) {
  Log.line("saver: dropped an unfinished edit at the end of the journal")
  @log.cut_to(size)
  @log.sync()
  @journal.ending = :clean
}

// Forgets the oldest `count` edits, and then clears the recordings that only they needed. Returns
// how many recordings that was. It ends the turn, since the journal is then another file.
pub fn Turn.forget(take self, count: Size) -> Int {
  require count <= @journal.history.edits.size

  @refuse_torn_end()
  if count > 0 {
    text = @journal.forget(count) catch _ { fail Problem.unreadable }
    io.save(journal_path(@folder), text)
  }

  @clear_recordings()
}

// Deletes the recordings that nothing refers to, and returns how many there were.
pub fn Turn.clear_recordings(self) -> Int {
  @refuse_torn_end()
  needed = retention.needed_recordings(@journal.history)
  var cleared = 0
  for name in stored_recordings(@folder) {
    if needed.has(name) { continue }
    @delete_recording(name)
    cleared += 1
  }

  // A crash while a recording or a journal was being written may have left part of one.
  _ = file_changes.remove_temps(@folder)
  if io.exists(recordings_path(@folder)) { _ = file_changes.remove_temps(recordings_path(@folder)) }
  cleared
}

// What looks like a crash's leavings may be a saved edit that has lost a sector, and that needs a
// recording.
fn Turn.refuse_torn_end(self) {
  if @journal.ending is not :clean { fail Problem.unfinished(@journal.next_line_number()) }
}

fn Turn.delete_recording(self, name: Str) {
  proved require @journal.ending is :clean
  proved require not retention.refers_to(@journal.history, name)

  io.remove(recording_path(@folder, name))
}
