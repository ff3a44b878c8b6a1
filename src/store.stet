// A board's folder, which has the file `journal` and the folders `recordings` and `set-aside`. The
// lock is the folder's own flock, which the kernel releases however a run ends.
import file_changes
import io
import system
import ./boards { Board, Flaw, Recording, is_same, is_sound }
import ./histories { Author, Edit, History }
import ./journals { Journal, records }
import ./requests { BadRequest, Request }
import ./retention
import ./wording { Names, Refused }

pub type Problem =
  | no_board
  | already_a_board
  | unreadable
  | lost_journal
  | damaged(line_number: Int)
  | unfinished(line_number: Int)
  | faulty_recordings

pub Problem is Shown {
  fn text(self) -> Text {
    match self {
      :no_board => "there's no board in that folder. Make one with init"
      :already_a_board => "there's already a board in that folder"
      :unreadable => "the journal can't be read. Restore it from a backup"
      :lost_journal => "that folder has recordings but no journal. Restore it from a backup"
      :faulty_recordings => "some recordings have to be restored from a backup, or made again"
      :damaged(line) =>
        "line {line} of the journal is damaged, so that edit and all later ones are left out, and "
          + "nothing can be changed. Restore it from a backup, or cut it off before that line"
      :unfinished(line) =>
        "line {line} of the journal is unfinished, so it's left out, and nothing is forgotten or "
          + "cleared. If a crash left it, the next edit will drop it. If not, restore the journal "
          + "from a backup"
    }
  }
}

fn journal_path(folder: Path) -> Path { "{folder}/journal" }
fn marker_path(folder: Path) -> Path { "{folder}/journal.syncing" }
fn recordings_path(folder: Path) -> Path { "{folder}/recordings" }
fn recording_path(folder: Path, name: Str) -> Path { "{recordings_path(folder)}/{name}" }
fn set_aside_path(folder: Path) -> Path { "{folder}/set-aside" }
fn aside_path(folder: Path, name: Str) -> Path { "{set_aside_path(folder)}/{name}" }

// The folder is made for the first recording. Any other files in it are left alone.
fn stored_recordings(folder: Path) -> List<Text> {
  names = io.list_names(recordings_path(folder)) catch io.Error { reason: :missing, .. } { [] }
  names.filter(name => Recording.of(name) is not none)
}

pub fn create(folder: Path, history: History) {
  io.make_private_folders(folder)  // It holds someone's voice.
  _lock = io.lock("{folder}/")

  // A new history wouldn't need the old one's recordings, so the next tidy would set them aside.
  if not io.exists(journal_path(folder)) and not stored_recordings(folder).is_empty() {
    fail Problem.lost_journal
  }

  io.save_new(
    journal_path(folder),
    journals.encode(history),
  ) catch io.Error { reason: :exists, .. } {
    fail Problem.already_a_board
  }
}

pub fn require_board(folder: Path) {
  if not io.exists(journal_path(folder)) { fail Problem.no_board }
}

fn lock(folder: Path, shared: Bool) -> io.Lock {
  require_board(folder)
  io.lock("{folder}/", shared: shared)
}

// This writes nothing, so it works on a disk that's full or has turned read-only.
pub fn read(folder: Path) -> Journal {
  _lock = lock(folder, shared: true)
  parse(io.read(journal_path(folder)))
}

fn parse(bytes: [u8]) -> Journal {
  Journal.read(bytes) catch _ { fail Problem.unreadable }
}

pub fn refuse_damage(journal: Journal) {
  if journal.ending is :damaged { fail Problem.damaged(journal.next_line_number()) }
}

pub fn refuse_torn_end(journal: Journal) {
  if journal.ending is :torn { fail Problem.unfinished(journal.next_line_number()) }
}

// What to tell whoever is shown this journal. An unfinished end may have been saved edits, which
// can be restored only until the next edit drops it.
pub fn warning(journal: Journal) -> Text? {
  if journal.ending is :torn { Problem.unfinished(journal.next_line_number()).text() } else { none }
}

// Reads the journal and every recording that it needs, and returns those that are missing or whose
// sound has changed.
pub fn audit(folder: Path) -> (Journal, List<Text>) {
  _lock = lock(folder, shared: true)
  journal = parse(io.read(journal_path(folder)))
  var faulty = List<Text>()
  for name in retention.needed_recordings(journal.history) {
    sound = io.read(recording_path(folder, name)) catch io.Error { reason: :missing, .. } { [] }
    if requests.recording_name(sound) != name { faulty.push(name) }
  }

  (journal, faulty)
}

// One run's turn at changing the board. Other runs wait until it's dropped.
pub unique type Turn {
  folder: Path,
  lock: io.Lock,
  log: io.Appender,
  pub readonly journal: Journal,
  found: ProofOnly<List<u8>>,  // What the journal's file held when the turn began.
}

// What the journal's file holds now, unless a write has failed.
pub spec fn Turn.on_disk(self) -> [u8] { @log.contents(@found) }

// Whether the file has the history that's in memory, and after that only a torn end, if any.
// It may lack its last newline.
pub spec fn Turn.is_in_step(self) -> Bool {
  @log.size == @on_disk().size
    and @log.added.size <= @log.size
    and @log.size - @log.added.size <= @found.size
    and @journal.is_read_from(@on_disk())
    and @journal.ending is not :damaged
}

// What a run that stays open keeps between turns, so that it reads only what others have added.
pub unique type Cache { journal: Journal, bookmark: io.Bookmark }

// Unless a sync has failed, this writes nothing to the journal, so it's safe while someone is
// copying a backup over it.
pub fn Turn.begin(folder: Path, take cache: Cache? = none) -> Turn {
  claim if succeeds { result.is_in_step() }

  // With no cache, what the turn takes for the file's contents was really read, and is synced.
  claim if succeeds and cache is none {
    io.Appender.sync returned _ and any io.File.read_exact(file, at, _) returned got {
      file.name == journal_path(folder).display() and at == 0 and got == result.on_disk()
    }
  }

  held = lock(folder, shared: false)
  (known, bookmark) = match take cache {
    some(Cache { journal, bookmark }) => (some(journal), some(bookmark))
    none => (none, none)
  }

  recover_from_failed_sync(folder)
  var log = io.open_appender(journal_path(folder), bookmark)
  is_new = known is none or log.change is not :same
  (journal, found) = catch_up(log, known)
  refuse_damage(journal)

  // A run that was killed may have left the journal, or its name, unsynced. If this turn built on
  // that, a power cut could spoil more than the last line, or bring back edits whose recordings
  // have been cleared.
  if is_new { sync(folder, edit log) }
  Turn { folder, lock: held, log, journal, found }
}

// What a failed sync has lost still reads back until the power goes, and no later sync saves it. So
// a marker stays in the folder unless the sync is seen to work. It needn't outlast a power cut.
fn sync(folder: Path, edit log: io.Appender) {
  set_marker(folder)
  log.sync()
  clear_marker(folder)
}

// Only a new copy of the journal is sure to reach the disk.
fn recover_from_failed_sync(folder: Path) {
  if not io.exists(marker_path(folder)) { return }
  io.save(journal_path(folder), io.read(journal_path(folder)))
  clear_marker(folder)
}

fn set_marker(folder: Path) { _ = io.open_to_write(marker_path(folder), durable: false) }
fn clear_marker(folder: Path) { io.remove(marker_path(folder), durable: false) }

// Returns the journal, and all of the file's bytes. If the log has only grown since `known` was
// read, it reads just the rest.
fn catch_up(log: io.Appender, take known: Journal?) -> (Journal, ProofOnly<List<u8>>) {
  if take known is some(earlier)
      and log.change is not :other
      and earlier.ending is not :no_newline
      and earlier.size <= log.size {
    var journal = earlier
    if journal.ending is :clean and journal.size == log.size {
      found = journal.bytes
      return (journal, found)
    }

    rest = read_from(log, journal.size)
    found: ProofOnly<List<u8>> = proof_only(journal.bytes + rest)
    journal.read_on(rest)
    return (journal, found)
  }

  bytes = read_from(log, 0)
  (parse(bytes), proof_only(bytes))
}

fn read_from(log: io.Appender, at: Size) -> List<u8> {
  log.file.read_exact(at, log.size - at) else fail log.file.error(:changed)
}

pub fn Turn.end(take self) -> Journal { take @journal }

// It's none after a failed write, when the journal in memory may be ahead of the disk.
pub fn Turn.end_with_cache(take self) -> Cache? {
  Turn { log, journal, lock: _held, .. } = take self
  Cache { bookmark: try log.into_bookmark(), journal }
}

// Returns the edit that was saved, or none if the board was like that already.
pub fn Turn.perform(edit self, request: Request, by: Author) -> Edit? {
  proved require @is_in_step()
  claim if succeeds and result is not none { io.Appender.sync returned _ }

  // The sound is on the disk before the journal names it.
  claim before Turn.commit(_, _, _) {
    if request is :record(record) and record.sound is some(sound) {
      any io.save(path, saved, _) returned _ {
        saved == sound and path == recording_path(old @folder, requests.recording_name(sound))
      }
    }
  }

  history = @journal.history
  board = request.applied_to(history.board, history.fresh) catch BadRequest(problem) {
    fail Refused { reason: Names.of(history).bad_request(problem) }
  }

  if request is :record(record) and record.sound is some(sound) {
    // A torn end goes first, or this sound would be set aside with it.
    if @journal.ending is :torn and board != @journal.history.board { @drop_torn_end() }
    io.make_private_folders(recordings_path(@folder))
    io.save(recording_path(@folder, requests.recording_name(sound)), sound)
  }

  @commit(board, by)
}

// Makes `board` the current one, by adding one line to the journal.
pub fn Turn.commit(edit self, board: Board, by: Author) -> Edit? {
  proved require @is_in_step()
  claim if succeeds { @is_in_step() and is_same(@journal.history.board, board) }
  claim if is_sound(board) { never fails Refused }
  claim if succeeds and not is_same(old @journal.history.board, board) { result is not none }

  // The file then has the earlier edits and this one, and nothing else, and it's all synced.
  claim if succeeds and result is some(change) {
    records(@on_disk(), @journal.history)
      and identical(@journal.history.edits, old @journal.history.edits + [change])
      and @journal.ending is :clean
      and @log.synced_size == @log.size
  }

  // Nothing is written unless the history has accepted it, which it does only for a sound board.
  claim before io.Appender.add(_, _) { History.replay returned _ }
  claim io.Appender.add.calls.size <= 1
  claim if succeeds and result is not none { io.Appender.add returned _ }
  claim if succeeds {
    after io.Appender.add(_, _) returned _ { io.Appender.sync returned _ }
  }

  change = try @journal.history.edit_to(board, by, Clock.now())

  // An edit that's refused leaves the file's end as it is.
  if @journal.ending is not :clean and board.flaw() is none {
    if @journal.ending is :torn { @drop_torn_end() } else { @restore_newline() }
  }

  line = @journal.add(change) catch e {
    match e {
      Flaw(flaw) => fail Refused { reason: Names.of(@journal.history).flaw(flaw, board) }
      histories.Misfit(_) => panic("the edit was made from this history")
    }
  }

  proof boards.same_is_sound(@journal.history.board, board)
  @log.add(line)
  sync(@folder, edit @log)
  change
}

// It writes the whole file again. If it just added the newline, a power cut could leave a zero in
// its place, and that would spoil a saved edit.
fn Turn.restore_newline(edit self) {
  claim if succeeds { @is_in_step() and @journal.ending is :clean }
  claim identical(@journal.history, old @journal.history)

  text = @journal.rewrite()
  io.save(journal_path(@folder), text)
  @log = io.open_appender(journal_path(@folder))
  if @log.size != text.size { fail @log.file.error(:changed) }
  @found = proof_only(text.bytes)
}

fn Turn.drop_torn_end(edit self) {
  proved require @is_in_step(), @journal.ending is :torn
  claim if succeeds { @is_in_step() and @journal.ending is :clean }
  claim identical(@journal.history, old @journal.history) and @folder == old @folder
  claim before io.Appender.cut_to(_, _) {
    any set_aside_unneeded(folder, history) returned _ {
      folder == old @folder and identical(history, old @journal.history)
    }
  }

  moved = set_aside_unneeded(@folder, @journal.history)
  var warning = "dropped an unfinished edit at the end of the journal"
  if moved > 0 {
    recordings = moved.with_noun("recording", "recordings")
    warning += ", and moved {recordings} to {set_aside_path(@folder).display()}"
  }

  warn(warning)
  @log.cut_to(@journal.size)
  sync(@folder, edit @log)
  @journal.ending = :clean
}

// Lines that are torn or lost may have named any recording that the history doesn't. Returns how
// many there were.
fn set_aside_unneeded(folder: Path, history: History) -> Int {
  claim if succeeds {
    any stored_recordings(_) returned names {
      every stored in names {
        retention.refers_to(history, stored) or set_aside(name: stored) returned _
      }
    }
  }

  needed = retention.needed_recordings(history)
  unneeded = stored_recordings(folder).filter(name => not needed.has(name))
  if not unneeded.is_empty() { io.make_private_folders(set_aside_path(folder)) }

  // A run that was killed may have left that folder, or its moves, unsynced. A power cut would then
  // lose a recording, or put it back.
  io.sync(folder)
  for done, name in unneeded {
    invariant every moved in unneeded[..done] { set_aside(name: moved) returned _ }

    set_aside(folder, name, history)
  }

  io.sync(set_aside_path(folder))
  io.sync(recordings_path(folder))
  unneeded.size
}

fn set_aside(folder: Path, name: Str, history: History) {
  proved require not retention.refers_to(history, name)

  (from, to) = (recording_path(folder, name), aside_path(folder, name))
  if io.exists(to) {
    // Only the same sound may be replaced. Otherwise one of the two isn't what its name says, and
    // that one gets its true name as a suffix.
    held = requests.recording_name(io.read(to))
    arriving = requests.recording_name(io.read(from))
    if held != name {
      io.rename(to, aside_path(folder, "{name}.{held}"))
    } else if arriving != name {
      return io.rename(from, aside_path(folder, "{name}.{arriving}"))
    }
  }

  io.rename(from, to)
}

// Forgets the oldest `count` edits, and then clears the recordings that only they needed. Returns
// how many recordings that was. It ends the turn, since the journal is then another file.
pub fn Turn.forget(take self, count: Size) -> Int {
  require count <= @journal.history.edits.size
  proved require @is_in_step()

  // A recording goes only with an edit that refers to it.
  claim before delete_recording(_, name, _, _) {
    any made in @journal.history.edits[..count] { retention.mentions(made.delta, name) }
  }

  // The journal that excuses a deletion is one that's already saved.
  claim before delete_recording(_, _, _, saved) {
    any io.save(path, text, _) returned _ { path == journal_path(@folder) and text == saved }
  }

  // What looks like a crash's leavings may be a saved edit that has lost a sector, and that needs a
  // recording.
  refuse_torn_end(@journal)
  @sweep()
  if count == 0 and @journal.ending is :clean { return 0 }

  forgotten = retention.recordings_in(@journal.history.edits[..count])
  text = @journal.forget(count) catch _ { fail Problem.unreadable }
  io.save(journal_path(@folder), text)

  needed = retention.needed_recordings(@journal.history)
  var cleared = 0
  for name in stored_recordings(@folder) {
    if needed.has(name) or not forgotten.has(name) { continue }
    delete_recording(@folder, name, @journal.history, @journal.bytes)
    cleared += 1
  }

  cleared
}

// Clears half-written files, and sets aside the recordings that nothing refers to. One of those may
// be a crash's leavings, or the voice of an edit that the journal has lost.
pub fn Turn.sweep(self) {
  _ = file_changes.remove_temps(@folder)
  if io.exists(recordings_path(@folder)) { _ = file_changes.remove_temps(recordings_path(@folder)) }

  moved = set_aside_unneeded(@folder, @journal.history)
  if moved == 0 { return }
  recordings = moved.with_noun("recording", "recordings")
  warn("moved {recordings} that the journal doesn't name to {set_aside_path(@folder).display()}")
}

fn warn(warning: Str) { Log.line("saver: {system.unquoted_line(warning)}") }

// `saved` is all that the journal's file holds.
fn delete_recording(folder: Path, name: Str, history: History, saved: ProofOnly<List<u8>>) {
  proved require records(saved, history), not retention.refers_to(history, name)

  io.remove(recording_path(folder, name))
}

// So whoever reads that file next can read all of it, and finds no need for the recording.
pub proof fn deleted_is_never_missed(saved: [u8], history: History, name: Str) {
  require saved.size <= Size.max_items()
  require records(saved, history), not retention.refers_to(history, name)
  claim not (Journal.read(saved) fails)
  claim if Journal.read(saved) returns journal {
    journal.ending is :clean and not retention.refers_to(journal.history, name)
  }
}
