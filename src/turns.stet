// Changes a board, one run at a time.
import io
import system
import ./boards { Board, Flaw, is_same, is_sound }
import ./folders { Folder }
import ./histories { Author, Edit, History }
import ./journals { Journal, records }
import ./problems { Problem }
import ./recordings
import ./requests { BadRequest, Request }
import ./retention
import ./store
import ./syncing
import ./wording { Names, Refused }

// One run's turn at changing the board. Other runs wait until it's dropped.
pub unique type Turn {
  folder: Folder,
  log: io.Appender,
  pub readonly journal: Journal,
  found: ProofOnly<List<u8>>,  // What the journal's file held when the turn began.
}

// What the journal's file holds now, unless a write has failed.
pub spec fn Turn.on_disk(self) -> [u8] { @log.contents(@found) }

// Whether the file has the history that's in memory, and after that only a torn end, if any.
// It may lack its last newline.
pub spec fn Turn.is_in_step(self) -> Bool {
  @log.size == @on_disk().size
    and @log.added.size <= @log.size
    and @log.size - @log.added.size <= @found.size
    and @journal.is_read_from(@on_disk())
    and @journal.ending is not :damaged
}

// What a run that stays open keeps between turns, so that it reads only what others have added.
pub unique type Cache { journal: Journal, bookmark: io.Bookmark }

// Unless a sync has failed, this writes nothing to the journal, so it's safe while someone is
// copying a backup over it.
pub fn Turn.begin(path: Path, take cache: Cache? = none) -> Turn {
  claim if succeeds { result.is_in_step() }

  // With no cache, what the turn takes for the file's contents was really read, and is synced.
  claim if succeeds
      and cache is none
      and result.folder.files.name_of(result.folder.journal) returns name {
    io.Appender.sync returned _ and any io.File.read_exact(file, at, _) returned got {
      file.name == name and at == 0 and got == result.on_disk()
    }
  }

  folder = store.hold(path, shared: false)
  (known, bookmark) = match take cache {
    some(Cache { journal, bookmark }) => (some(journal), some(bookmark))
    none => (none, none)
  }

  syncing.recover_from_failed_sync(folder)
  var log = folder.files.open_appender(folder.journal, bookmark)
  is_new = known is none or log.change is not :same
  (journal, found) = catch_up(log, known)
  problems.refuse_damage(journal)

  // A run that was killed may have left the journal, or its name, unsynced. If this turn built on
  // that, a power cut could spoil more than the last line, or bring back edits whose recordings
  // have been cleared.
  if is_new { syncing.sync(folder, edit log) }
  Turn { folder, log, journal, found }
}

// Returns the journal, and all of the file's bytes. If the log has only grown since `known` was
// read, it reads just the rest.
fn catch_up(log: io.Appender, take known: Journal?) -> (Journal, ProofOnly<List<u8>>) {
  if take known is some(earlier)
      and log.change is not :other
      and earlier.ending is not :no_newline
      and earlier.size <= log.size {
    var journal = earlier
    if journal.ending is :clean and journal.size == log.size {
      found = journal.bytes
      return (journal, found)
    }

    rest = read_from(log, journal.size)
    found: ProofOnly<List<u8>> = proof_only(journal.bytes + rest)
    journal.read_on(rest)
    return (journal, found)
  }

  bytes = read_from(log, 0)
  (store.parse(bytes), proof_only(bytes))
}

fn read_from(log: io.Appender, at: Size) -> List<u8> {
  log.file.read_exact(at, log.size - at) else fail log.file.error(:changed)
}

pub fn Turn.end(take self) -> Journal { take @journal }

// It's none after a failed write, when the journal in memory may be ahead of the disk.
pub fn Turn.end_with_cache(take self) -> Cache? {
  Turn { log, journal, folder: _held, .. } = take self
  Cache { bookmark: try log.into_bookmark(), journal }
}

// Returns the edit that was saved, or none if the board was like that already.
pub fn Turn.perform(edit self, request: Request, by: Author) -> Edit? {
  proved require @is_in_step()
  claim if succeeds and result is not none { io.Appender.sync returned _ }

  // The sound is on the disk before the journal names it.
  claim before Turn.commit(_, _, _) {
    if request is :record(record) and record.sound is some(sound) {
      any io.Folder.save(_, path, saved, _, _) returned _ {
        saved == sound and path == (old @folder).recording(requests.recording_name(sound))
      }
    }
  }

  history = @journal.history
  board = request.applied_to(history.board, history.fresh) catch BadRequest(problem) {
    fail Refused { reason: Names.of(history).bad_request(problem) }
  }

  if request is :record(record) and record.sound is some(sound) {
    // A torn end goes first, or this sound would be set aside with it.
    if @journal.ending is :torn and board != @journal.history.board { @drop_torn_end() }
    recordings.save(@folder, sound)
  }

  @commit(board, by)
}

// Makes `board` the current one, by adding one line to the journal.
pub fn Turn.commit(edit self, board: Board, by: Author) -> Edit? {
  proved require @is_in_step()
  claim if succeeds { @is_in_step() and is_same(@journal.history.board, board) }
  claim if is_sound(board) { never fails Refused }
  claim if succeeds and not is_same(old @journal.history.board, board) { result is not none }

  // The file then has the earlier edits and this one, and nothing else, and it's all synced.
  claim if succeeds and result is some(change) {
    records(@on_disk(), @journal.history)
      and identical(@journal.history.edits, old @journal.history.edits + [change])
      and @journal.ending is :clean
      and @log.synced_size == @log.size
  }

  // Nothing is written unless the history has accepted it, which it does only for a sound board.
  claim before io.Appender.add(_, _) { History.replay returned _ }
  claim io.Appender.add.calls.size <= 1
  claim if succeeds and result is not none { io.Appender.add returned _ }
  claim if succeeds {
    after io.Appender.add(_, _) returned _ { io.Appender.sync returned _ }
  }

  change = try @journal.history.edit_to(board, by, Clock.now())

  // An edit that's refused leaves the file's end as it is.
  if @journal.ending is not :clean and board.flaw() is none {
    if @journal.ending is :torn { @drop_torn_end() } else { @restore_newline() }
  }

  line = @journal.add(change) catch e {
    match e {
      Flaw(flaw) => fail Refused { reason: Names.of(@journal.history).flaw(flaw, board) }
      histories.Misfit(_) => panic("the edit was made from this history")
    }
  }

  proof boards.same_is_sound(@journal.history.board, board)
  @log.add(line)
  syncing.sync(@folder, edit @log)
  change
}

// It writes the whole file again. If it just added the newline, a power cut could leave a zero in
// its place, and that would spoil a saved edit.
fn Turn.restore_newline(edit self) {
  claim if succeeds { @is_in_step() and @journal.ending is :clean }
  claim identical(@journal.history, old @journal.history)

  text = @journal.rewrite()
  @folder.files.save(@folder.journal, text)
  @log = @folder.files.open_appender(@folder.journal)
  if @log.size != text.size { fail @log.file.error(:changed) }
  @found = proof_only(text.bytes)
}

fn Turn.drop_torn_end(edit self) {
  proved require @is_in_step(), @journal.ending is :torn
  claim if succeeds { @is_in_step() and @journal.ending is :clean }
  claim identical(@journal.history, old @journal.history) and identical(@folder, old @folder)
  claim before io.Appender.cut_to(_, _) {
    any recordings.set_aside_unneeded(folder, history) returned _ {
      identical(folder, old @folder) and identical(history, old @journal.history)
    }
  }

  moved = recordings.set_aside_unneeded(@folder, @journal.history)
  also = if moved > 0 { ", and {recordings.describe_move(@folder, moved)}" } else { "" }
  warn("dropped an unfinished edit at the end of the journal{also}")
  @log.cut_to(@journal.size)
  syncing.sync(@folder, edit @log)
  @journal.ending = :clean
}

// Sweeps the folder, restores a lost newline, forgets the oldest `count` edits, and clears the
// recordings that only they needed. Returns how many recordings that was. It ends the turn, since
// the journal may then be another file.
pub fn Turn.tidy(take self, count: Size) -> Int {
  require count <= @journal.history.edits.size
  proved require @is_in_step()

  // A recording goes only with an edit that refers to it.
  claim before recordings.delete(_, name, _, _) {
    any made in @journal.history.edits[..count] { retention.mentions(made.delta, name) }
  }

  // The journal that excuses a deletion is one that's already saved.
  claim before recordings.delete(_, _, _, saved) {
    any io.Folder.save(_, path, text, _, _) returned _ { path == @folder.journal and text == saved }
  }

  // What looks like a crash's leavings may be a saved edit that has lost a sector, and that needs a
  // recording.
  problems.refuse_torn_end(@journal)
  @sweep()

  // Even with nothing to forget, a journal that has lost its last newline is written again with it.
  if count == 0 and @journal.ending is :clean { return 0 }

  forgotten = retention.recordings_in(@journal.history.edits[..count])
  text = @journal.forget(count) catch _ { fail Problem.unreadable }
  @folder.files.save(@folder.journal, text)
  recordings.clear_forgotten(@folder, forgotten, @journal.history, @journal.bytes)
}

// Clears half-written files, and sets aside the recordings that nothing refers to. One of those may
// be a crash's leavings, or the voice of an edit that the journal has lost.
pub fn Turn.sweep(self) {
  @folder.clear_half_written()
  moved = recordings.set_aside_unneeded(@folder, @journal.history)
  if moved > 0 {
    warn(recordings.describe_move(@folder, moved, " that the journal doesn't name"))
  }
}

fn warn(warning: Str) { Log.line("saver: {system.unquoted_line(warning)}") }
