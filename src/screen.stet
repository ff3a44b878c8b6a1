// Serves the program that draws the board. That sends a request on each line of standard input, and
// reads an event from each line of standard output. The folder is watched with inotify if it can
// be, so a helper's edit or undo reaches the screen at once.
import io
import json { Json }
import streams
import system
import tasks
import ./boards { Board, Button, Page }
import ./problems
import ./requests { Request }
import ./store
import ./turns { Cache, Turn }
import ./watching { Watch }
import ./wording { Refused }

// Each request gets one of the first four, in order.
type Event =
  | saved(Saved)
  | unchanged
  | refused(Reason)
  | failed(Reason)   // The edit may or may not have been saved. A board follows if it was.
  | board(Layout)    // Sent at the start, and whenever the board changes.
  | trouble(Reason)  // The folder needs a helper's attention. The last board is still fit to use.

data Saved { episode: Int }
data Reason { reason: Text }
data Layout { pages: Map<Text, Page>, buttons: Map<Text, Button> }

Event is Json { tag = :member("event") }

type Session {
  folder: Path,
  cache: Cache? = none,
  shown: Board? = none,
  trouble: Text? = none,  // What the latest turn found.
  told: Text? = none,     // What the screen knows of.
}

// Runs until standard input ends.
pub fn serve(folder: Path) {
  store.require_board(folder)

  // The watch begins before the first read, so that no change can come unseen between the two.
  var watch = Watch.new(folder)
  var session = Session { folder }, lines = streams.LineReader.new(system.no_limit)
  session.refresh()
  loop {
    (news, input) = tasks.race(() => watch.next(), () => Stdin.read(65_536))
    has_ended = input is :closed
    var came = match take input {
      :ok(bytes) => bytes
      :closed | :timed_out | :canceled => []
      :failed(reason) => fail io.Error { path: "standard input", reason }
      :malformed => fail io.Error { path: "standard input", reason: :other }
    }

    var is_stale = news is not :nothing
    while lines.next_from_buffer(edit came, has_ended) catch _ { panic("lines have no limit") } {
      if lines.line().trim().is_empty() { continue }
      answer = session.answer(lines.line())
      session.tell_trouble()
      send(answer)
      is_stale = true
    }

    if news is :folder_changed { watch.restart() }
    if is_stale { session.refresh() }
    if has_ended { return }
  }
}

fn send(event: Event) { io.write_stdout(json.encode(event) + "\n") }

fn Session.answer(edit self, line: [u8]) -> Event {
  claim if result is :saved(_) { io.Appender.sync returned _ }

  request = json.decode_strict<Request>(line) catch e { return :refused(Reason { reason: "{e}" }) }
  var turn = Turn.begin(@folder, @cache.take()) catch e { return :failed(Reason { reason: "{e}" }) }
  @trouble = problems.notice_of_torn_end(turn.journal)
  event: Event = match turn.perform(request, :screen) {
    some(change) => :saved(Saved { episode: change.episode })
    none => :unchanged
  } catch failure {
    match failure {
      Refused(refused) => :refused(Reason { reason: refused.reason })
      io.Error(e) => return :failed(Reason { reason: "{e}" })
    }
  }

  @cache = turn.end_with_cache()
  event
}

// Sends the board if it has changed, and any new trouble.
fn Session.refresh(edit self) {
  (board, trouble) = @look()
  if board is some(current) and board != @shown {
    send(:board(layout(current)))
    @shown = board
  }

  @trouble = trouble
  @tell_trouble()
}

fn Session.tell_trouble(edit self) {
  if @trouble is some(reason) and @trouble != @told { send(:trouble(Reason { reason })) }
  @told = @trouble
}

fn Session.look(edit self) -> (Board?, Text?) {
  turn = Turn.begin(@folder, @cache.take()) catch e {
    // Even if nothing can be saved, the user has to be able to speak. A board that's already on the
    // screen is better than what comes before the damage.
    if @shown is not none { return (none, "{e}") }
    return (store.read(@folder).history.board, "{e}")
  }

  (board, notice) = (copy turn.journal.history.board, problems.notice_of_torn_end(turn.journal))
  @cache = turn.end_with_cache()
  (board, notice)
}

fn layout(board: Board) -> Layout {
  Layout {
    pages: Map.of(board.pages.keys().sorted(), id => ("{Int(id)}", board.pages[id])),
    buttons: Map.of(board.buttons.keys().sorted(), id => ("{Int(id)}", board.buttons[id])),
  }
}
