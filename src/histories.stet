// A board together with the edits that led to it, grouped into episodes.
import json { Json }
import ./boards { Board, ButtonId, Flaw, PageId, is_sound }
import ./deltas { Delta }
import ./requests { FreshIds }

// A pause this long ends a burst of edits.
pub const quiet_time = 2m

// What a helper chose to undo: a whole episode, or one of its edits, counting from 1.
pub data Target { episode: Int, step: Int? = none }

pub fn Target.number(self) -> Text {
  if @step is some(step) { "{@episode}.{step}" } else { "{@episode}" }
}

pub type Author = screen | helper | undo(Target)
pub data Edit { episode: Int, at: Moment, by: Author, delta: Delta }

// How things stood before the oldest edit that's retained.
pub data Start { at: Moment, board: Board, fresh: FreshIds = FreshIds {}, next_episode: Int = 1 }

pub Edit is Json { is_saved = true }
pub Start is Json { is_saved = true }

// The edits at `first..end` of a history.
pub data Span { first: Size, end: Size }

// The edit at this position, among those given, doesn't follow from the ones before it.
pub data Misfit { position: Size }

pub type History {
  pub readonly start: Start,
  pub readonly edits: List<Edit>,
  pub readonly board: Board,
  pub readonly fresh: FreshIds,
}
  claim is_sound(@board)

pub fn History.new(take start: Start) -> History {
  if start.board.flaw() is some(flaw) { fail flaw }
  History { board: start.board, fresh: start.fresh, edits: [], start }
}

// Adds all of these edits, or fails and adds none.
pub fn History.replay(edit self, take edits: List<Edit>) fails Misfit | Flaw {
  var board = copy @board, fresh = @fresh, latest = @latest_episode()
  for position, change in edits {
    if not change.delta.fits(board) or not latest <= change.episode <= latest + 1 {
      fail Misfit { position }
    }

    change.delta.apply_to(edit board)
    fresh = ids_after(fresh, change.delta)
    latest = change.episode
  }

  if board.flaw() is some(flaw) { fail flaw }
  @board = board
  @fresh = fresh
  @edits.append(edits)
}

// Folds the oldest `count` edits into the start. They have to be whole episodes.
pub fn History.forget(edit self, count: Size) {
  for change in @edits[..count] {
    change.delta.apply_to(edit @start.board)
    @start.fresh = ids_after(@start.fresh, change.delta)
    @start.next_episode = change.episode + 1
    @start.at = change.at
  }

  @edits.remove_range(0, count)
}

// Returns the edit that would turn the board into `board`, or none if they're the same.
pub fn History.edit_to(self, board: Board, by: Author, now: Moment) -> Edit? {
  delta = Delta.between(@board, board)
  if delta.is_empty() { return none }

  continues = @edits.last() is some(last) and is_same_burst(last, by, now)
  episode = if continues { @latest_episode() } else { @latest_episode() + 1 }
  Edit { episode, at: now, by, delta }
}

// A slip on the screen is never grouped with the helper's work, and an undo stands alone, so that
// each can be undone without the other.
fn is_same_burst(last: Edit, by: Author, now: Moment) -> Bool {
  by is not :undo(_) and by == last.by and last.at <= now < last.at + quiet_time
}

fn History.latest_episode(self) -> Int { @edits.last()?.episode else (@start.next_episode - 1) }

fn ids_after(take fresh: FreshIds, delta: Delta) -> FreshIds {
  for id, _ in delta.pages { fresh.page = PageId(max(Int(fresh.page), Int(id) + 1)) }
  for id, _ in delta.buttons { fresh.button = ButtonId(max(Int(fresh.button), Int(id) + 1)) }
  fresh
}

// Oldest first.
pub fn History.episodes(self) -> List<Span> {
  var episodes = List<Span>(), first = 0
  for burst in @edits.chunks_by(change => change.episode) {
    episodes.push(Span { first, end: first + burst.size })
    first += burst.size
  }

  episodes
}

pub fn History.find(self, target: Target) -> Span? {
  episode = try @episodes().first_where(span => @edits[span.first].episode == target.episode)
  step = target.step else return episode
  if not 1 <= step <= episode.end - episode.first { return none }
  Span { first: episode.first + step - 1, end: episode.first + step }
}

pub fn History.net_change(self, span: Span) -> Delta {
  require span.first <= span.end <= @edits.size
  claim every id, change in result.buttons {
    any made in @edits[span.first..span.end] {
      made.delta.buttons.get(id) is some(step) and step.before == change.before
    }
  }

  var net = Delta {}
  for change in @edits[span.first..span.end] { net.extend(change.delta) }
  net
}
