// A board together with the edits that led to it, grouped into episodes.
import json { Json }
import ./boards { Board, ButtonId, Flaw, PageId, is_same, is_sound, same_is_sound }
import ./deltas { Delta, is_difference, leads }
import ./requests { FreshIds }

// A pause this long ends a burst of edits.
pub const quiet_time = 2m

// What a helper chose to undo: a whole episode, or one of its edits, counting from 1.
pub data Target { episode: Int, step: Int? = none }

pub fn Target.number(self) -> Text {
  if @step is some(step) { "{@episode}.{step}" } else { "{@episode}" }
}

pub fn numbers(targets: [Target]) -> Text { targets.map(target => target.number()).join(",") }

pub type Author = screen | helper | undo(Target) | undo_list(List<Target>)

pub fn Author.is_undo(self) -> Bool { self is :undo(_) | :undo_list(_) }

pub data Edit { episode: Int, at: Moment, by: Author, delta: Delta }

// How things stood before the oldest edit that's retained.
pub data Start { at: Moment, board: Board, fresh: FreshIds = FreshIds {}, next_episode: Int = 1 }

pub Edit is Json { is_saved = true }
pub Start is Json { is_saved = true }

// The edits at `first..end` of a history.
pub data Span { first: Size, end: Size }

// The edit at this position, among those given, doesn't follow from the ones before it.
pub data Misfit { position: Size }

pub type History {
  pub readonly start: Start,
  pub readonly edits: List<Edit>,
  pub readonly board: Board,
  pub readonly fresh: FreshIds,

  // The board as it was before each edit, and then as it is now.
  pub readonly boards: ProofOnly<List<Board>>,
}
  claim is_sound(@board), is_sound(@start.board)
  claim is_trail(@boards, @start.board, @edits, @board)
  claim is_in_order(@edits), skips_no_episode(@edits, @start.next_episode - 1)
  claim every board in @boards { is_numbered_below(board, @fresh) }

// Whether the edits lead from `first` to `last`, by way of these boards.
pub spec fn is_trail(boards: [Board], first: Board, edits: [Edit], last: Board) -> Bool {
  boards.size == edits.size + 1
    and is_same(boards[0], first)
    and identical(boards[edits.size], last)
    and every i in 0..edits.size { leads(edits[i].delta, boards[i], boards[i + 1]) }
}

// So a new page or button never gets the number of one that an undo could bring back.
pub spec fn is_numbered_below(board: Board, fresh: FreshIds) -> Bool {
  (every id, _ in board.pages { id < fresh.page })
    and every id, _ in board.buttons { id < fresh.button }
}

spec fn is_in_order(edits: [Edit]) -> Bool {
  every j in 0..edits.size {
    every i in 0..j { edits[i].episode <= edits[j].episode }
  }
}

pub spec fn skips_no_episode(edits: [Edit], latest: Int) -> Bool {
  every i in 0..edits.size {
    0 <= edits[i].episode - (if i == 0 { latest } else { edits[i - 1].episode }) <= 1
  }
}

// Whether these edits follow on from the history, and lead by way of `boards` to a sound one.
pub spec fn History.leads_on(self, edits: [Edit], boards: [Board]) -> Bool {
  boards.last() is some(last)
    and is_trail(boards, @board, edits, last)
    and is_sound(last)
    and skips_no_episode(
      edits,
      if @edits.last() is some(made) { made.episode } else { @start.next_episode - 1 },
    )
}

pub fn History.new(take start: Start) -> History {
  claim if succeeds { identical(result.start, start) and result.edits.is_empty() }
  claim if succeeds { identical(result.board, start.board) }
  claim if is_sound(start.board) { succeeds }

  if start.board.flaw() is some(flaw) { fail flaw }
  boards: ProofOnly<List<Board>> = proof_only([start.board])
  fresh = ids_after(start.fresh, Delta.between(Board { pages: Map() }, start.board))
  History { board: start.board, fresh, edits: [], start, boards }
}

// Adds all of these edits, or fails and adds none.
pub fn History.replay(edit self, take edits: List<Edit>) fails Misfit | Flaw {
  claim if fails { identical(self, old self) }
  claim if succeeds {
    identical(@start, old @start) and identical(@edits, old @edits + edits)
  }

  claim if succeeds { identical(@boards[..old @boards.size], old @boards) }
  claim every trail: ProofOnly<List<Board>> {
    if (old self).leads_on(edits, trail) { succeeds and is_same(@board, trail[edits.size]) }
  }

  var board = copy @board, fresh = @fresh, latest = @latest_episode(), boards = @boards
  for position, change in edits {
    invariant is_trail(boards, @start.board, @edits + edits[..position], board)
    invariant identical(boards[..@boards.size], @boards)
    invariant every each in boards { is_numbered_below(each, fresh) }
    invariant skips_no_episode(@edits + edits[..position], @start.next_episode - 1)
    invariant latest == if position == 0 { @latest_episode() } else { edits[position - 1].episode }
    invariant every trail: ProofOnly<List<Board>> {
      if @leads_on(edits, trail) { is_same(board, trail[position]) }
    }

    invariant is_in_order(@edits + edits[..position])
    invariant every made in @edits + edits[..position] { made.episode <= latest }

    if not change.delta.fits(board) or not latest <= change.episode <= latest + 1 {
      fail Misfit { position }
    }

    change.delta.apply_to(edit board)
    boards = proof_only(boards + [board])
    fresh = ids_after(fresh, change.delta)
    latest = change.episode
  }

  prove every trail: ProofOnly<List<Board>> {
    if @leads_on(edits, trail) { is_sound(board) }
  } by {
    same_is_sound(trail[edits.size], board)
  }

  if board.flaw() is some(flaw) { fail flaw }
  @board = board
  @boards = boards
  @fresh = fresh
  @edits.append(edits)
}

// Folds the oldest `count` edits into the start. They have to be whole episodes.
pub fn History.forget(edit self, count: Size) {
  require count <= @edits.size
  claim if fails { identical(self, old self) }
  claim if succeeds {
    identical(@board, old @board) and identical(@edits, (old @edits)[count..])
  }

  var start = copy @start
  for done, change in @edits[..count] {
    invariant is_same(start.board, @boards[done])

    change.delta.apply_to(edit start.board)
    start.fresh = ids_after(start.fresh, change.delta)
    start.next_episode = change.episode + 1
    start.at = change.at
  }

  // Reading a journal checks only its first board and its last.
  if start.board.flaw() is some(flaw) { fail flaw }
  @start = start
  @edits.remove_range(0, count)
  @boards = proof_only(@boards[count..])
}

// Returns the edit that would turn the board into `board`, or none if they're the same.
pub fn History.edit_to(self, board: Board, by: Author, now: Moment) -> Edit? {
  claim if result is some(made) {
    is_difference(made.delta, @board, board)
  } else {
    is_same(@board, board)
  }

  claim if result is some(made) and is_sound(board) { @leads_on([made], [@board, board]) }

  delta = Delta.between(@board, board)
  if delta.is_empty() { return none }

  continues = @edits.last() is some(last) and is_same_burst(last, by, now)
  episode = if continues { @latest_episode() } else { @latest_episode() + 1 }
  Edit { episode, at: now, by, delta }
}

// A slip on the screen is never grouped with the helper's work, and an undo stands alone, so that
// each can be undone without the other.
fn is_same_burst(last: Edit, by: Author, now: Moment) -> Bool {
  not by.is_undo() and by == last.by and last.at <= now < last.at + quiet_time
}

fn History.latest_episode(self) -> Int { @edits.last()?.episode else (@start.next_episode - 1) }

fn ids_after(take fresh: FreshIds, delta: Delta) -> FreshIds {
  claim result.page >= fresh.page and every id, _ in delta.pages { id < result.page }
  claim result.button >= fresh.button and every id, _ in delta.buttons { id < result.button }

  for id, _ in delta.pages { fresh.page = PageId(max(Int(fresh.page), Int(id) + 1)) }
  for id, _ in delta.buttons { fresh.button = ButtonId(max(Int(fresh.button), Int(id) + 1)) }
  fresh
}

// Whether `span` has every edit of this episode, and no other.
pub spec fn is_episode(edits: [Edit], span: Span, episode: Int) -> Bool {
  span.first < span.end <= edits.size and every i in 0..edits.size {
    (edits[i].episode == episode) == (span.first <= i < span.end)
  }
}

// Whether `span` is what the helper means by `target`.
pub spec fn is_named_by(edits: [Edit], span: Span, target: Target) -> Bool {
  step = target.step else return is_episode(edits, span, target.episode)
  span.first < edits.size
    and span.end == span.first + 1
    and edits[span.first].episode == target.episode
    and edits[..span.first].count(made => made.episode == target.episode) == step - 1
}

// Oldest first.
pub fn History.episodes(self) -> List<Span> {
  claim every span in result {
    span.first < @edits.size and is_episode(@edits, span, @edits[span.first].episode)
  }

  claim every i in 0..@edits.size {
    any span in result { span.first <= i < span.end }
  }

  var episodes = List<Span>(), first = 0
  for end in 1..@edits.size + 1 {
    invariant 0 <= first < end

    invariant every i in 0..first {
      any span in episodes { span.first <= i < span.end }
    }

    invariant if first < @edits.size {
      every i in 0..end { (@edits[i].episode == @edits[first].episode) == (i >= first) }
    }

    if end == @edits.size or @edits[end].episode != @edits[first].episode {
      episodes.push(Span { first, end })
      first = end
    }
  }

  episodes
}

pub fn History.find(self, target: Target) -> Span? {
  claim if result is some(span) { is_named_by(@edits, span, target) }
  claim (result is not none)
    == (1 <= (target.step else 1) <= @edits.count(made => made.episode == target.episode))

  episode = Span {
    first: @edits.partition_point(made => made.episode < target.episode),
    end: @edits.partition_point(made => made.episode <= target.episode),
  }

  if episode.first >= episode.end { return none }
  step = target.step else return episode
  if not 1 <= step <= episode.end - episode.first { return none }
  Span { first: episode.first + step - 1, end: episode.first + step }
}

// The number that a helper knows this edit by.
pub fn History.target_at(self, position: Size) -> Target {
  require position < @edits.size

  episode = @edits[position].episode
  Target { episode, step: position - @edits.partition_point(made => made.episode < episode) + 1 }
}

pub proof fn counts_its_edits(edits: [Edit], span: Span, episode: Int, end: Int) {
  require is_episode(edits, span, episode), 0 <= end <= edits.size
  claim edits[..end].count(made => made.episode == episode)
    == max(min(end, span.end) - span.first, 0)

  if end > 0 { counts_its_edits(edits, span, episode, end - 1) }
}

pub proof fn only_edits_change(history: History, first: Int, end: Int, id: ButtonId) {
  require 0 <= first <= end <= history.edits.size
  claim history.boards[first].buttons.get(id) == history.boards[end].buttons.get(id)
    or any i in first..end { history.edits[i].delta.buttons.has(id) }
  decreases end - first

  if first < end { only_edits_change(history, first, end - 1, id) }
}

pub fn History.net_change(self, span: Span) -> Delta {
  require span.first <= span.end <= @edits.size
  claim is_difference(result, @boards[span.first], @boards[span.end])
  claim every id, change in result.buttons {
    any made in @edits[span.first..span.end] {
      made.delta.buttons.get(id) is some(step) and step.before == change.before
    }
  }

  var net = Delta {}
  for done, change in @edits[span.first..span.end] {
    invariant is_difference(net, @boards[span.first], @boards[span.first + done])

    net.extend(change.delta)
  }

  net
}
