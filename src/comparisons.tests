// Compares the undos in random histories with the slow model in model.tests.
import ./boards { Board, ButtonId, PageId, home }
import ./histories { History, Span }
import ./model { Outcome, Slip, Undo }
import ./previews { Preview }
import ./samples { boards_of, only, repaired }
import ./stories { history_of_dragged_doors, random_history, random_slips }

// `boards` is the history's boards, which are slow to work out for each undo.
fn model_undo(
  history: History,
  boards: [Board],
  spans: [Span],
  overflow: PageId,
  leave: Set<ButtonId> = Set(),
) -> Undo {
  slips = spans.map(span => Slip.of(boards, span).leaving(leave))
  Undo(slips, history.board, overflow, history.fresh.button)
}

// Expects the model to allow what the program's `repair` does, and returns that.
fn check_against_model<E>(undo: Undo, repair: fn() -> Board fails E) -> Outcome {
  outcome = Outcome.repaired(repair()) catch _ { Outcome.no_room }
  expect undo.allowed().has(outcome)
  outcome
}

// What an undo had to work around.
type Obstacle = taken_cell | other_page | stuck_button | kept_door | new_door | no_room

fn obstacles(undo: Undo, outcome: Outcome) -> List<Obstacle> {
  :repaired(board) = outcome else return [:no_room]
  board.buttons.filter_map((id, now) => {
    if id >= undo.fresh { return Obstacle.new_door }
    (left, current) = (undo.slips[0].after.buttons.get(id), undo.today.buttons.get(id))
    if current != left { return none }
    was = undo.slips[0].before.buttons.get(id) else return :kept_door
    if now.place == was.place { return none }
    if now.place.page == was.place.page { return :taken_cell }
    if current is none { :other_page } else { :stuck_button }
  })
}

// Undoes each episode and each single edit, with one page after another for the overflow.
fn check_single_slips(history: History) -> List<Obstacle> {
  (boards, pages) = (boards_of(history), history.board.pages.keys())
  var met = List<Obstacle>()
  single_edits = List.filled_by(history.edits.size, first => Span { first, end: first + 1 })
  for index, span in history.episodes() + single_edits {
    episode = history.edits[span.first].episode
    step = history.edits[..=span.first].count(made => made.episode == episode)
    choice = only(episode, if span.end == span.first + 1 { step } else { none })

    undo = model_undo(history, boards, [span], pages[index % pages.size])
    outcome = check_against_model(undo, () => Preview.of(history, choice, undo.overflow).repaired)
    met.append(obstacles(undo, outcome))
  }

  met
}

test "any undo gives a board that the model allows, whatever is in the way" (seed: u32) {
  hiding = each(false, true)
  _ = check_single_slips(random_history(seed, hiding))
}

test "the model allows each single undo in 3,000 fixed histories, which meet every obstacle" {
  set_time_limit(120s)
  hiding = each(false, true)

  // In these, a door is needless once another stays, or a restored page leads to one of today's.
  rare = [4769, 8351, 20518, 21250, 33818, 46134, 246634]
  met = (List.filled_by(3000, i => i) + rare).flat_map(
    seed => check_single_slips(random_history(u32(seed), hiding))
  )
  for obstacle in Obstacle.all { expect met.count(each => each == obstacle) >= 20 }
}

fn check_lists_of_slips(history: History, seed: u32, leave: Set<ButtonId> = Set()) {
  (boards, pages) = (boards_of(history), history.board.pages.keys())
  for index, spans in random_slips(history, seed) {
    undo = model_undo(history, boards, spans, pages[index % pages.size], leave)
    _ = check_against_model(undo, () => repaired(history, spans, leave, undo.overflow))
  }
}

test "the undo of any slips gives a board that the model allows" (seed: u32) {
  check_lists_of_slips(random_history(seed, hiding: each(false, true)), seed)
}

test "the model allows the undo of random slips in 3,000 fixed histories" {
  set_time_limit(120s)
  hiding = each(false, true)

  // In these, a door stays on a board with no room to spare, or a new one's old page is full.
  rare = [14888, 24020, 26333, 87958]
  for seed in List.filled_by(3000, i => i) + rare {
    check_lists_of_slips(random_history(u32(seed), hiding), u32(seed))
  }
}

test "the model allows the undo of random slips with some buttons left alone" {
  set_time_limit(120s)
  hiding = each(false, true)
  for seed in 0..2000 {
    leave = Set.of([ButtonId(1 + seed % 4), ButtonId(5 + seed % 7)])
    check_lists_of_slips(random_history(u32(seed), hiding), u32(seed), leave)
  }
}

test "the model allows the undo of random slips in 3,000 histories whose doors are dragged about" {
  set_time_limit(120s)

  // In these, a door can go back only once the door of the added page that it's on has gone.
  rare = [7644, 8869, 12049, 22855]
  for seed in List.filled_by(3000, i => i) + rare {
    check_lists_of_slips(history_of_dragged_doors(u32(seed)), u32(seed))
  }
}

// The user finds a door by habit, like any other button.
test "no button is left out of its old cell if that's free, and every page could be reached" {
  set_time_limit(120s)
  var doors_moved = 0
  for seed in 0..20000 {
    history = history_of_dragged_doors(u32(seed))
    boards = boards_of(history)
    for spans in random_slips(history, u32(seed)) {
      board = repaired(history, spans) catch _ { continue }
      undo = model_undo(history, boards, spans, home)
      for id, now in board.buttons {
        old_cell = undo.oldest(id)?.place else continue
        var moved = copy board
        moved.buttons[id].place = old_cell
        expect now.place == old_cell or moved.flaw() is not none

        is_slips_door = now.opens is not none
          and undo.slips.any(slip => not slip.before.buttons.has(id) and slip.after.buttons.has(id))
        was_on = history.board.buttons.get(id)?.place.page else continue
        if is_slips_door and now.place.page != was_on { doors_moved += 1 }
      }
    }
  }

  expect doors_moved >= 100
}
