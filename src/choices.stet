// Which edits a helper has chosen to undo.
import ./boards { ButtonId }
import ./histories { Author, Edit, History, Span, Target, is_named_by }
import ./reversals { are_slips }
import ./wording { Names, Refused }

// A range includes both of its episodes.
pub type Item = one(Target) | range(first: Int, last: Int)

// As the helper wrote it, in any order and with any overlaps.
pub data Choice {
  items: List<Item>,
  only_screen: Bool = false,     // Of those edits, keep just the ones that were made on the screen.
  leave: Set<ButtonId> = Set(),  // Repair as if they hadn't touched these.
}

// An item of a standard form, and its edits.
pub data Entry { target: Target, span: Span }

pub data Selection {
  form: List<Entry>,  // The standard form: oldest first, with each whole episode by its number.
  slips: List<Span>,  // The same edits, split only where another comes between.
  left_alone: List<ButtonId>,  // By number.
}

// Whether `item` has the edit at this position.
pub spec fn names(item: Item, edits: [Edit], position: Int) -> Bool {
  if not 0 <= position < edits.size { return false }
  episode = edits[position].episode
  match item {
    :range(first, last) => first <= episode <= last
    :one(target) => target.episode == episode
      and (target.step is none
        or target.step is some(step)
          and edits[..position].count(made => made.episode == episode) == step - 1)
  }
}

pub spec fn is_chosen(choice: Choice, edits: [Edit], position: Int) -> Bool {
  (any item in choice.items { names(item, edits, position) })
    and (not choice.only_screen or edits[position].by is :screen)
}

// Whether `spans` has each chosen edit and no other, in runs that are as long as they can be.
pub spec fn are_chosen(spans: [Span], choice: Choice, history: History) -> Bool {
  are_slips(spans, history) and every i in 0..history.edits.size {
    is_chosen(choice, history.edits, i) == any span in spans { span.first <= i < span.end }
  }
}

// Whether the history has this number, or both ends of this range.
spec fn is_listed(item: Item, edits: [Edit]) -> Bool {
  match item {
    :one(target) => has_edit(edits, target.episode, target.step else 1)
    :range(first, last) => has_edit(edits, first, 1) and has_edit(edits, last, 1)
  }
}

spec fn has_edit(edits: [Edit], episode: Int, step: Int) -> Bool {
  1 <= step <= edits.count(made => made.episode == episode)
}

// Whether it names only what's in the history, leaves an edit after `--screen`, leaves alone only
// buttons that its edits touched, and has an undo only by itself.
spec fn is_allowed(choice: Choice, edits: [Edit]) -> Bool {
  (every item in choice.items { is_listed(item, edits) })
    and (not choice.only_screen or any i in 0..edits.size { is_chosen(choice, edits, i) })
    and (every id in choice.leave {
      any i in 0..edits.size {
        is_chosen(choice, edits, i) and edits[i].delta.buttons.has(id)
      }
    })
    and every i in 0..edits.size {
      every j in 0..edits.size {
        if is_chosen(choice, edits, i) and is_chosen(choice, edits, j) and edits[i].by.is_undo() {
          edits[i].episode == edits[j].episode
        }
      }
    }
}

pub fn Selection.of(history: History, choice: Choice) -> Selection {
  claim succeeds == is_allowed(choice, history.edits)
  claim if succeeds { are_chosen(result.slips, choice, history) }
  claim if succeeds { are_named(result.form, history) }
  claim if succeeds and choice.items is [:one(target)] and not choice.only_screen {
    result.form is [entry] and entry.target == target
  }

  marks = chosen_edits(history, choice)
  if choice.only_screen and not marks.has(true) {
    fail Refused {
      reason: "none of those edits was made on the screen, so --screen leaves nothing",
    }
  }

  if undo_among_others(history, marks) is some(episode) {
    fail Refused { reason: "episode {episode} is an undo, so it can only be undone by itself" }
  }

  left_alone = choice.leave.keys().sorted()
  if untouched(left_alone, history, marks).first() is some(id) {
    fail Refused {
      reason: "no chosen edit touched {Names.of(history).button(id)}, so it can't be left",
    }
  }

  Selection { form: form_of(choice, history, marks), slips: runs(marks), left_alone }
}

// The episode of the oldest marked undo, if any other episode has a marked edit.
fn undo_among_others(history: History, marks: [Bool]) -> Int? {
  require marks.size == history.edits.size
  claim (result is none) == every i in 0..marks.size {
    every j in 0..marks.size {
      if marks[i] and marks[j] and history.edits[i].by.is_undo() {
        history.edits[i].episode == history.edits[j].episode
      }
    }
  }

  var undo: Int? = none
  for position, made in history.edits {
    if marks[position] and made.by.is_undo() {
      undo = made.episode
      break
    }
  }

  episode = try undo
  for position, made in history.edits {
    if marks[position] and made.episode != episode { return episode }
  }

  none
}

// Those of these buttons that no marked edit touched.
fn untouched(ids: [ButtonId], history: History, marks: [Bool]) -> List<ButtonId> {
  require marks.size == history.edits.size

  claim result.is_empty() == every id in ids {
    any i in 0..marks.size { marks[i] and history.edits[i].delta.buttons.has(id) }
  }

  if ids.is_empty() { return [] }
  var touched = Set<ButtonId>()
  for position, made in history.edits {
    invariant every id: ButtonId {
      touched.has(id)
        == any i in 0..position { marks[i] and history.edits[i].delta.buttons.has(id) }
    }

    if marks[position] { touched.extend(made.delta.buttons.keys()) }
  }

  ids.filter(id => not touched.has(id))
}

// Whether each edit is chosen.
fn chosen_edits(history: History, choice: Choice) -> List<Bool> {
  claim succeeds == every item in choice.items { is_listed(item, history.edits) }
  claim if succeeds {
    result.size == history.edits.size
      and every i in 0..result.size { result[i] == is_chosen(choice, history.edits, i) }
  }

  var marks = List.filled(history.edits.size, false)
  for done, item in choice.items {
    invariant every earlier in choice.items[..done] { is_listed(earlier, history.edits) }
    invariant every i in 0..marks.size {
      marks[i] == any earlier in choice.items[..done] { names(earlier, history.edits, i) }
    }

    span = span_of(item, history)
    for position in span.first..span.end { marks[position] = true }
  }

  if choice.only_screen {
    for position, made in history.edits {
      if made.by is not :screen { marks[position] = false }
    }
  }

  marks
}

fn span_of(item: Item, history: History) -> Span {
  claim succeeds == is_listed(item, history.edits)
  claim if succeeds {
    result.end <= history.edits.size and every i in 0..history.edits.size {
      names(item, history.edits, i) == (result.first <= i < result.end)
    }
  }

  match item {
    :one(target) => found(target, history)
    :range(first, last) => Span {
      first: found(Target { episode: first }, history).first,
      end: found(Target { episode: last }, history).end,
    }
  }
}

fn found(target: Target, history: History) -> Span {
  claim succeeds == has_edit(history.edits, target.episode, target.step else 1)
  claim if succeeds { is_named_by(history.edits, result, target) }

  history.find(target) else fail Refused { reason: "{target.number()} isn't in the history" }
}

// Whether each entry has the edits that its number stands for.
pub spec fn are_named(form: [Entry], history: History) -> Bool {
  every entry in form { is_named_by(history.edits, entry.span, entry.target) }
}

// A single number keeps its name, even if it's the only edit of its episode.
fn form_of(choice: Choice, history: History, marks: [Bool]) -> List<Entry> {
  require marks.size == history.edits.size
  claim are_named(result, history)

  if choice.items is [:one(target)]
      and history.find(target) is some(span)
      and not marks[span.first..span.end].has(false) {
    return [Entry { target, span }]
  }

  standard_form(history, marks)
}

fn standard_form(history: History, marks: [Bool]) -> List<Entry> {
  require marks.size == history.edits.size
  claim are_named(result, history)

  var form = List<Entry>()
  for span in history.episodes() {
    episode = history.edits[span.first].episode
    if not marks[span.first..span.end].has(false) {
      form.push(Entry { target: Target { episode }, span })
      continue
    }

    for position in span.first..span.end {
      if not marks[position] { continue }
      proof histories.counts_its_edits(history.edits, span, episode, position)
      target = Target { episode, step: position - span.first + 1 }
      form.push(Entry { target, span: Span { first: position, end: position + 1 } })
    }
  }

  form
}

fn runs(marks: [Bool]) -> List<Span> {
  claim every span in result { span.first < span.end <= marks.size }
  claim every j in 0..result.size {
    every i in 0..j { result[i].end < result[j].first }
  }

  claim every i in 0..marks.size {
    marks[i] == any span in result { span.first <= i < span.end }
  }

  var spans = List<Span>(), first = 0
  for end in 0..marks.size + 1 {
    invariant 0 <= first <= end and every i in first..min(end, marks.size) { marks[i] }
    invariant every span in spans { span.first < span.end < first and span.end <= marks.size }
    invariant every i in 0..min(first, marks.size) {
      marks[i] == any span in spans { span.first <= i < span.end }
    }

    if marks.get(end) == true { continue }
    if first < end { spans.push(Span { first, end }) }
    first = end + 1
  }

  spans
}

pub fn Selection.targets(self) -> List<Target> { @form.map(entry => entry.target) }

// Who the history says made the repair.
pub fn Selection.author(self) -> Author {
  if @form is [only] { :undo(only.target) } else { :undo_list(@targets()) }
}
