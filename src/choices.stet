// Which edits a helper has chosen to undo.
import ./boards { ButtonId }
import ./histories { Author, Edit, History, Span, Target, is_named_by }
import ./reversals { are_slips }
import ./wording { Names, Refused }

// A range includes both of its episodes.
pub type Item = one(Target) | range(first: Int, last: Int)

// As the helper wrote it, in any order and with any overlaps.
pub data Choice {
  items: List<Item>,
  only_screen: Bool = false,     // Of those edits, keep just the ones that were made on the screen.
  leave: Set<ButtonId> = Set(),  // Repair as if they hadn't touched these.
}

// An item of a standard form, and its edits.
pub data Entry { target: Target, span: Span }

pub data Selection {
  form: List<Entry>,  // The standard form: oldest first, with each whole episode by its number.
  slips: List<Span>,  // The same edits, split only where another comes between.
  left_alone: List<ButtonId>,  // By number.
}

// Whether `item` has the edit at this position.
pub spec fn names(item: Item, edits: [Edit], position: Int) -> Bool {
  if not 0 <= position < edits.size { return false }
  episode = edits[position].episode
  match item {
    :range(first, last) => first <= episode <= last
    :one(target) => target.episode == episode
      and (target.step is none
        or target.step is some(step)
          and edits[..position].count(made => made.episode == episode) == step - 1)
  }
}

pub spec fn is_chosen(choice: Choice, edits: [Edit], position: Int) -> Bool {
  (any item in choice.items { names(item, edits, position) })
    and (not choice.only_screen or edits[position].by is :screen)
}

// Whether `spans` has each chosen edit and no other, in runs that are as long as they can be.
pub spec fn are_chosen(spans: [Span], choice: Choice, history: History) -> Bool {
  are_slips(spans, history) and every i in 0..history.edits.size {
    is_chosen(choice, history.edits, i) == any span in spans { span.first <= i < span.end }
  }
}

pub fn Selection.of(history: History, choice: Choice) -> Selection {
  claim if succeeds { are_chosen(result.slips, choice, history) }
  claim if succeeds {
    every entry in result.form { entry.span.first < entry.span.end <= history.edits.size }
  }

  marks = chosen_edits(history, choice)
  if choice.only_screen and not marks.has(true) {
    fail Refused {
      reason: "none of those edits was made on the screen, so --screen leaves nothing",
    }
  }

  var form = standard_form(history, marks)

  // A single number keeps its name, even if it's the only edit of its episode.
  if choice.items is [:one(target)] and target.step is not none and form.size == 1 {
    form[0].target = target
  }

  if form.size > 1 {
    for position, made in history.edits {
      if marks[position] and made.by.is_undo() {
        fail Refused {
          reason: "episode {made.episode} is an undo, so it can only be undone by itself",
        }
      }
    }
  }

  left_alone = choice.leave.keys().sorted()
  if untouched(left_alone, history, marks).first() is some(id) {
    fail Refused {
      reason: "no chosen edit touched {Names.of(history).button(id)}, so it can't be left",
    }
  }

  Selection { form, slips: runs(marks), left_alone }
}

// Those of these buttons that no marked edit touched.
fn untouched(ids: [ButtonId], history: History, marks: [Bool]) -> List<ButtonId> {
  require marks.size == history.edits.size

  if ids.is_empty() { return [] }
  var touched = Set<ButtonId>()
  for position, made in history.edits {
    if marks[position] { touched.extend(made.delta.buttons.keys()) }
  }

  ids.filter(id => not touched.has(id))
}

// Whether each edit is chosen.
fn chosen_edits(history: History, choice: Choice) -> List<Bool> {
  claim if succeeds {
    result.size == history.edits.size
      and every i in 0..result.size { result[i] == is_chosen(choice, history.edits, i) }
  }

  var marks = List.filled(history.edits.size, false)
  for item in choice.items {
    span = span_of(item, history)
    for position in span.first..span.end { marks[position] = true }
  }

  if choice.only_screen {
    for position, made in history.edits {
      if made.by is not :screen { marks[position] = false }
    }
  }

  marks
}

fn span_of(item: Item, history: History) -> Span {
  claim if succeeds {
    result.end <= history.edits.size and every i in 0..history.edits.size {
      names(item, history.edits, i) == (result.first <= i < result.end)
    }
  }

  match item {
    :one(target) => found(target, history)
    :range(first, last) => Span {
      first: found(Target { episode: first }, history).first,
      end: found(Target { episode: last }, history).end,
    }
  }
}

fn found(target: Target, history: History) -> Span {
  claim if succeeds { is_named_by(history.edits, result, target) }

  history.find(target) else fail Refused { reason: "{target.number()} isn't in the history" }
}

fn standard_form(history: History, marks: [Bool]) -> List<Entry> {
  require marks.size == history.edits.size
  claim every entry in result { entry.span.first < entry.span.end <= history.edits.size }

  var form = List<Entry>()
  for span in history.episodes() {
    episode = history.edits[span.first].episode
    if not marks[span.first..span.end].has(false) {
      form.push(Entry { target: Target { episode }, span })
      continue
    }

    for position in span.first..span.end {
      if not marks[position] { continue }
      target = Target { episode, step: position - span.first + 1 }
      form.push(Entry { target, span: Span { first: position, end: position + 1 } })
    }
  }

  form
}

fn runs(marks: [Bool]) -> List<Span> {
  claim every span in result { span.first < span.end <= marks.size }
  claim every j in 0..result.size {
    every i in 0..j { result[i].end < result[j].first }
  }

  claim every i in 0..marks.size {
    marks[i] == any span in result { span.first <= i < span.end }
  }

  var spans = List<Span>(), first = 0
  for end in 0..marks.size + 1 {
    if marks.get(end) == true { continue }
    if first < end { spans.push(Span { first, end }) }
    first = end + 1
  }

  spans
}

pub fn Selection.targets(self) -> List<Target> { @form.map(entry => entry.target) }

// Who the history says made the repair.
pub fn Selection.author(self) -> Author {
  if @form is [only] { :undo(only.target) } else { :undo_list(@targets()) }
}
