// The list of episodes that a helper picks from.
import printf
import unicode
import zone { Zone }
import ./boards { ButtonId, PageId }
import ./deltas { Delta }
import ./histories { Edit, History, Target }
import ./wording { Names }

// Oldest first. With `about`, it has only the edits whose description mentions that, and those to a
// page or a button that has been called so. With `only_screen`, it leaves out helpers' edits.
pub fn episodes(history: History, about: Str?, local: Zone, only_screen: Bool = false) -> Text {
  names = Names.of(history)
  sought = unicode.lower(about else "")
  subjects = if about is none { Subjects {} } else { Subjects.called(sought, history) }
  var listed = List<Text>()
  for span in history.episodes() {
    var text = ""
    for index, change in history.edits[span.first..span.end] {
      if only_screen and change.by is not :screen { continue }
      lines = names.describe(change.delta)
      if subjects.are_changed_by(change.delta) or lines.any(line => mentions(line, sought)) {
        text.add(numbered(Target { episode: change.episode, step: index + 1 }, lines))
      }
    }

    first = history.edits[span.first]
    if not text.is_empty() {
      listed.push("Episode {first.episode}, {origin(first, local)}\n{text}")
    }
  }

  if listed.is_empty() { "No edits were found.\n" } else { listed.join("\n") }
}

// `sought` is in lower case.
fn mentions(text: Str, sought: Str) -> Bool { unicode.lower(text).contains(sought) }

// The pages and buttons that a search follows through all of their names.
type Subjects { pages: Set<PageId> = Set(), buttons: Set<ButtonId> = Set() }

// Each name that an edited thing has had is on one side of an edit to it.
fn Subjects.called(sought: Str, history: History) -> Subjects {
  var subjects = Subjects {}
  for made in history.edits {
    for id, change in made.delta.pages {
      if is_called(change.before?.name, sought) or is_called(change.after?.name, sought) {
        subjects.pages.add(id)
      }
    }

    for id, change in made.delta.buttons {
      if is_called(change.before?.label, sought) or is_called(change.after?.label, sought) {
        subjects.buttons.add(id)
      }
    }
  }

  subjects
}

// A name is matched as the list shows it.
fn is_called(name: Str?, sought: Str) -> Bool {
  name is some(known) and mentions(printf.replace_control_chars(known), sought)
}

fn Subjects.are_changed_by(self, delta: Delta) -> Bool {
  delta.pages.any((id, _) => @pages.has(id)) or delta.buttons.any((id, _) => @buttons.has(id))
}

// When an edit was made, and by whom.
pub fn origin(change: Edit, local: Zone) -> Text {
  author = match change.by {
    :screen => "on the screen"
    :helper => "by a helper"
    :undo(target) => "the undo of {target.number()}"
    :undo_list(targets) => "the undo of {histories.numbers(targets)}"
  }

  "{local.format("%a %Y-%m-%d %H:%M", change.at)}, {author}"
}

// An edit's lines, with its number before the first.
pub fn numbered(target: Target, lines: [Text]) -> Text {
  number = target.number()
  var text = ""
  for index, line in lines {
    text.add("  {if index == 0 { number } else { " ".repeat(number.size) }}  {line}\n")
  }

  text
}
