// The list of episodes that a helper picks from.
import unicode
import zone { Zone }
import ./histories { Edit, History, Target }
import ./wording { Names }

// Oldest first. With `about`, it has only the edits whose description mentions that.
pub fn episodes(history: History, about: Str?, local: Zone) -> Text {
  names = Names.of(history)
  sought = unicode.lower(about else "")
  var listed = List<Text>()
  for span in history.episodes() {
    var text = ""
    for index, change in history.edits[span.first..span.end] {
      lines = names.describe(change.delta)
      if lines.any(line => unicode.lower(line).contains(sought)) {
        text.add(numbered(Target { episode: change.episode, step: index + 1 }, lines))
      }
    }

    first = history.edits[span.first]
    if not text.is_empty() {
      listed.push("Episode {first.episode}, {origin(first, local)}\n{text}")
    }
  }

  if listed.is_empty() { "No edits were found.\n" } else { listed.join("\n") }
}

// When an edit was made, and by whom.
pub fn origin(change: Edit, local: Zone) -> Text {
  author = match change.by {
    :screen => "on the screen"
    :helper => "by a helper"
    :undo(target) => "the undo of {target.number()}"
  }

  "{local.format("%a %Y-%m-%d %H:%M", change.at)}, {author}"
}

// An edit's lines, with its number before the first.
pub fn numbered(target: Target, lines: [Text]) -> Text {
  number = target.number()
  var text = ""
  for index, line in lines {
    text.add("  {if index == 0 { number } else { " ".repeat(number.size) }}  {line}\n")
  }

  text
}
