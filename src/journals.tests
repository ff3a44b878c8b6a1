import ./samples { no, perform, relabel, remove, small_history, tea, yes }
import ./stories { random_history }

fn three_edits() -> History {
  var history = small_history()
  perform(edit history, relabel(yes, "sí\n\"yes\""))
  perform(edit history, remove(tea))
  perform(edit history, relabel(no, "never"), by: :helper)
  history
}

fn newline_count(bytes: [u8]) -> Int { bytes.count(byte => byte == '\n') }

test "a history reads back as it was written" {
  text = encode(three_edits())
  journal = Journal.read(text)
  expect journal.history.board == three_edits().board
    and journal.history.start == three_edits().start
  expect journal.history.edits == three_edits().edits
    and journal.history.fresh == three_edits().fresh
  expect journal.size == text.size and journal.ending == :clean
}

test "a journal that's cut anywhere keeps its whole lines, and can be read on from there" {
  text = encode(three_edits())
  for size in 0..text.size {
    kept = text.bytes[..size]
    if text.bytes[size] == '\n' {
      journal = Journal.read(kept)
      expect journal.history.edits.size == newline_count(kept) and journal.ending == :no_newline
      continue
    }

    if newline_count(kept) == 0 {
      expect Journal.read(kept) fails Unreadable {}
      continue
    }

    var journal = Journal.read(kept)
    expect journal.history.edits.size == newline_count(kept) - 1
    expect journal.ending == if kept.ends_with("\n") { :clean } else { :torn }
    journal.read_on(text.bytes[journal.size..])
    expect journal.history.board == three_edits().board and journal.ending == :clean
  }
}

test "a changed byte is always noticed, and isn't taken for a crash" {
  text = encode(three_edits())
  for position, was in text.bytes {
    line_number = newline_count(text.bytes[..position]) + 1
    for now in [was ^ 1, was ^ 0x20, was ^ 0x80, 0, '\n', ' '] {
      if now == was { continue }
      var bytes = copy text.bytes
      bytes[position] = now
      if line_number == 1 {
        expect Journal.read(bytes) fails Unreadable {}
      } else {
        journal = Journal.read(bytes)
        expect journal.next_line_number() == line_number and journal.ending == :damaged
      }
    }
  }
}

test "a last line that has lost any of its sectors is taken for a crash, wherever they begin" {
  for padding in 1..=512 {
    var history = small_history()
    perform(edit history, relabel(yes, "x".repeat(padding)))
    saved = encode(history).size
    perform(edit history, relabel(no, "y".repeat(600)))
    whole = encode(history)
    sectors = (whole.size - 1) / 512 - saved / 512 + 1
    for lost in 1..1 << sectors {
      var bytes = copy whole.bytes
      for position in saved..bytes.size {
        if ((lost >> (position / 512 - saved / 512)) & 1) == 1 { bytes[position] = 0 }
      }

      journal = Journal.read(bytes)
      expect journal.ending == :torn and journal.size == saved
    }
  }
}

test "a last line from a newer version isn't taken for a crash" {
  text = encode(three_edits()) + framed(`{"news":1}`)
  expect Journal.read(each(text[..], text.trim_end())).ending == :damaged
}

test "a journal with a line taken out is damaged from there on" {
  lines = encode(three_edits()).lines().map(line => "{line}\n")
  journal = Journal.read(lines[0] + each(lines[2][..], lines[2].trim_end()))
  expect journal.ending == :damaged and journal.history.edits.is_empty()
}

type Mishap = drop | repeat | move

test "whatever happens to a line, the edits before it are read, and as many more as fit" (
  seed: u32,
  mishap: Mishap,
  from: u8,
  to: u8,
) {
  history = random_history(seed, hiding: each(false, true))
  if history.edits.is_empty() { return }
  var edits = copy history.edits
  (source, target) = (Int(from) % edits.size, Int(to) % edits.size)
  if mishap is not :repeat { _ = edits.remove(source) }
  if mishap is not :drop { edits.insert(target, history.edits[source]) }

  journal = Journal.read(line_of(history.start) + edits.map(change => line_of(change)).join(""))
  count = journal.history.edits.size
  expect count >= if mishap is :drop { source } else { min(source, target) }
  expect journal.history.edits == edits[..count]
  expect journal.ending == if count == edits.size { :clean } else { :damaged }
  if count < edits.size {
    var longer = copy journal.history
    expect longer.replay([edits[count]]) fails _
  }
}

// The first version wrote this. A round trip wouldn't notice if the reader and writer both changed.
const first_version: [u8] = embed "golden/first_version.journal"

test "a journal from the first version is read, and written again byte for byte" {
  journal = Journal.read(first_version)
  expect journal.ending == :clean and encode(journal.history).bytes == first_version
  expect journal.history.board.buttons[ButtonId(2)].label == "té"
}
