// The journal's format. The first line is a history's start, and each other line is an edit. A line
// is a CRC-32 in hex, a space and some JSON.
import crc
import json
import ./histories { Edit, History, Start }

// The start can't be read, or the edits don't add up to a sound board.
pub data Unreadable {}

// What comes after the lines that could be read.
pub type Ending =
  | clean
  | torn     // One bad line, which is what a crash leaves of an edit that was being saved.
  | damaged  // Anything else. It may hold edits that were saved, so it must not be cut off.

// `size` is the number of bytes that `history` was read from.
pub data Journal { history: History, size: Size, ending: Ending = :clean }

pub fn encode(history: History) -> Text {
  var text = line_of(json.encode(history.start))
  for change in history.edits { text.add(encode_edit(change)) }
  text
}

pub fn encode_edit(change: Edit) -> Text { line_of(json.encode(change)) }

pub fn Journal.read(bytes: [u8]) -> Journal {
  first = first_line(bytes) else fail Unreadable {}
  start = json.decode_saved<Start>(checked_json(first) else fail Unreadable {}) catch _ {
    fail Unreadable {}
  }

  var journal = Journal {
    history: History.new(start) catch _ { fail Unreadable {} },
    size: first.size,
  }

  journal.read_on(bytes[first.size..])
  journal
}

// Takes in `rest`, which is all that comes after the first `size` bytes.
pub fn Journal.read_on(edit self, rest: [u8]) {
  var edits = List<Edit>(), used = 0
  @ending = :clean
  while used < rest.size {
    line = first_line(rest[used..]) else {
      @ending = :torn
      break
    }

    text = checked_json(line) else {
      @ending = if used + line.size == rest.size { :torn } else { :damaged }
      break
    }

    // A whole line that can't be understood may be from a newer version.
    edits.push(json.decode_saved<Edit>(text) catch _ {
      @ending = :damaged
      break
    })

    used += line.size
  }

  @history.replay(edits) catch _ { fail Unreadable {} }
  @size += used
}

// The number of the first line that couldn't be read.
pub fn Journal.next_line_number(self) -> Int { @history.edits.size + 2 }

fn line_of(text: Str) -> Text { "{checksum(text)} {text}\n" }
fn checksum(text: [u8]) -> Text { Int(crc.crc32(0, text)).hex(8) }

// Includes the newline, and is none if there isn't one.
fn first_line(bytes: [u8]) -> [u8]? { bytes[..=try bytes.find('\n')] }

fn checked_json(line: [u8]) -> [u8]? {
  (sum, rest) = (try line.strip_suffix("\n")).cut(' ')
  text = try rest
  if sum == checksum(text).bytes { text } else { none }
}
