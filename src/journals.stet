// The journal's format. The first line is a history's start, and each other line is an edit. A line
// is a CRC-32 in hex, a space and some JSON.
import crc
import json
import ./histories { Edit, History, Start }

// A power cut loses a write in pieces of this size, which then read as zeros.
const sector_size = 512

// The start can't be read, or the edits don't add up to a sound board.
pub data Unreadable {}

// What comes after the lines that could be read.
pub type Ending =
  | clean
  | torn     // What a crash leaves of an edit that was being saved.
  | damaged  // Anything else. It may hold edits that were saved, so it must not be cut off.

// `size` is the number of bytes that `history` was read from.
pub data Journal { history: History, size: Size, ending: Ending = :clean }

pub fn encode(history: History) -> Text {
  var text = line_of(json.encode(history.start))
  for change in history.edits { text.add(encode_edit(change)) }
  text
}

pub fn encode_edit(change: Edit) -> Text { line_of(json.encode(change)) }

pub fn Journal.read(bytes: [u8]) -> Journal {
  first = first_line(bytes) else fail Unreadable {}
  start = json.decode_saved<Start>(checked_json(first) else fail Unreadable {}) catch _ {
    fail Unreadable {}
  }

  var journal = Journal {
    history: History.new(start) catch _ { fail Unreadable {} },
    size: first.size,
  }

  journal.read_on(bytes[first.size..])
  journal
}

// Takes in `rest`, which is all that comes after the first `size` bytes.
pub fn Journal.read_on(edit self, rest: [u8]) {
  var edits = List<Edit>(), used = 0
  @ending = :clean
  while used < rest.size {
    line = first_line(rest[used..]) else []
    text = checked_json(line) else {
      @ending = if is_torn(rest[used..], offset: @size + used) { :torn } else { :damaged }
      break
    }

    // A whole line that can't be understood may be from a newer version.
    edits.push(json.decode_saved<Edit>(text) catch _ {
      @ending = :damaged
      break
    })

    used += line.size
  }

  @history.replay(edits) catch _ { fail Unreadable {} }
  @size += used
}

// Whether a crash could have left these bad bytes, which are at `offset` and end the file. It can
// stop a line short or lose some of its sectors, but it doesn't change a byte here and there.
fn is_torn(end: [u8], offset: Size) -> Bool {
  all_but_last = end[..end.size - 1]
  if all_but_last.has('\n') { return false }
  if has_lost_sector(end, offset) { return true }
  not end.ends_with("\n") and checked_json(concat([all_but_last, "\n"])) is none
}

fn has_lost_sector(bytes: [u8], offset: Size) -> Bool {
  first = bytes.first_items(sector_size - offset % sector_size)
  is_zeros(first) or bytes[first.size..].chunks(sector_size).any(sector => is_zeros(sector))
}

fn is_zeros(bytes: [u8]) -> Bool { bytes.all(byte => byte == 0) }

// The number of the first line that couldn't be read.
pub fn Journal.next_line_number(self) -> Int { @history.edits.size + 2 }

fn line_of(text: Str) -> Text { "{checksum(text)} {text}\n" }
fn checksum(text: [u8]) -> Text { Int(crc.crc32(0, text)).hex(8) }

// Includes the newline, and is none if there isn't one.
fn first_line(bytes: [u8]) -> [u8]? { bytes[..=try bytes.find('\n')] }

fn checked_json(line: [u8]) -> [u8]? {
  (sum, rest) = (try line.strip_suffix("\n")).cut(' ')
  text = try rest
  if sum == checksum(text).bytes { text } else { none }
}
