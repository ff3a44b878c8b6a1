// The journal's format. The first line is a history's start, and each other line is an edit. A line
// is a CRC-32 in hex, a space and some JSON.
part proofs/journals

import codec
import crc
import json { Json }
import ./boards { Board, ButtonId, Flaw, PageId, is_same, is_sound, same_is_sound }
import ./deltas
import ./histories { Edit, History, Misfit, Start }

// A power cut loses a write in pieces of this size, which then read as zeros.
const sector_size = 512

// The first line can't be read, or its board isn't sound.
pub data Unreadable {}

// What comes after the lines that could be read.
pub type Ending =
  | clean
  | no_newline  // The last line is whole but for that, as a text editor may leave it. It's read.
  | torn        // What a crash leaves of an edit that was being saved.
  | damaged     // Anything else. It may hold edits that were saved, so it must not be cut off.

// Whether `line` is a whole line with the right checksum, whose JSON stands for `value`.
spec fn says<T: Json>(line: [u8], value: T) -> Bool {
  opaque

  claim if result { line.size > 1 and line.find('\n') == line.size - 1 }

  if line.size < 10 { return false }
  text = line[9..line.size - 1]
  line == checksum_of(text) + [' '] + text + ['\n']
    and line.find('\n') == line.size - 1
    and is_utf8(json.unmarked(text))
    and json.means_as_saved(json.unmarked(text), value)
}

spec fn checksum_of(text: [u8]) -> [u8] {
  codec.hex_of(big_endian_bytes(crc.crc32_of(0, text), 4)).bytes
}

// Whether `bytes` is a line for each of these edits.
spec fn lists(bytes: [u8], edits: [Edit]) -> Bool {
  decreases edits.size

  if edits.is_empty() { return bytes.is_empty() }
  last = bytes.find('\n') else return false
  says(bytes[..last + 1], edits[0]) and lists(bytes[last + 1..], edits[1..])
}

// Whether `bytes` is a whole journal of this history, with nothing after it.
pub spec fn records(bytes: [u8], history: History) -> Bool {
  last = bytes.find('\n') else return false
  says(bytes[..last + 1], history.start) and lists(bytes[last + 1..], history.edits)
}

// Whether these are the same edits. Their maps may have been built in different ways.
pub spec fn are_same(edits: [Edit], others: [Edit]) -> Bool {
  edits.size == others.size and every i in 0..edits.size { is_same_edit(edits[i], others[i]) }
}

spec fn is_same_edit(one: Edit, other: Edit) -> Bool {
  (one.episode, one.at, one.by) == (other.episode, other.at, other.by)
    and (every id: PageId { one.delta.pages.get(id) == other.delta.pages.get(id) })
    and every id: ButtonId { one.delta.buttons.get(id) == other.delta.buttons.get(id) }
}

// `bytes` is the part of the file that `history` was read from, and `size` is how long that is.
// They include the last newline even if the file lacks it.
pub type Journal {
  pub readonly history: History,
  pub readonly bytes: ProofOnly<List<u8>>,
  pub readonly size: Size,
  pub ending: Ending = :clean,
}
  claim records(@bytes, @history), @size == @bytes.size

// Whether the journal has as much of `file` as its ending says.
pub spec fn Journal.is_read_from(self, file: [u8]) -> Bool {
  if @ending is :no_newline { return @bytes == file + ['\n'] }
  @bytes.is_prefix_of(file) and (@ending is :clean) == (@size == file.size)
}

pub fn encode(history: History) -> Text {
  claim records(result, history)

  var text = line_of(history.start)
  spec first = text.bytes
  for done, change in history.edits {
    invariant first.is_prefix_of(text.bytes)
      and lists(text.bytes[first.size..], history.edits[..done])

    line = line_of(change)
    proof lists_join(text.bytes[first.size..], history.edits[..done], line, [change])
    text.add(line)
  }

  text
}

pub fn Journal.read(bytes: [u8]) -> Journal {
  claim if succeeds { result.is_read_from(bytes) }

  // Whatever comes after the first line, the user has a board to speak with.
  claim every start: Start {
    if says(first_line(bytes), start) and is_sound(start.board) { succeeds }
  }

  // What was written is read back, whole.
  claim every written: History {
    if records(bytes, written) {
      succeeds
        and result.ending is :clean
        and are_same(result.history.edits, written.edits)
        and is_same(result.history.board, written.board)
    }
  }

  // So it is if the file has lost its last newline.
  claim every written: History {
    if records(bytes + ['\n'], written) {
      succeeds
        and result.ending is :no_newline
        and are_same(result.history.edits, written.edits)
        and is_same(result.history.board, written.board)
    }
  }

  first = concat([bytes[..bytes.find_or_end('\n')], "\n"])
  start = value_in<Start>(first) else fail Unreadable {}
  prove every written: History {
    if records(bytes, written) or records(bytes + ['\n'], written) {
      is_same(written.start.board, start.board) and start.next_episode == written.start.next_episode
    }
  }

  prove every written: History {
    if records(bytes, written) or records(bytes + ['\n'], written) { is_sound(start.board) }
  } by {
    same_is_sound(written.start.board, start.board)
  }

  prove every written: Start {
    if says(first, written) and is_sound(written.board) { is_sound(start.board) }
  } by {
    same_is_sound(written.board, start.board)
  }

  history = History.new(start) catch _ { fail Unreadable {} }
  var journal = Journal { history, bytes: proof_only(first), size: first.size }
  if first.size > bytes.size {
    journal.ending = :no_newline
    return journal
  }

  prove every written: History {
    if records(bytes + ['\n'], written) {
      lists(bytes[first.size..] + ['\n'], written.edits)
        and journal.history.leads_on(written.edits, written.boards)
    }
  }

  prove every written: History {
    if records(bytes, written) {
      lists(bytes[first.size..], written.edits)
        and journal.history.leads_on(written.edits, written.boards)
    }
  }

  journal.read_on(bytes[first.size..])
  journal
}

// Takes in `rest`, which is all that comes after the first `size` bytes.
pub fn Journal.read_on(edit self, rest: [u8]) {
  claim old @size <= @size and @is_read_from(old @bytes + rest)

  claim every written: History {
    if lists(rest, written.edits) and (old @history).leads_on(written.edits, written.boards) {
      @ending is :clean
        and are_same(@history.edits, old @history.edits + written.edits)
        and is_same(@history.board, written.board)
    }
  }

  claim every written: History {
    if lists(rest + ['\n'], written.edits)
        and (old @history).leads_on(written.edits, written.boards) {
      @ending is :no_newline
        and are_same(@history.edits, old @history.edits + written.edits)
        and is_same(@history.board, written.board)
    }
  }

  lacks_newline = rest.last() is some(byte) and byte != '\n'
  prove every edits: List<Edit> {
    (not lists(rest, edits) or not lacks_newline)
      and (not lists(rest + ['\n'], edits) or lacks_newline)
  } by {
    lists_end(rest, edits)
    lists_end(rest + ['\n'], edits)
  }

  used = (if lacks_newline {
    @take_lines(concat([rest, "\n"]))
  } else {
    @take_lines(rest)
  }) catch _ {
    @take_lines_that_fit(rest)
    @ending = :damaged
    return
  }

  @ending = if used == rest.size {
    :clean
  } else if used > rest.size {
    :no_newline
  } else if is_torn(rest[used..], @size) {
    :torn
  } else {
    :damaged
  }
}

// Takes in all the edits that `bytes` begins with, or none, and returns how many bytes that was.
fn Journal.take_lines(edit self, bytes: [u8]) -> Size fails Misfit | Flaw {
  claim if fails { identical(self, old self) and not bytes.is_empty() }
  claim if succeeds {
    result <= bytes.size and @bytes == old @bytes + bytes[..result]
  }

  claim every written: History {
    if lists(bytes, written.edits) and (old @history).leads_on(written.edits, written.boards) {
      succeeds
        and result == bytes.size
        and are_same(@history.edits, old @history.edits + written.edits)
        and is_same(@history.board, written.board)
    }
  }

  if bytes.is_empty() { return 0 }
  (edits, used) = leading_edits(bytes)
  spec (earlier, read) = (@history, edits)
  prove every written: History {
    if lists(bytes, written.edits) and @history.leads_on(written.edits, written.boards) {
      @history.leads_on(edits, written.boards)
    }
  }

  @history.replay(edits)
  proof records_more(@bytes, earlier, bytes[..used], read, @history)
  @bytes = proof_only(@bytes + bytes[..used])
  @size += used
  used
}

// For lines that don't all follow from those before them, as when one has been taken out. It finds
// where to stop by halving, since checking the board after each line would be slow.
fn Journal.take_lines_that_fit(edit self, bytes: [u8]) {
  require not bytes.is_empty()
  claim old @size <= @size < old @size + bytes.size
    and @bytes == old @bytes + bytes[..@size - old @size]

  var used = 0, fits = 0, too_many = bytes.size
  while too_many - fits > 1 {
    invariant 0 <= used <= fits < too_many <= bytes.size and @bytes == old @bytes + bytes[..used]

    middle = fits + (too_many - fits) / 2
    used += @take_lines(bytes[used..middle]) catch _ {
      too_many = middle
      continue
    }

    fits = middle
  }
}

// Reads as far as the first line that isn't an edit, and returns how many bytes that was too.
fn leading_edits(bytes: [u8]) -> (List<Edit>, Size) {
  claim result.1 <= bytes.size and lists(bytes[..result.1], result.0)
  claim every written: List<Edit> {
    if lists(bytes, written) { are_same(result.0, written) and result.1 == bytes.size }
  }

  var edits = List<Edit>(), used = 0
  while used < bytes.size {
    invariant 0 <= used <= bytes.size and lists(bytes[..used], edits)
    invariant every written: List<Edit> {
      if lists(bytes, written) {
        edits.size <= written.size
          and are_same(edits, written[..edits.size])
          and lists(bytes[used..], written[edits.size..])
      }
    }

    line = first_line(bytes[used..])
    prove every written: List<Edit> {
      if lists(bytes, written) {
        edits.size < written.size
          and says(line, written[edits.size])
          and lists(bytes[used + line.size..], written[edits.size + 1..])
      }
    } by {
      lists_first(bytes[used..], written[edits.size..], line)
    }

    change = value_in<Edit>(line) else break
    prove every written: List<Edit> {
      if lists(bytes, written) { is_same_edit(change, written[edits.size]) }
    }

    proof lists_one(line, change)
    proof lists_join(bytes[..used], edits, line, [change])
    prove bytes[..used] + line == bytes[..used + line.size]
    edits.push(change)
    used += line.size
  }

  (edits, used)
}

// Adds an edit, and returns the line that has to be added to the file.
pub fn Journal.add(edit self, change: Edit) -> Text fails Misfit | Flaw {
  claim if fails { identical(self, old self) }
  claim if succeeds {
    @bytes == old @bytes + result.bytes and @ending == old @ending
  }

  claim if succeeds {
    identical(@history.edits, old @history.edits + [change]) and History.replay returned _
  }

  claim every board: Board {
    if deltas.leads(change.delta, old @history.board, board) and succeeds {
      is_same(@history.board, board)
    }
  }

  claim every board: Board {
    if (old @history).leads_on([change], [old @history.board, board]) { succeeds }
  }

  spec earlier = @history
  @history.replay([change])
  line = line_of(change)
  proof lists_one(line, change)
  proof records_more(@bytes, earlier, line, [change], @history)
  @bytes = proof_only(@bytes + line.bytes)
  @size += line.size
  line
}

// Forgets the oldest `count` edits, and returns the text that has to replace the file.
pub fn Journal.forget(edit self, count: Size) -> Text {
  require count <= @history.edits.size
  claim if succeeds { @bytes == result.bytes and @ending is :clean }
  claim if succeeds {
    identical(@history.board, old @history.board)
      and identical(@history.edits, (old @history.edits)[count..])
  }

  @history.forget(count)
  encode_anew(@history, edit @bytes, edit @size, edit @ending)
}

// Returns the text that has to replace the file.
pub fn Journal.rewrite(edit self) -> Text {
  claim @bytes == result.bytes and @ending is :clean and identical(@history, old @history)

  encode_anew(@history, edit @bytes, edit @size, edit @ending)
}

// Brings a journal's other fields into step with its history. It takes them one by one, since a
// journal that's out of step breaks its claim, and can't be passed on.
fn encode_anew(
  history: History,
  edit bytes: ProofOnly<List<u8>>,
  edit size: Size,
  edit ending: Ending,
) -> Text {
  text = encode(history)
  (bytes, size, ending) = (proof_only(text.bytes), text.size, :clean)
  text
}

// Whether a crash could have left these bad bytes, which are at `offset` and end the file. It can
// stop a line short or lose some of its sectors, but it doesn't change a byte here and there.
fn is_torn(end: [u8], offset: Size) -> Bool {
  all_but_last = end[..end.size - 1]
  if all_but_last.has('\n') { return false }
  if has_lost_sector(end, offset) { return true }
  not end.ends_with("\n") and not is_whole(all_but_last) and not is_whole(end)
}

fn is_whole(bare_line: [u8]) -> Bool { checked_json(concat([bare_line, "\n"])) is not none }

fn has_lost_sector(bytes: [u8], offset: Size) -> Bool {
  first = bytes.first_items(sector_size - offset % sector_size)
  is_zeros(first) or bytes[first.size..].chunks(sector_size).any(sector => is_zeros(sector))
}

fn is_zeros(bytes: [u8]) -> Bool { bytes.all(byte => byte == 0) }

// The number of the first line that couldn't be read.
pub fn Journal.next_line_number(self) -> Int { @history.edits.size + 2 }

fn line_of<T: Json>(value: T) -> Text {
  proved require json.is_lossless<T>()
  claim says(result, value)

  text = json.encode(value)
  line = framed(text)
  prove line.bytes[9..line.size - 1] == text.bytes
  prove line.bytes.find('\n') == line.size - 1
  line
}

fn framed(text: Str) -> Text { "{checksum(text)} {text}\n" }

fn checksum(text: [u8]) -> Text {
  claim result == checksum_of(text) and result.size == 8 and not result.bytes.has('\n')

  codec.hex(crc.crc32(0, text).be_bytes())
}

// Includes the newline, and is empty if there isn't one.
fn first_line(bytes: [u8]) -> [u8] { bytes[..=bytes.find('\n') else return []] }

// It's none for a whole line that can't be understood too, which may be from a newer version.
fn value_in<T: Json + Owned>(line: [u8]) -> T? {
  proved require json.is_lossless<T>(), line.is_empty() or line.find('\n') == line.size - 1
  claim if result is some(value) { says(line, value) }
  claim every written: T {
    if says(line, written) { json.is_copy(result, written) }
  }

  json.decode_saved<T>(try checked_json(line)) catch _ { none }
}

fn checked_json(line: [u8]) -> [u8]? {
  claim if result is some(text) { line.size >= 10 and text == line[9..line.size - 1] }
  claim (result is not none)
    == (line.size >= 10
      and line == checksum_of(line[9..line.size - 1]) + [' '] + line[9..line.size - 1] + ['\n'])

  if line.size < 10 or line[8] != ' ' or line[line.size - 1] != '\n' { return none }
  text = line[9..line.size - 1]
  if line[..8] == checksum(text).bytes { text } else { none }
}
