// How a journal's lines are joined and taken apart.
part of journals

proof fn lists_join(bytes: [u8], edits: [Edit], more: [u8], later: [Edit]) {
  require lists(bytes, edits), lists(more, later)
  claim lists(bytes + more, edits + later)
  decreases edits.size

  if edits.size > 0 and bytes.find('\n') is some(last) {
    lists_join(bytes[last + 1..], edits[1..], more, later)
  }
}

proof fn lists_one(line: [u8], change: Edit) {
  require says(line, change)
  claim lists(line, [change])
}

proof fn records_more(bytes: [u8], was: History, more: [u8], edits: [Edit], now: History) {
  require records(bytes, was), lists(more, edits)
  require identical(now.start, was.start), identical(now.edits, was.edits + edits)
  claim records(bytes + more, now)

  if bytes.find('\n') is some(last) { lists_join(bytes[last + 1..], was.edits, more, edits) }
}

proof fn lists_first(bytes: [u8], edits: [Edit], line: [u8]) {
  require lists(bytes, edits), bytes.size > 0
  require if bytes.find('\n') is some(last) { line == bytes[..last + 1] }
  claim edits.size > 0
    and line.size <= bytes.size
    and says(line, edits[0])
    and lists(bytes[line.size..], edits[1..])
}

proof fn lists_end(bytes: [u8], edits: [Edit]) {
  claim if lists(bytes, edits) and bytes.size > 0 {
    bytes.size > 1 and bytes[bytes.size - 1] == '\n' and bytes[bytes.size - 2] != '\n'
  }

  decreases edits.size

  if edits.size > 0 and bytes.find('\n') is some(last) { lists_end(bytes[last + 1..], edits[1..]) }
}
