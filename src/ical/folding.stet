// iCalendar's line folding (RFC 5545, section 3.1). All of it works on bytes, because other
// programs fold in the middle of a UTF-8 character. A line is only decoded once it's whole again.

const max_line_bytes = 75

pub data Unfolded {
  line: List<u8>,
  size: Int,  // How many bytes of the input the line took up, with its folds and its line ending.
}

// Returns the size of the line ending that the input starts with, or 0. A bare LF is accepted.
fn ending_size(input: [u8]) -> Int {
  if input.size >= 1 and input[0] == '\n' { return 1 }
  if input.size >= 2 and input[0] == '\r' and input[1] == '\n' { 2 } else { 0 }
}

// Reads the input's first line, and rejoins it wherever it was folded.
pub fn unfold_line(input: [u8]) -> Unfolded {
  claim result.line == first_line(input)
  claim result.size == first_line_size(input)

  var line = List<u8>(), at = 0
  while at < input.size {
    invariant line + first_line(input[at..]) == first_line(input)
    invariant at + first_line_size(input[at..]) == first_line_size(input)

    ending = ending_size(input[at..])
    if ending == 0 {
      line.push(input[at])
      at += 1
    } else if at + ending < input.size and input[at + ending] is ' ' | '\t' {
      at += ending + 1
    } else {
      return Unfolded { line, size: at + ending }
    }
  }

  Unfolded { line, size: at }
}

// Returns the size of the UTF-8 character that starts with this byte, or 1 inside a character.
table character_size(first: u8) -> Int {
  0xc0..=0xdf => 2
  0xe0..=0xef => 3
  0xf0..=0xff => 4
  else        => 1
}

// Folds a line to 75 bytes, between characters, and ends it with CR LF.
pub fn fold_line(line: [u8]) -> List<u8> {
  claim result.ends_with(['\r', '\n'])
  claim if is_one_line(line) { is_folding_of(result[..result.size - 2], line) }

  var folded = List<u8>(), width = 0
  for at, byte in line {
    invariant if is_one_line(line) { is_folding_of(folded, line[..at]) }

    if width + character_size(byte) > max_line_bytes {
      folded.extend(['\r', '\n', ' '])
      width = 1
    }

    folded.push(byte)
    width += 1
  }

  folded + ['\r', '\n']
}

spec fn starts_blank(input: [u8]) -> Bool { input.size > 0 and input[0] is ' ' | '\t' }

spec fn is_one_line(line: [u8]) -> Bool {
  every byte in line { byte != '\r' and byte != '\n' }
}

spec fn ending(input: [u8]) -> Int {
  if input.starts_with(['\r', '\n']) { 2 } else if input.starts_with(['\n']) { 1 } else { 0 }
}

// The RFC's definition: a line ending that's followed by a space or a tab is removed, along with
// it.
spec fn first_line(input: [u8]) -> [u8] {
  if input.size == 0 { return [] }
  if ending(input) == 0 { return [input[0]] + first_line(input[1..]) }
  if starts_blank(input[ending(input)..]) { first_line(input[ending(input) + 1..]) } else { [] }
}

spec fn first_line_size(input: [u8]) -> Int {
  if input.size == 0 { return 0 }
  if ending(input) == 0 { return 1 + first_line_size(input[1..]) }
  if not starts_blank(input[ending(input)..]) { return ending(input) }
  ending(input) + 1 + first_line_size(input[ending(input) + 1..])
}

spec fn ends_with_fold(input: [u8]) -> Bool {
  input.size >= 3 and ending(input[input.size - 3..]) == 2 and starts_blank(input[input.size - 1..])
}

// True if `folded` is `line` with folds put in at any places at all, even inside characters.
spec fn is_folding_of(folded: [u8], line: [u8]) -> Bool {
  if ends_with_fold(folded) { return is_folding_of(folded[..folded.size - 3], line) }
  last = folded.last() else return line.size == 0
  last != '\r'
    and last != '\n'
    and line.last() == last
    and is_folding_of(folded[..folded.size - 1], line[..line.size - 1])
}

// Wherever a line was folded, by this program or another, it's read back byte for byte, and reading
// stops where the next line starts.
pub proof fn any_folding_is_undone(folded: [u8], line: [u8], rest: [u8]) {
  require is_folding_of(folded, line), not starts_blank(rest)
  claim first_line(folded + ['\r', '\n'] + rest) == line
  claim first_line_size(folded + ['\r', '\n'] + rest) == folded.size + 2

  folds_vanish(folded, line, ['\r', '\n'] + rest)
}

proof fn folds_vanish(folded: [u8], line: [u8], rest: [u8]) {
  require is_folding_of(folded, line)
  claim first_line(folded + rest) == line + first_line(rest)
  claim first_line_size(folded + rest) == folded.size + first_line_size(rest)

  size = folded.size
  if ends_with_fold(folded) {
    folds_vanish(folded[..size - 3], line, folded[size - 3..] + rest)
  } else if size > 0 {
    folds_vanish(folded[..size - 1], line[..line.size - 1], folded[size - 1..] + rest)
  }
}
