// The common line format that every converter prints. Each line is an item's id, a tab and a number
// of copies.

pub type Copies = u32

// One lender's list: the copies that it has of each item, by the item's id.
pub type Holdings = Map<Text, Copies>

pub table Flaw | message: Str {
  no_tab       | "isn't an item, a tab and a number of copies"
  bad_item     | "has an item id that is empty, or isn't visible ASCII"
  bad_copies   | "has copies that aren't a whole number from 0 to 4294967295"
  repeated     | "repeats an item"
  unfinished   | "has no line ending, so it may have been cut short"
}

pub data Malformed { line_number: Int, flaw: Flaw }

type Line = entry(item: Text, copies: Copies) | flawed(Flaw)

// The format, as README.md gives it. These functions share nothing with the parser that they judge.
// A line here is without its LF.

spec fn id_on(line: [u8]) -> [u8] { line[..line.find_or_end('\t')] }

spec fn digits_on(line: [u8]) -> [u8] {
  start = id_on(line).size + 1
  end = if line.last() == '\r' { line.size - 1 } else { line.size }
  if start <= end { line[start..end] } else { [] }
}

spec fn copies_on(line: [u8]) -> Int { value_of_digits(digits_on(line), 10) }

spec fn is_good_line(line: [u8]) -> Bool {
  id = id_on(line)
  digits = digits_on(line)
  id.size > 0
    and (every byte in id { 0x21 <= byte <= 0x7e })
    and digits.size > 0
    and (every byte in digits { '0' <= byte <= '9' })
    and copies_on(line) <= 4_294_967_295
}

spec fn are_good_lines(lines: [[u8]]) -> Bool {
  every at, line in lines {
    is_good_line(line) and every earlier in 0..at { id_on(lines[earlier]) != id_on(line) }
  }
}

// The lines that have an ending.
spec fn lines_of(output: [u8]) -> [[u8]] {
  if output.find_last('\n') is some(end) { output[..end].parts('\n') } else { [] }
}

pub spec fn line_count(output: [u8]) -> Int {
  claim result == output.count(byte => byte == '\n')

  lines_of(output).size
}

pub spec fn is_well_formed(output: [u8]) -> Bool {
  (output.is_empty() or output.last() == '\n') and are_good_lines(lines_of(output))
}

// The list has each line's item and copies, and nothing else.
spec fn holds_exactly(holdings: Holdings, lines: [[u8]]) -> Bool {
  holdings.size == lines.size and every at, entry in holdings.entry_list() {
    entry.key.bytes == id_on(lines[at]) and entry.value == copies_on(lines[at])
  }
}

pub spec fn is_whole_list(holdings: Holdings, output: [u8]) -> Bool {
  is_well_formed(output) and holds_exactly(holdings, lines_of(output))
}

pub spec fn copies_printed(output: [u8], id: Text) -> Int {
  if lines_of(output).first_where(line => id_on(line) == id.bytes) is some(line) {
    copies_on(line)
  } else {
    0
  }
}

pub proof fn list_has_copies_printed(holdings: Holdings, output: [u8], id: Text) {
  require is_whole_list(holdings, output)
  claim (holdings.get(id) else 0) == copies_printed(output, id)
}

// A converter that prints an item as README.md says is never refused or misread.
pub proof fn printed_line_reads_back(id: [u8], copies: Copies, ends_with_cr: Bool) {
  require id.size > 0, every byte in id { '!' <= byte <= '~' }

  spec line = id + ['\t'] + decimal(copies) + (if ends_with_cr { ['\r'] } else { [] })
  claim is_good_line(line) and id_on(line) == id and copies_on(line) == copies
}

// Ids are compared exactly, so they can't hold anything that is invisible or has two spellings.
fn is_item_id(id: [u8]) -> Bool { not id.is_empty() and id.all(byte => '!' <= byte <= '~') }

fn parse_line(line: [u8]) -> Line {
  claim (result is :entry(_, _)) == is_good_line(line)
  claim if result is :entry(item, copies) {
    item.bytes == id_on(line) and copies == copies_on(line)
  }

  (id, some(digits)) = (line.strip_suffix("\r") else line).cut('\t') else return :flawed(:no_tab)
  item = id.utf8() else return :flawed(:bad_item)
  if not is_item_id(item) { return :flawed(:bad_item) }
  number = digits.parse_digits(10) else return :flawed(:bad_copies)
  copies = Copies.of(number) else return :flawed(:bad_copies)
  :entry(item, copies)
}

// Returns the list on these lines, which have line endings between them and none at the end.
fn parse_lines(text: [u8]) -> Holdings {
  spec lines = text.parts('\n')
  claim succeeds == are_good_lines(lines)
  claim if succeeds { holds_exactly(result, lines) }
  claim if fails Malformed { line_number, .. } {
    1 <= line_number <= lines.size
      and are_good_lines(lines[..line_number - 1])
      and not are_good_lines(lines[..line_number])
  }

  var holdings = Holdings()
  for line in text.split('\n') {
    // Each line adds one item, so the list is exactly the first `holdings.size` lines.
    invariant holdings.size <= lines.size and _rest.remaining() == lines[holdings.size..]
    invariant holds_exactly(holdings, lines[..holdings.size])

    line_number = holdings.size + 1
    match parse_line(line) {
      :flawed(flaw) => fail Malformed { line_number, flaw }
      :entry(item, copies) => {
        if holdings.has(item) { fail Malformed { line_number, flaw: :repeated } }
        holdings[item] = copies
      }
    }
  }

  holdings
}

// Returns the whole list, or fails with the first line that is wrong.
pub fn parse(output: [u8]) -> Holdings {
  claim succeeds == is_well_formed(output)
  claim if succeeds { is_whole_list(result, output) }

  // The staff are sent to the first line that is wrong.
  spec lines = lines_of(output)
  claim if fails Malformed { line_number, .. } {
    1 <= line_number <= lines.size + 1
      and are_good_lines(lines[..line_number - 1])
      and (line_number > lines.size or not are_good_lines(lines[..line_number]))
  }

  holdings = if output.find_last('\n') is some(end) {
    parse_lines(output[..end])
  } else {
    Holdings()
  }

  // "12" cut short reads as "1", so only a line ending shows that the last line is whole.
  if not output.is_empty() and output.last() != '\n' {
    fail Malformed { line_number: holdings.size + 1, flaw: :unfinished }
  }

  holdings
}
