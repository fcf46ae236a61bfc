// The common line format that every converter prints. Each line is an item's id, a tab and a number
// of copies.

pub type Copies = u32

// One lender's list: the copies that it has of each item, by the item's id.
pub type Holdings = Map<Text, Copies>

pub table Flaw | message: Str {
  no_tab       | "isn't an item, a tab and a number of copies"
  bad_item     | "has an item id that is empty, or isn't visible ASCII"
  bad_copies   | "has copies that aren't a whole number from 0 to 4294967295"
  repeated     | "repeats an item"
  unfinished   | "has no line ending, so it may have been cut short"
}

pub data Malformed { line_number: Int, flaw: Flaw }

type Line = entry(item: Text, copies: Copies) | flawed(Flaw)

// Ids are compared exactly, so they can't hold anything that is invisible or has two spellings.
fn is_item_id(id: [u8]) -> Bool { not id.is_empty() and id.all(byte => '!' <= byte <= '~') }

fn parse_line(line: [u8]) -> Line {
  (id, some(digits)) = (line.strip_suffix("\r") else line).cut('\t') else return :flawed(:no_tab)
  item = id.utf8() else return :flawed(:bad_item)
  if not is_item_id(item) { return :flawed(:bad_item) }
  number = digits.parse_digits(10) else return :flawed(:bad_copies)
  copies = Copies.of(number) else return :flawed(:bad_copies)
  :entry(item, copies)
}

// Returns the list on these lines, which have line endings between them and none at the end.
fn parse_lines(text: [u8]) -> Holdings {
  spec lines = text.split('\n').remaining()
  claim if succeeds { holds_exactly(result, lines) }

  var holdings = Holdings()
  for line in text.split('\n') {
    // Each line adds one item, so the list is exactly the first `holdings.size` lines.
    invariant holdings.size <= lines.size and _rest.remaining() == lines[holdings.size..]
    invariant holds_exactly(holdings, lines[..holdings.size])

    line_number = holdings.size + 1
    match parse_line(line) {
      :flawed(flaw) => fail Malformed { line_number, flaw }
      :entry(item, copies) => {
        if holdings.has(item) { fail Malformed { line_number, flaw: :repeated } }
        holdings[item] = copies
      }
    }
  }

  holdings
}

// Every line parses and is in the list, and the list has nothing else.
spec fn holds_exactly(holdings: Holdings, lines: [[u8]]) -> Bool {
  holdings.size == lines.size and every line in lines {
    parse_line(line) is :entry(item, copies) and holdings.get(item) == copies
  }
}

pub spec fn is_whole_list(holdings: Holdings, output: [u8]) -> Bool {
  if output.is_empty() { return holdings.is_empty() }
  output.last() == '\n'
    and holds_exactly(holdings, output[..output.size - 1].split('\n').remaining())
}

// Returns the whole list, or fails with a line that is wrong.
pub fn parse(output: [u8]) -> Holdings {
  claim if succeeds { is_whole_list(result, output) }

  if output.is_empty() { return Holdings() }

  // "12" cut short reads as "1", so only a line ending shows that the last line is whole.
  if output.last() != '\n' {
    fail Malformed { line_number: output.count(byte => byte == '\n') + 1, flaw: :unfinished }
  }

  parse_lines(output[..output.size - 1])
}
