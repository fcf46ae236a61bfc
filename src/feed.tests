fn is_refused(line: [u8], flaw: Flaw) -> Bool {
  _ = parse(concat(["first\t1\n", line, "\nlast\t1\n"])) catch e {
    return e == Malformed { line_number: 2, flaw }
  }

  false
}

test "lines end with LF or CR LF" {
  expect parse("isbn:1\t2\r\nb\t0\nc\t4294967295\n")
    == Holdings.of_pairs([("isbn:1", 2), ("b", 0), ("c", 4294967295)])
}

test "copies may have leading zeros" { expect parse("a\t010\n")["a"] == 10 }

test "no output is an empty list" { expect parse("").is_empty() }

test "one bad line refuses the whole output" {
  expect is_refused(each("", "a", "a 1", "\r"), :no_tab)
  expect is_refused(each("\t1", "a b\t1", " a\t1", "é\t1", "\u{feff}a\t1", "a\0\t1"), :bad_item)
  expect is_refused([0xff, '\t', '1'], :bad_item)
  expect is_refused("first\t1", :repeated)
}

test "copies are plain digits, in range" {
  copies =
    each("", "-1", "+1", "1.5", " 1", "1 ", "1\t2", "x", "4294967296", "99999999999999999999")
  expect is_refused("a\t{copies}", :bad_copies)
}

test "output that stops inside a line is refused" {
  expect parse("a\t1\n" + "b\t12\r".first_bytes(each(1..=5))) fails Malformed {
    line_number: 2,
    flaw: :unfinished,
  }
}

test "output in the wrong format isn't blamed on its last line ending" {
  expect parse("id,copies\na,1\nb,2") fails Malformed { line_number: 1, flaw: :no_tab }
  expect parse("a\t1\na\t1\nb\t2") fails Malformed { line_number: 2, flaw: :repeated }
}

test "a list reads back as it was printed" (list: Map<u16, Copies>) {
  output = list.map((id, copies) => "item-{id}\t{copies}\n").join("")
  expect parse(output) == Holdings.of_pairs(list.map((id, copies) => ("item-{id}", copies)))
}

test "damaged output gives an item for each line, or is refused" (at: u8, byte: u8) {
  var output = copy "a\t1\r\nb\t23\n".bytes
  output[Int(at) % output.size] = byte
  holdings = parse(output) catch _ { return }
  expect holdings.size == output.count(b => b == '\n')
}
