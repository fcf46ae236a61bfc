// Leaves terminal codes out of bytes that arrive in pieces. A code is ESC, "[", up to 64 digits and
// semicolons, and an ASCII letter.

const escape: u8 = 0x1b
const parameter_bytes = ascii_set("0123456789;")
const max_parameter_bytes = 64

// What some bytes that begin with ESC begin with.
type Start = code(size: Size) | unfinished_code | other

fn start_of(bytes: [u8]) -> Start {
  second = bytes.get(1) else return :unfinished_code
  if second != '[' { return :other }
  end = bytes.first_items(2 + max_parameter_bytes).skip(2, parameter_bytes)
  last = bytes.get(end) else return :unfinished_code
  if last.is_letter() { :code(end + 1) } else { :other }
}

// `unfinished` is the end of the bytes so far, if the next ones may make it a code.
pub type Filter { pub readonly unfinished: List<u8> = [] }

pub fn Filter.new() -> Filter { Filter {} }

// Returns the bytes that are now known not to be part of a code.
pub fn Filter.add(edit self, bytes: [u8]) -> List<u8> {
  all = concat([@unfinished, bytes])
  var kept = List<u8>(), rest = all[..]
  loop {
    at = rest.find_or_end(escape)
    kept.extend(rest[..at])
    rest = rest[at..]
    if rest.is_empty() { break }

    match start_of(rest) {
      :code(size) => rest = rest[size..]
      :unfinished_code => break
      :other => {
        kept.push(escape)
        rest = rest[1..]
      }
    }
  }

  @unfinished = rest
  kept
}
