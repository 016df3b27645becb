// A name's spellings are the texts that differ from it in letter case at most.
must only panic explicitly

// The spelling of `name` that comes first in byte order.
pub fn first(name: [u8]) -> List<u8> {
  claim result.equals_no_case_ascii(name)
  claim every spelling: List<u8> {
    if spelling.equals_no_case_ascii(name) { result <= spelling }
  } by {
    capitals_come_first(name, spelling)
  }

  name.upper_ascii()
}

proof fn capitals_come_first(name: [u8], spelling: [u8]) {
  require spelling.equals_no_case_ascii(name)

  claim not spelling.less(name.upper_ascii())

  if not name.is_empty() { capitals_come_first(name[1..], spelling[1..]) }
}

// The first spelling of `name` that comes after `other` in byte order, if there is one.
pub fn next_after(name: [u8], other: [u8]) -> List<u8>? {
  decreases name.size

  claim if result is some(next) { next.equals_no_case_ascii(name) and other < next }

  // None is skipped.
  claim every spelling: List<u8> {
    if spelling.equals_no_case_ascii(name) and other < spelling {
      result is some(next) and next <= spelling
    }
  }

  letter = try name.first()
  other_letter = other.first() else return first(name)

  // allow(deep-input): a name has 64 bytes at most.
  if letter.lower_ascii() == other_letter.lower_ascii()
      and next_after(name[1..], other[1..]) is some(rest) {
    return [other_letter] + rest
  }

  for later in [letter.upper_ascii(), letter.lower_ascii()] {
    if later > other_letter { return [later] + first(name[1..]) }
  }

  none
}
