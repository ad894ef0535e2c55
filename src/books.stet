// A book is a page with one order on each line.
import codec
import sha256

pub fn digest_of(contents: [u8]) -> Text { codec.hex(sha256.sha256(contents)) }

// Enough to recognize a page, even once more has been added. An earlier release kept no size.
pub data Fingerprint { digest: Text, size: Size? }

pub fn Fingerprint.of(contents: [u8]) -> Fingerprint {
  Fingerprint { digest: digest_of(contents), size: contents.size }
}

// Whether a book with these contents has only grown since this was taken.
pub fn Fingerprint.begins(self, contents: [u8]) -> Bool {
  size = @size else contents.size
  size <= contents.size and digest_of(contents[..size]) == @digest
}

// A line doesn't include its newline, and the last one needn't have any.
fn lines_of(book: [u8]) -> List<[u8]> {
  if book.is_empty() { return [] }
  (book.strip_suffix("\n") else book).split('\n').list()
}

// Returns the lines of `other` that `own` lacks, in their order. Of a line that's repeated, those
// are the last ones.
fn lacking(own: [[u8]], other: [[u8]]) -> List<[u8]> {
  var unmatched = Map<List<u8>, Int>(), gained = List<[u8]>()
  for line in own { unmatched.increment(line) }
  for line in other {
    if (unmatched.get(line) else 0) > 0 {
      unmatched.get_or_insert(line, 0) -= 1
    } else {
      gained.push(line)
    }
  }

  gained
}

// Returns `own` with the lines of `other` that it lacks after it, or none if it lacks none.
pub fn merge(own: [u8], other: [u8]) -> List<u8>? {
  claim if result is some(merged) { merged.starts_with(own) }

  gained = lacking(lines_of(own), lines_of(other))
  if gained.is_empty() { return none }

  var merged = copy own
  if own.last() is some(last) and last != '\n' { merged.push('\n') }
  for line in gained {
    merged.extend(line)
    merged.push('\n')
  }

  merged
}
