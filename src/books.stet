// A book is a page with one order on each line.
import codec
import sha256

pub fn digest_of(contents: [u8]) -> Text { codec.hex(sha256.sha256(contents)) }

// Enough to recognize a page, even once more has been added. An earlier release kept no size.
pub data Fingerprint { digest: Text, size: Size? }

pub fn Fingerprint.of(contents: [u8]) -> Fingerprint {
  Fingerprint { digest: digest_of(contents), size: contents.size }
}

// Whether a book with these contents has only grown since this was taken.
pub fn Fingerprint.begins(self, contents: [u8]) -> Bool {
  size = @size else contents.size
  size <= contents.size and digest_of(contents[..size]) == @digest
}

expect ["a\n", "a\nb"].all(book => Fingerprint.of("a\n").begins(book))
expect not ["", "a", "b\na\n"].any(book => Fingerprint.of("a\n").begins(book))
expect Fingerprint { digest: digest_of("a\n"), size: none }.begins("a\n")
expect not Fingerprint { digest: digest_of("a\n"), size: none }.begins("a\nb\n")
