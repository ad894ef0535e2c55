// A book is a page with one order on each line. This merges books, and keeps progress/books.jsonl.
import codec
import json { Json }
import sha256
import ./json_lines

pub fn digest_of(contents: [u8]) -> Text { codec.hex(sha256.sha256(contents)) }

// Enough to recognize a page, even once more has been added. An earlier release kept no size.
pub data Fingerprint is Json { digest: Text, size: Size? }

pub type Fingerprints = Map<Text, Fingerprint>  // by the page's name

pub fn Fingerprint.of(contents: [u8]) -> Fingerprint {
  Fingerprint { digest: digest_of(contents), size: contents.size }
}

// Whether a book with these contents has only grown since this was taken.
pub fn Fingerprint.begins(self, contents: [u8]) -> Bool {
  size = @size else contents.size
  size <= contents.size and digest_of(contents[..size]) == @digest
}

// A line doesn't include its newline, and the last one needn't have any.
fn lines_of(book: [u8]) -> List<[u8]> {
  if book.is_empty() { return [] }
  (book.strip_suffix("\n") else book).split('\n').list()
}

spec fn times_in(lines: [[u8]], line: [u8]) -> Int { lines.count(each => each == line) }

// Returns the lines of `other` that `own` lacks, in their order. Of a line that's repeated, those
// are the last ones.
fn lacking(own: [[u8]], other: [[u8]]) -> List<[u8]> {
  // No order is lost, and none is doubled.
  claim every line: [u8] {
    times_in(own, line) + times_in(result, line) == max(times_in(own, line), times_in(other, line))
  }

  var unmatched = Map<List<u8>, Int>(), gained = List<[u8]>()
  for at, line in own {
    invariant every each: [u8] { (unmatched.get(each) else 0) == times_in(own[..at], each) }

    unmatched.increment(line)
  }

  for at, line in other {
    invariant every each: [u8] {
      surplus = times_in(own, each) - times_in(other[..at], each)
      (unmatched.get(each) else 0) == max(surplus, 0) and times_in(gained, each) == max(-surplus, 0)
    }

    if (unmatched.get(line) else 0) > 0 {
      unmatched.get_or_insert(line, 0) -= 1
    } else {
      gained.push(line)
    }
  }

  gained
}

// Returns `own` with the lines of `other` that it lacks after it, or none if it lacks none.
pub fn merge(own: [u8], other: [u8]) -> List<u8>? {
  claim if result is some(merged) { merged.starts_with(own) }

  gained = lacking(lines_of(own), lines_of(other))
  if gained.is_empty() { return none }

  var merged = copy own
  if own.last() is some(last) and last != '\n' { merged.push('\n') }
  for line in gained {
    merged.extend(line)
    merged.push('\n')
  }

  merged
}

// What's been done with a book during this attempt.
pub data Book {
  copied: Fingerprint?,              // what the journal has as last copied whole
  last_sent: Fingerprint? = none,    // a whole copy that the journal may not have heard of
  merged_across: Set<Text> = Set(),  // the digests of the old host's books that were merged
  brought_back: Set<Text> = Set(),   // and of the new host's
}

// Returns what was last copied whole, if the new host's book still begins with it. That book shows
// whether the last one to be sent arrived. One that wasn't there to copy starts empty.
fn Book.start_of(self, at_new: [u8]) -> Fingerprint? {
  var candidates: List<Fingerprint> = [@copied else Fingerprint.of([])]
  if @last_sent is some(sent) { candidates.push(sent) }
  candidates.filter(each => each.begins(at_new)).max_by(each => each.size else at_new.size)
}

pub fn Book.has_only_grown(self, at_old: [u8], at_new: [u8]) -> Bool {
  @start_of(at_new) is some(start) and start.begins(at_old)
}

// Whether the new host's book is just as it was copied, or has been brought back already. If it has
// grown since this attempt's copy, it only matches an earlier version by chance.
pub fn Book.has_nothing_new(self, at_new: [u8], is_earlier_version: Bool) -> Bool {
  digest = digest_of(at_new)
  if @brought_back.has(digest) { return true }
  if @copied is not none and @start_of(at_new) is some(start) { return start.digest == digest }
  is_earlier_version
}

// What the end of a move does with the old host's book.
pub type Across =
  | unchanged  // It's as it was copied or merged.
  | already_copied
  | copy_whole  // The new host's has no orders of its own.
  | already_merged
  | merge(List<u8>)
  | clash

pub fn Book.across(self, at_old: [u8], at_new: [u8]?) -> Across {
  // The new host's book is only replaced if it's empty, or just as it was sent.
  claim if result is :copy_whole and at_new is some(own) {
    digest_of(own) == digest_of([])
      or digest_of(own) == @copied?.digest
      or digest_of(own) == @last_sent?.digest
  }

  claim if result is :merge(merged) { at_new is some(own) and merged.starts_with(own) }
  claim if result is :already_copied | :already_merged {
    at_new is some(own) and (own == at_old or merge(own, at_old) is none)
  }

  digest = digest_of(at_old)
  if @copied?.digest == digest or @merged_across.has(digest) { return :unchanged }

  own = at_new else return :copy_whole
  if own == at_old { return :already_copied }

  start = @start_of(own) else return :clash
  if start.digest == digest_of(own) { return :copy_whole }
  if not start.begins(at_old) { return :clash }
  if merge(own, at_old) is some(merged) { return :merge(merged) }
  if start.digest == digest { :already_copied } else { :already_merged }
}

// This lists what's been done with each book since its copy. The journal only hears of a job that
// gets to its end, and a merge mustn't be made again once the owner has removed its lines.
const file: Path = "progress/books.jsonl"

pub type Event =
  | sent_whole     // This is noted first, as it may arrive even if the run gets no further.
  | merged_across  // The new host was seen to have every line of the old host's book.
  | brought_back   // The old host was seen to have every line of the new host's.

// An attempt is known by when it began.
data Entry { attempt: Moment, name: Text, event: Event, contents: Fingerprint }
Entry is Json { is_saved = true }

pub fn note(attempt: Moment, name: Str, event: Event, contents: Fingerprint) {
  json_lines.append(file, [Entry { attempt, name, event, contents }])
}

pub fn load(attempt: Moment, name: Str, take copied: Fingerprint?) -> Book {
  var book = Book { copied }
  json_lines.read_each<Entry>(file, (take entry) => {
    if entry.attempt != attempt or entry.name != name { return }

    match entry.event {
      :sent_whole => book.last_sent = entry.contents
      :merged_across => book.merged_across.add(entry.contents.digest)
      :brought_back => book.brought_back.add(entry.contents.digest)
    }
  })

  book
}
