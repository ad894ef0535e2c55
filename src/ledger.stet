// Lists what's been done with each book since its copy. The journal only hears of a job that gets
// to its end, and a merge mustn't be made again once the owner has removed its lines.
import io
import json { Json }
import ./books { Book, Fingerprint }

pub type Event =
  | sent_whole     // This is noted first, as it may arrive even if the run gets no further.
  | merged_across  // The new host was seen to have every line of the old host's book.
  | brought_back   // The old host was seen to have every line of the new host's.

// An attempt is known by when it began.
data Entry { attempt: Moment, name: Text, event: Event, contents: Fingerprint }
Entry is Json { is_saved = true }

pub fn note(attempt: Moment, name: Str, event: Event, contents: Fingerprint) {
  entry = Entry { attempt, name, event, contents }
  io.append_lines("progress/books.jsonl", "{json.encode(entry)}\n")
}

// A line that doesn't read was cut short by a crash, and counts as never written.
pub fn load(attempt: Moment, name: Str, take copied: Fingerprint?) -> Book {
  var book = Book { copied }
  lines = io.read("progress/books.jsonl") catch io.Error { reason: :missing, .. } { return book }
  for line in lines.split('\n') {
    entry = json.decode_saved<Entry>(line) catch _ { continue }
    if entry.attempt != attempt or entry.name != name { continue }

    match entry.event {
      :sent_whole => book.last_sent = entry.contents
      :merged_across => book.merged_across.add(entry.contents.digest)
      :brought_back => book.brought_back.add(entry.contents.digest)
    }
  }

  book
}
