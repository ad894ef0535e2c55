// Lists what's been done with each book since its copy. The journal only hears of a job that gets
// to its end, and a merge mustn't be made again once the owner has removed its lines.
import json { Json }
import ./books { Book, Fingerprint }
import ./json_lines

const file: Path = "progress/books.jsonl"

pub type Event =
  | sent_whole     // This is noted first, as it may arrive even if the run gets no further.
  | merged_across  // The new host was seen to have every line of the old host's book.
  | brought_back   // The old host was seen to have every line of the new host's.

// An attempt is known by when it began.
data Entry { attempt: Moment, name: Text, event: Event, contents: Fingerprint }
Entry is Json { is_saved = true }

pub fn note(attempt: Moment, name: Str, event: Event, contents: Fingerprint) {
  json_lines.append(file, [Entry { attempt, name, event, contents }])
}

pub fn load(attempt: Moment, name: Str, take copied: Fingerprint?) -> Book {
  var book = Book { copied }
  json_lines.read_each<Entry>(file, (take entry) => {
    if entry.attempt != attempt or entry.name != name { return }

    match entry.event {
      :sent_whole => book.last_sent = entry.contents
      :merged_across => book.merged_across.add(entry.contents.digest)
      :brought_back => book.brought_back.add(entry.contents.digest)
    }
  })

  book
}
