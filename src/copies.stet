// Lists every version of a page that was copied or brought across, in any run or attempt. The
// journal can't, since it only hears of a copy that gets to its end, and only keeps the latest.
import io
import json { Json }

pub data Version { name: Text, digest: Text }
pub Version is Json { is_saved = true }

// A line that doesn't read was cut short by a crash, so its page was never sent.
pub fn load() -> Set<Version> {
  lines = io.read("progress/copies.jsonl") catch io.Error { reason: :missing, .. } { return Set() }
  Set.of(lines.split('\n').filter_map(line => {
    json.decode_saved<Version>(line) catch _ { return none }
  }))
}

fn append(versions: [Version]) {
  io.append_lines("progress/copies.jsonl", versions.map(each => "{json.encode(each)}\n").join(""))
}

// This comes before a page is sent, as it may arrive even if the run gets no further.
pub fn note(name: Str, digest: Str) { append([Version { name, digest }]) }

// Adds the journal's pages. It may have some that the new host didn't need to be sent, or that were
// copied before this list was kept.
pub fn note_all(copied: Map<Text, Text>) {
  known = load()
  unknown =
    copied.map((name, digest) => Version { name, digest }).filter(each => not known.has(each))
  if not unknown.is_empty() { append(unknown) }
}
