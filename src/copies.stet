// Keeps progress/copies.jsonl, which lists every version of a page that was copied or brought
// across, and every order that a revert brought back, in any run or attempt. The journal can't,
// since it only hears of a copy that gets to its end, and only keeps the latest.
import json { Json }
import ./json_lines

const file: Path = "progress/copies.jsonl"

pub data Version { name: Text, digest: Text }
pub Version is Json { is_saved = true }

pub fn load() -> Set<Version> {
  var known = Set<Version>()
  json_lines.read_each<Version>(file, (take version) => { known.add(version) })
  known
}

// A page is noted before it's sent to the new host, as it may arrive even if the run gets no
// further.
pub fn note(name: Str, digest: Str) { json_lines.append(file, [Version { name, digest }]) }

// Adds the journal's pages, and returns the whole list. The journal may have some that the new host
// didn't need to be sent, or that were copied before this list was kept. So this has to be called
// before the journal forgets a page, and before the list is relied on.
pub fn complete_from_journal(digests: Map<Text, Text>) -> Set<Version> {
  var known = load()
  unknown =
    digests.map((name, digest) => Version { name, digest }).filter(each => not known.has(each))
  json_lines.append(file, unknown)
  for version in take unknown { known.add(version) }
  known
}
