// Reads and appends to the .jsonl files in progress/, which have one value on each line.
import io
import json { Json }

// A missing file has no lines. A line that doesn't read was cut short by a crash, and counts as
// never written.
pub fn read_each<T: Json + Owned>(path: Path, handle: fn(take T)) {
  lines = io.read(path) catch io.Error { reason: :missing, .. } { return }
  for line in lines.split('\n') {
    value = json.decode_saved<T>(line) catch _ { continue }
    handle(value)
  }
}

pub fn append<T: Json>(path: Path, values: [T]) {
  if values.is_empty() { return }
  io.append_lines(path, values.map(value => "{json.encode(value)}\n").join(""))
}
