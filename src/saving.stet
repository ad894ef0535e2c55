// Keeps the journal in progress/.
import error
import io
import json
import ./journal { Journal }

// Only one run may change anything. The lock lasts until it's dropped.
pub fn lock() -> io.Lock {
  io.make_folders("progress")
  io.lock("progress/", 0s)
}

// Returns none if no move has begun.
pub fn load() -> Journal? {
  text = io.read("progress/journal.json") catch io.Error { reason: :missing, .. } { return none }
  json.decode_saved<Journal>(text) catch e {
    fail error.other("progress/journal.json is damaged: {e}")
  }
}

pub fn save(state: Journal) { io.save("progress/journal.json", json.encode(state)) }
