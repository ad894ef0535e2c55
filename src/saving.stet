// Keeps the journal in saved/.
import error
import io
import json
import ./journal { Journal }

// Only one run may change anything. The lock lasts until it's dropped.
pub fn lock() -> io.Lock {
  io.make_folders("saved")
  io.lock("saved/", 0s)
}

// Returns none if no move has begun.
pub fn load() -> Journal? {
  text = io.read("saved/journal.json") catch io.Error { reason: :missing, .. } { return none }
  json.decode_saved<Journal>(text) catch e {
    fail error.other("saved/journal.json is damaged: {e}")
  }
}

pub fn save(state: Journal) { io.save("saved/journal.json", json.encode(state)) }
