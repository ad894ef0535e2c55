// Fakes of everything outside the program.
import json { Json }
import server/scenarios { FakeResponse, PeerRequest, Peers, peer_address }
import ./samples
import ./zone { Record }

pub shared type World { pub records: List<Record> = [], pub version: Int = 1 }

const negative_ttl = 600

// The world's time can't jump, whatever happens to the program's clock.
pub fn now() -> Moment {
  Moment.from_seconds(1_800_000_000) + 1us * Clock.monotonic_micros()
}

pub fn World.start_with(edit self, lines: [Text]) {
  @records = lines.map(line => samples.record_of(line))
}

data ZoneReply is Json { version: Int, time: Moment, negative_ttl: Int, records: List<Record> }

fn World.zone_reply(self) -> FakeResponse {
  reply = ZoneReply { version: @version, time: now(), negative_ttl, records: @records }
  FakeResponse { body: json.encode(reply) }
}

pub World is Peers {
  fn respond(edit self, request: PeerRequest) -> FakeResponse {
    match (request.peer[..], request.route) {
      ("names", ["GET", "zones", "shop.example"]) => @zone_reply()
      else => FakeResponse { status: 404 }
    }
  }
}

// `more` is any other fields, each with a comma after it.
pub fn plan_text(more: Str = "") -> Text {
  """
    \{
      {more}
      "zone": "shop.example",
      "names": ["shop.example", "WWW.shop.example."],
      "name_service": "{peer_address("names")}",
      "old_host": \{"url": "{peer_address("old")}", "addresses": ["192.0.2.1", "2001:db8::1"]},
      "new_host": \{"url": "{peer_address("new")}", "addresses": ["198.51.100.7"]},
      "lookups": ["{peer_address("near")}", "{peer_address("far")}"]
    }
    """
}
