// Fakes of everything outside the program.
import codec
import json { Json }
import sha256
import server/scenarios { FakeResponse, PeerRequest, Peers, peer_address }
import ./samples
import ./zone { Record }

pub data Host {
  pages: Map<Text, Text> = Map(),
  garbles: Bool = false,  // It serves each page with something missing.
}

fn Host.respond(edit self, request: PeerRequest) -> FakeResponse {
  if request.route == ["GET", "pages"] { return FakeResponse { body: json.encode(@pages.keys()) } }

  name = request.route[2..].join("/")
  if request.route[0] == "GET" {
    page = @pages.get(name) else return FakeResponse { status: 404 }
    return FakeResponse { body: if @garbles { page[1..] } else { page } }
  }

  is_expected = if @pages.get(name) is some(page) {
    request.header("if-match") == "\"{codec.hex(sha256.sha256(page))}\""
  } else {
    request.header("if-none-match") == "*"
  }

  if not is_expected { return FakeResponse { status: 412 } }

  @pages[name] = request.body
  FakeResponse { status: 204 }
}

pub fn site() -> Map<Text, Text> {
  Map.of_pairs([("index.html", "Welcome"), ("jam/café 50%.html", "Quince")])
}

pub shared type World {
  pub records: List<Record> = [],
  pub version: Int = 1,
  pub old_host: Host = Host { pages: site() },
  pub new_host: Host = Host {},
}

const negative_ttl = 600

// The world's time can't jump, whatever happens to the program's clock.
pub fn now() -> Moment {
  Moment.from_seconds(1_800_000_000) + 1us * Clock.monotonic_micros()
}

pub fn World.start_with(edit self, lines: [Text]) {
  @records = lines.map(line => samples.record_of(line))
}

data ZoneReply is Json { version: Int, time: Moment, negative_ttl: Int, records: List<Record> }

fn World.zone_reply(self) -> FakeResponse {
  reply = ZoneReply { version: @version, time: now(), negative_ttl, records: @records }
  FakeResponse { body: json.encode(reply) }
}

pub World is Peers {
  fn respond(edit self, request: PeerRequest) -> FakeResponse {
    match (request.peer[..], request.route) {
      ("names", ["GET", "zones", "shop.example"]) => @zone_reply()
      ("old", ["GET", "pages", ..]) => @old_host.respond(request)
      ("new", [_, "pages", ..]) => @new_host.respond(request)
      else => FakeResponse { status: 404 }
    }
  }
}

// `more` is any other fields, each with a comma after it.
pub fn plan_text(more: Str = "") -> Text {
  """
    \{
      {more}
      "zone": "shop.example",
      "names": ["shop.example", "WWW.shop.example."],
      "name_service": "{peer_address("names")}",
      "old_host": \{"url": "{peer_address("old")}", "addresses": ["192.0.2.1", "2001:db8::1"]},
      "new_host": \{"url": "{peer_address("new")}", "addresses": ["198.51.100.7"]},
      "lookups": ["{peer_address("near")}", "{peer_address("far")}"]
    }
    """
}
