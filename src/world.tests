// Fakes of everything outside the program.
import codec
import json { Json }
import sha256
import server/scenarios { FakeResponse, PeerRequest, Peers }
import ./internet { Internet, Past, negative_ttl }
import ./plans { TestPlan }
import ./samples
import ./zone { Record }

// What happens around the next few times that the program stores a page.
pub data Race {
  page: Text,
  times: Int = 1,
  order_before: Text = "",
  order_after: Text = "",
  reply: FakeResponse? = none,  // sent in place of the true one
}

pub data Host {
  pages: Map<Text, Text> = Map(),
  garbles: Bool = false,           // It serves each page with something missing.
  stale_list: List<Text>? = none,  // It lists these, in place of the pages that it has.

  // The name and contents of each page that the program has ever put here.
  stored: Set<(Text, Text)> = Set(),
  race: Race? = none,
  delay_ms: Int = 0,  // before it serves a page
}

pub fn Host.take_order(edit self, page: Str, order: Str) {
  if not order.is_empty() { @pages.get_or_insert(page, "").add(order) }
}

// Returns the orders in the book orders.csv, or in the folder orders/.
pub fn Host.orders_in(self, entry: Str) -> List<Text> {
  if entry == "orders.csv" { return lines_of(@pages.get(entry) else "") }
  @pages.filter_map((name, page) => if name.starts_with(entry) { copy page } else { none })
}

// The shop gives a page the lowest number that's free, so the hosts' numbers clash.
pub fn Host.add_order(edit self, entry: Str, order: Str) {
  if entry == "orders.csv" { return @take_order(entry, "{order}\n") }

  var number = 1
  while @pages.has("{entry}{number}") { number += 1 }
  @pages["{entry}{number}"] = order
}

pub fn Host.remove_order(edit self, order: Str) {
  @pages.retain((_, page) => page != order)
  if edit @pages.get("orders.csv") is some(book) {
    book = lines_of(book).filter(line => line != order).map(line => "{line}\n").join("")
  }
}

fn Host.respond(edit self, request: PeerRequest) -> FakeResponse {
  if request.route == ["GET", "pages"] {
    return FakeResponse { body: json.encode(@stale_list else @pages.keys()) }
  }

  name = request.route[2..].join("/")
  if request.route[0] == "GET" {
    page = @pages.get(name) else return FakeResponse { status: 404, delay_ms: @delay_ms }
    return FakeResponse { body: if @garbles { page[1..] } else { page }, delay_ms: @delay_ms }
  }

  race = copy @race else return @store(name, request)
  if race.page != name { return @store(name, request) }

  @race = if race.times > 1 { Race { ..race, times: race.times - 1 } } else { none }
  @take_order(name, race.order_before)
  reply = @store(name, request)
  @take_order(name, race.order_after)
  race.reply else reply
}

fn Host.store(edit self, name: Str, request: PeerRequest) -> FakeResponse {
  is_expected = if @pages.get(name) is some(page) {
    request.header("if-match") == "\"{codec.hex(sha256.sha256(page))}\""
  } else {
    request.header("if-none-match") == "*"
  }

  if not is_expected { return FakeResponse { status: 412 } }

  @pages[name] = request.body
  @stored.add((name, request.body))
  FakeResponse { status: 204 }
}

pub fn site() -> Map<Text, Text> {
  Map.of_pairs([("index.html", "Welcome"), ("jam/café 50%.html", "Quince")])
}

pub fn lines_of(book: Str) -> List<Text> {
  if book.is_empty() { return [] }
  (book.strip_suffix("\n") else book).split('\n').map(line => Text(line))
}

pub fn has_every_line(book: Str, other: Str) -> Bool {
  (lines, wanted) = (lines_of(book), lines_of(other))
  wanted.all(line => lines.count(each => each == line) >= wanted.count(each => each == line))
}

// An edit that the owner makes while one of the program's requests is being answered.
pub data LateEdit {
  records: List<Record>,  // Each replaces any that has its name and type.
  request: Text = "",     // how that request begins, as in "old GET pages"
  skipped: Int = 0,       // how many such requests come first
}

pub shared type World {
  pub records: List<Record> = [],
  pub version: Int = 1,
  pub old_host: Host = Host { pages: site() },
  pub new_host: Host = Host {},
  pub outside: List<Record> = [],    // other people's records
  pub plan: TestPlan = TestPlan {},  // what the owner has asked for, which the checks go by

  // If this is set, the far lookup service keeps each record for its whole time, and this much
  // more. Otherwise both are always up to date, and only the clock can make the program wait.
  pub far_lag: Duration? = none,
  pub far_least_ttl: Int = 0,  // It never shows less time left than this.

  // At this version, one question about an address reaches a server that still has an old answer.
  pub version_to_lag_once: Int? = none,
  pub shown: Set<Record> = Set(),  // each record that a lookup has ended at
  pub tokens_seen: Set<(Text, Text?)> = Set(),
  pub was_switched: Bool = false,
  pub past: List<Past> = [],

  // The first change to this version gets an error, and is held until it's released.
  pub version_to_hold: Int? = none,
  pub held_change: PeerRequest? = none,
  pub releases_on_read: Bool = false,

  // The change to this version is made, but gets this status. With 0, it gets no reply.
  pub lost_reply: (Int, Int)? = none,
  pub late_edit: LateEdit? = none,
}

// The world's time can't jump, whatever happens to the program's clock.
pub fn now() -> Moment {
  Moment.from_seconds(1_800_000_000) + 1us * Clock.monotonic_micros()
}

pub fn World.start_with(edit self, lines: [Text]) {
  @records = lines.map(line => samples.record_of(line))
}

pub fn World.publish(edit self, take records: List<Record>) {
  @past.push(Past { records: replace(edit @records, records), replaced_at: now() })
  @version += 1
}

fn World.internet(self) -> Internet {
  Internet { records: @records, past: @past, outside: @outside, now: now() }
}

pub fn World.remembers_the_past(self) -> Bool { @internet().remembers_the_past() }

// Returns the old host's pages, but for those that are left behind.
pub fn World.pages_to_move(self) -> Map<Text, Text> {
  var pages = copy @old_host.pages
  pages.retain((name, _) => not @plan.leaves_behind(name))
  pages
}

// Returns the pages that only the program's own work keeps in front of visitors, in order of name.
pub fn World.revived_pages(self) -> List<Text> {
  @new_host.pages.keys().sorted().filter(name => {
    not @old_host.pages.has(name) and @new_host.stored.has((name, @new_host.pages[name]))
  })
}

data LookupReply is Json { values: List<Text> = [], via: List<Text> = [], ttl: Int }

// Returns none if this question gets the latest answer.
fn World.lag_of(edit self, request: PeerRequest) -> Duration? {
  if request.peer != "far" { return none }
  if @version_to_lag_once != @version or request.query["type"] != "A" { return @far_lag }

  @version_to_lag_once = none
  0s
}

fn World.look_up(edit self, request: PeerRequest) -> FakeResponse {
  (kind, lag) = (request.query["type"], @lag_of(request))
  var name = request.query["name"], via = List<Text>()
  loop {
    record = if lag is some(more) {
      @internet().oldest(name, kind, more)
    } else {
      @internet().remembered(name, kind).last() else panic("the last is the one that's published")
    }

    if record.kind != "CNAME" {
      @shown.add(record)
      ttl = max(record.ttl, if request.peer == "far" { @far_least_ttl } else { 0 })
      return FakeResponse { body: json.encode(LookupReply { values: record.values, via, ttl }) }
    }

    name = record.values[0].trim_suffix(".")
    via.push(name)
  }
}

data ZoneReply is Json { version: Int, time: Moment, negative_ttl: Int, records: List<Record> }
data ZoneChange is Json { version: Int, records: List<Record> }

fn World.zone_reply(self) -> FakeResponse {
  reply = ZoneReply { version: @version, time: now(), negative_ttl, records: @records }
  FakeResponse { body: json.encode(reply) }
}

pub fn World.is_switched(self) -> Bool {
  @records.any(record => record.values.has(samples.new_address))
}

// The rules are checked here, at every change that the program makes.
fn World.change_zone(edit self, request: PeerRequest) -> FakeResponse {
  change = json.try_decode<ZoneChange>(request.body) else return FakeResponse { status: 400 }
  if change.version != @version { return FakeResponse { status: 409 } }
  if @version_to_hold == @version {
    @version_to_hold = none
    @held_change = request
    return FakeResponse { status: 500 }
  }

  (before, was_at_new_host) = (@internet(), @is_switched())
  @publish(change.records)
  after = @internet()
  for name in before.mail_names() + (@plan.also_gets_mail else []) {
    expect after.routes(name) == before.routes(name)
  }

  if @is_switched() and not was_at_new_host {
    expect @pages_to_move().all((name, page) => {
      served = @new_host.pages.get(name) else return false
      served == page or (@was_switched and @plan.is_book(name) and served.starts_with(page))
    })

    @was_switched = true
  }

  if @lost_reply is some((version, status)) and version == change.version {
    return FakeResponse { status }
  }

  @zone_reply()
}

pub fn World.release_change(edit self) {
  if @held_change.take() is some(request) { _ = @change_zone(request) }
}

fn World.read_zone(edit self) -> FakeResponse {
  reply = @zone_reply()
  if @releases_on_read { @release_change() }
  reply
}

pub fn World.leads_to_new_host(self) -> Bool { @leads_to(samples.new_address) }

// Whether some computer could still send a visitor to this address.
pub fn World.leads_to(self, address: Str) -> Bool {
  [samples.domain, "www.{samples.domain}"].any(name => {
    @internet().remembered(name, "A").any(record => record.values.has(address))
  })
}

// The old host only ever gains orders, and only once nobody can be sent to the new one.
fn World.store_at_old_host(edit self, request: PeerRequest) -> FakeResponse {
  name = request.route[2..].join("/")
  before = copy @old_host.pages.get(name)
  response = @old_host.respond(request)
  if @old_host.pages.get(name) != before {
    expect not @leads_to_new_host()
    if @plan.is_book(name) {
      expect @old_host.pages[name].starts_with(before else "")
    } else {
      expect name.starts_with("orders/") and before is none
    }
  }

  response
}

fn World.make_late_edit(edit self, request: PeerRequest) {
  late = copy @late_edit else return
  if not "{request.peer} {request.route.join(" ")}".starts_with(late.request) { return }

  @late_edit = if late.skipped > 0 { LateEdit { ..late, skipped: late.skipped - 1 } } else { none }
  if late.skipped == 0 {
    kept = @records.filter(record => not late.records.any(each => each.key() == record.key()))
    @publish(kept + late.records)
  }
}

pub World is Peers {
  fn respond(edit self, request: PeerRequest) -> FakeResponse {
    @tokens_seen.add((request.peer, request.header("authorization")))
    @make_late_edit(request)
    match (request.peer[..], request.route) {
      ("names", ["GET", "zones", "shop.example"]) => @read_zone()
      ("names", ["PUT", "zones", "shop.example"]) => @change_zone(request)
      ("old", ["GET", "pages", ..]) => @old_host.respond(request)
      ("old", ["PUT", "pages", ..]) => @store_at_old_host(request)
      ("new", ["GET", "addresses"]) => FakeResponse { body: "[\"{samples.new_address}\"]" }
      ("new", [_, "pages", ..]) => @new_host.respond(request)
      ("near" | "far", ["GET", "lookup"]) => @look_up(request)
      else => FakeResponse { status: 404 }
    }
  }
}
