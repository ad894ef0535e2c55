// Copies the site's pages from one host to the other, merges its books, and checks them.
import addr { Addr }
import error
import io
import system
import tasks
import web
import ./books { Fingerprint, digest_of }
import ./copies { Version }
import ./orders { Finding }
import ./page_lists { PageLists, Tally }

// Each page as it was last copied whole, by its name.
pub type Copied = Map<Text, Fingerprint>

pub type Trouble = old_host(Text) | new_host(Text)

pub fn Trouble.reason(self) -> Text {
  match self {
    :old_host(reason) => "at the old host, {reason}"
    :new_host(reason) => "at the new host, {reason}"
  }
}

pub const pages_at_once = 8

// A book that changes under every merge mustn't keep a run going for ever.
pub const merges_in_a_row = 100

// A page is given up on if it travels slower than this, in either direction.
const slowest_bytes_per_second = 10_000

fn time_allowed(size: Size) -> Duration {
  web.default_timeout + 1s * (size / slowest_bytes_per_second)
}

fn path_of(name: Str) -> Url {
  web.object_path("/pages/", name) else fail error.other("that isn't a usable name for a page")
}

fn names_at(host: web.Client) -> Set<Text> { Set.of(host.get_json<List<Text>>("/pages")) }

pub fn list(host: web.Client) -> List<Text> {
  names = names_at(host)
  if names.is_empty() { fail error.other("it lists no pages") }
  names.keys()
}

fn download(host: web.Client, name: Str) -> List<u8> {
  var call = host.open(path_of(name), web.Request { max_body: system.no_limit })
  started = Clock.monotonic()
  var contents = List<u8>(), piece = List<u8>()
  while call.next(edit piece) {
    contents.extend(piece)
    if Clock.monotonic() - started > time_allowed(contents.size) {
      fail error.other("it's arriving too slowly")
    }
  }

  contents
}

pub fn fetch(host: web.Client, name: Str) -> List<u8>? {
  download(host, name) catch web.SendResult(result) {
    if result is :response(web.Response { status: 404, .. }) { return none }
    fail error.other("{system.unquoted_line(result.describe())}")
  }
}

pub fn fetch_listed(host: web.Client, name: Str) -> List<u8> {
  fetch(host, name) else fail error.other("it's missing")
}

// The host refuses this if the page is no longer `replacing`, so a new order can't be overwritten.
fn store(host: web.Client, name: Str, contents: [u8], replacing: Text?) {
  condition: (Str, Text) = if replacing is some(digest) {
    ("if-match", "\"{digest}\"")
  } else {
    ("if-none-match", "*")
  }

  _ = host.request(path_of(name), web.Request {
    method: "PUT",
    headers: [(condition.0, condition.1)],
    body: :bytes("application/octet-stream", contents),
    timeout: time_allowed(contents.size),
  })
}

fn check_page(host: web.Client, name: Str, digest: Str) {
  claim if succeeds {
    any fetch_listed(_, asked) returned served { asked == name and digest_of(served) == digest }
  }

  contents = fetch_listed(host, name)
  if digest_of(contents) != digest { fail error.other("it isn't the page that was copied") }
}

fn check_book(host: web.Client, name: Str, copied: Fingerprint) {
  claim if succeeds {
    any fetch_listed(_, asked) returned served { asked == name and copied.begins(served) }
  }

  if not copied.begins(fetch_listed(host, name)) {
    fail error.other("it isn't the page that was copied")
  }
}

// Stores a page in place of `had`, and reads it back. A book may have grown again by then. Returns
// false if the page changed first, so that what to store has to be worked out again.
fn deliver(host: web.Client, name: Str, had: [u8]?, contents: [u8], is_book: Bool) -> Bool {
  claim before store(to, stored, sent, replacing) {
    identical(to, host)
      and stored == name
      and sent == contents
      and replacing == had.map(page => digest_of(page))
  }

  claim if succeeds and result {
    last fetch(from, asked) returned served
      and identical(from, host)
      and asked == name
      and served is some(page)
      and page.starts_with(contents)
  }

  var failure: error.Error? = none
  store(host, name, contents, had.map(page => digest_of(page))) catch e { failure = e }

  // Whatever the reply said, only the page shows what happened.
  served = fetch(host, name)
  if served is some(page) and (page == contents or (is_book and page.starts_with(contents))) {
    return true
  }

  refusal = failure else fail error.other("it isn't the page that was stored")
  if served == had { fail refusal }
  false
}

// Delivers a page that only adds to what the host had.
pub fn add_orders(host: web.Client, name: Str, had: [u8]?, contents: [u8], is_book: Bool) -> Bool {
  proved require contents.starts_with(had else [])
  claim before deliver(to, stored, replaced, sent, _) {
    identical(to, host) and stored == name and replaced == had and sent == contents
  }

  claim if succeeds and result { deliver returned true }

  deliver(host, name, had, contents, is_book)
}

pub fn at_old_host<T>(subject: Str, work: fn() -> T fails error.Error) -> T {
  work() catch e { fail Trouble.old_host("{subject}: {e.operator_message()}") }
}

pub fn at_new_host<T>(subject: Str, work: fn() -> T fails error.Error) -> T {
  work() catch e { fail Trouble.new_host("{subject}: {e.operator_message()}") }
}

// Returns all of the old host's pages. If each is left behind, that's like listing none.
fn list_old_host(old_host: web.Client, lists: PageLists) -> List<Text> {
  claim if succeeds {
    any name in result { not lists.leaves_behind(name) }
  }

  at_old_host("the list of pages", () => {
    names = list(old_host)
    if names.all(name => lists.leaves_behind(name)) {
      fail error.other("it lists no pages but those that are left behind")
    }

    names
  })
}

// Whether both hosts list a page of the same name that isn't left behind.
pub fn have_any_in_common(old_host: web.Client, new_host: web.Client, lists: PageLists) -> Bool {
  at_new = at_new_host("the list of pages", () => names_at(new_host))
  if at_new.is_empty() { return false }

  lists.to_move(list_old_host(old_host, lists)).any(name => at_new.has(name))
}

// What's overwritten may be an order that the new host took during a move that was reverted.
fn keep_replaced(name: Str, contents: [u8]) {
  io.make_folders("progress/replaced")
  file = "{digest_of(contents).first_bytes(16)}-{name.replace("/", "-").last_bytes(100)}"
  io.save("progress/replaced/{file}", contents)
}

pub fn has_replaced_any() -> Bool { io.stat("progress/replaced") is not none }

spec fn is_noted(name: Str, contents: [u8]) -> Bool {
  any copies.note(noted, digest) returned _ { noted == name and digest == digest_of(contents) }
}

// If the page `is_spared`, and the new host's has changed since the `earlier` copy, that one stays.
fn copy_page(
  old_host: web.Client,
  new_host: web.Client,
  name: Str,
  earlier: Fingerprint?,
  is_spared: Bool,
) -> Fingerprint? {
  claim before store(host, stored, sent, _) { identical(host, new_host) and is_noted(stored, sent) }

  // A page is only overwritten once it's been saved, and what's stored is always read back.
  claim before store(_, _, _, replacing) {
    if replacing is some(expected) {
      (not is_spared or expected == earlier?.digest)
        and any keep_replaced(_, kept) returned _ { digest_of(kept) == expected }
    }
  }

  claim if succeeds {
    store never called or any check_page(_, checked, expected) returned _ {
      checked == name and expected == result?.digest
    }
  }

  contents = at_old_host(name, () => fetch_listed(old_host, name))
  existing = at_new_host(name, () => fetch(new_host, name))
  page = Fingerprint.of(contents)
  if existing == contents { return page }
  if is_spared and existing is some(own) and digest_of(own) != earlier?.digest { return earlier }

  if existing is some(replaced) { keep_replaced(name, replaced) }
  copies.note(name, page.digest)
  at_new_host(name, () => {
    store(new_host, name, contents, existing.map(replaced => digest_of(replaced)))
    check_page(new_host, name, page.digest)
  })

  page
}

// Succeeds only once the new host has served every page back, byte for byte. But if this
// `spares_orders`, that host keeps its own version of one, and the `earlier` copy still counts.
// A page that's left behind isn't read, and keeps its `earlier` copy in case it's wanted again.
pub fn copy_all(
  old_host: web.Client,
  new_host: web.Client,
  earlier: Copied,
  lists: PageLists,
  spares_orders: Bool,
) -> Copied {
  claim before download(_, name) { not lists.leaves_behind(name) }
  claim before store(_, name, _, _) { not lists.leaves_behind(name) }

  // No other page is passed over.
  claim if succeeds {
    last list_old_host returned listed and every page in listed {
      lists.leaves_behind(page) or any copy_page(_, _, name, _, _) returned _ { name == page }
    }
  }

  names = list_old_host(old_host, lists)
  results = tasks.map(names, max_tasks: pages_at_once, name => {
    if lists.leaves_behind(name) { return copy earlier.get(name) }
    is_spared = spares_orders and lists.orders.covers(name)
    copy_page(old_host, new_host, name, earlier.get(name), is_spared)
  })

  var copied = Map<Text, Fingerprint>()
  for at, name in names {
    if results[at] is some(page) { copied[name] = page }
  }

  copied
}

pub fn addresses_of(new_host: web.Client) -> List<Text> {
  served = at_new_host("its addresses", () => new_host.get_json<List<Addr>>("/addresses"))
  served.map(address => "{address}")
}

// Pages are checked at the host's url, but visitors are sent to its addresses. So a mistyped
// address would pass every other check.
pub fn check_addresses(new_host: web.Client, planned: [Text]) {
  served = addresses_of(new_host)
  for address in planned {
    if not served.has(address) {
      fail Trouble.new_host("{address} is in the plan, but isn't one of its addresses")
    }
  }
}

// Fails unless the new host still serves every page that was copied, and isn't left behind. A book
// may have grown.
pub fn check_all(new_host: web.Client, copied: Copied, lists: PageLists) {
  claim before download(_, name) { not lists.leaves_behind(name) }

  // No other page is passed over.
  claim if succeeds {
    every page in copied.entry_list() {
      lists.leaves_behind(page.key)
        or (any check_page(_, name, _) returned _ { name == page.key })
        or any check_book(_, name, _) returned _ { name == page.key }
    }
  }

  _ = tasks.map(copied.entry_list(), max_tasks: pages_at_once, page => {
    if lists.leaves_behind(page.key) { return }

    at_new_host(page.key, () => {
      if lists.orders.is_book(page.key) {
        check_book(new_host, page.key, page.value)
      } else {
        check_page(new_host, page.key, page.value.digest)
      }
    })
  })
}

// What the old host gained while some visitors were still reaching it, such as late orders.
pub data Sweep {
  carried: Copied = Map(),
  clashes: List<Text> = [],     // The new host has its own version of these, which is left alone.
  missing: List<Text> = [],     // These were copied, but the new host no longer has them.
  taken_down: List<Text> = [],  // These were copied, and now only the new host has them.
  orders: List<Finding> = [],
  left_behind: List<Tally> = [],
}

type Swept = unchanged | carried(Fingerprint) | clash | missing

fn sweep_page(old_host: web.Client, new_host: web.Client, name: Str, copied: Copied) -> Swept {
  claim before store(host, stored, sent, _) { identical(host, new_host) and is_noted(stored, sent) }

  // The only page that's ever overwritten is the one that was copied, so no new order is lost.
  claim before store(_, stored, _, replacing) {
    stored == name and (replacing is none or replacing == copied.get(name)?.digest)
  }

  // The old host's page is only let go once the new host has been seen to serve one by its name.
  claim if succeeds and result is :unchanged | :carried(_) {
    any fetch(host, asked) returned page {
      identical(host, new_host) and asked == name and page is not none
    }
  }

  contents = at_old_host(name, () => fetch_listed(old_host, name))
  digest = digest_of(contents)
  existing = at_new_host(name, () => fetch(new_host, name)).map(page => digest_of(page))

  // The owner may have removed it on purpose, so it isn't put back.
  if copied.get(name)?.digest == digest {
    return if existing is none { :missing } else { :unchanged }
  }

  if existing == digest { return :carried(Fingerprint.of(contents)) }
  if existing is not none and existing != copied.get(name)?.digest { return :clash }

  copies.note(name, digest)
  at_new_host(name, () => {
    store(new_host, name, contents, existing)
    check_page(new_host, name, digest)
  })

  :carried(Fingerprint.of(contents))
}

// Sweeps a book like any other page, except that it's merged if it has only grown at both hosts.
fn sweep_book(
  old_host: web.Client,
  new_host: web.Client,
  name: Str,
  copied: Copied,
  attempt: Moment,
) -> Swept {
  claim before store(host, stored, sent, _) {
    identical(host, new_host)
      and (is_noted(stored, sent)
        or (last books.Book.across returned step and step is :merge(merged) and merged == sent))
  }

  // The old host's book is only let go once the new host has been seen to serve one by its name.
  claim if succeeds and result is :unchanged | :carried(_) {
    any fetch(host, asked) returned page {
      identical(host, new_host) and asked == name and page is not none
    }
  }

  for _ in 0..merges_in_a_row {
    book = books.load(attempt, name, copied.get(name))
    contents = at_old_host(name, () => fetch_listed(old_host, name))
    existing = at_new_host(name, () => fetch(new_host, name))
    page = Fingerprint.of(contents)
    match book.across(contents, existing) {
      :unchanged => return if existing is none { :missing } else { :unchanged }
      :already_copied => return :carried(page)
      :copy_whole => {
        copies.note(name, page.digest)
        books.note(attempt, name, :sent_whole, page)
        if at_new_host(name, () => deliver(new_host, name, existing, contents, is_book: true)) {
          return :carried(page)
        }
      }
      :already_merged => {
        books.note(attempt, name, :merged_across, page)
        return :unchanged
      }
      :merge(merged) => {
        if at_new_host(name, () => add_orders(new_host, name, existing, merged, is_book: true)) {
          books.note(attempt, name, :merged_across, page)
        }
      }
      :clash => return :clash
    }
  }

  fail Trouble.new_host("{name}: it keeps changing")
}

// Returns none if the host gives no clear answer.
fn serves_a_copy(host: web.Client, name: Str, versions: Set<Version>) -> Bool? {
  contents = download(host, name) catch e {
    is_refused =
      e is web.SendResult(:response(reply)) and reply.status < 500 and reply.status is not 408 | 429

    return if is_refused { false } else { none }
  }

  versions.has(Version { name, digest: digest_of(contents) })
}

// Returns the pages that the old host no longer lists, and the new one serves as they were copied.
// These mustn't hold up the verdict, so if one can't be read, the new host's list decides.
fn find_taken_down(new_host: web.Client, at_old: Set<Text>, at_new: Set<Text>) -> List<Text> {
  versions = copies.load()
  gone = Set.of(versions.map(version => copy version.name)).difference(at_old).keys().sorted()
  answers =
    tasks.map(gone, max_tasks: pages_at_once, name => serves_a_copy(new_host, name, versions))

  var found = List<Text>()
  for at, name in gone {
    if answers[at] else at_new.has(name) { found.push(name) }
  }

  found
}

// Brings across every page that has appeared or changed at the old host since the copy, unless it's
// left behind.
pub fn sweep(
  old_host: web.Client,
  new_host: web.Client,
  copied: Copied,
  lists: PageLists,
  attempt: Moment,
) -> Sweep {
  claim if succeeds {
    lists.orders.tells_of(result.orders, result.clashes + result.missing)
  }

  // Orders that may be left always keep the old host needed.
  claim if succeeds and result.clashes.is_empty() and result.missing.is_empty() {
    every finding in result.orders { finding.whereabouts is not :some_left }
  }

  // A page that's left behind isn't brought across, and doesn't keep the old host needed.
  claim before store(_, name, _, _) { not lists.leaves_behind(name) }
  claim if succeeds {
    every name in result.clashes + result.missing { not lists.leaves_behind(name) }
  }

  // No other page is passed over.
  claim if succeeds {
    last list_old_host returned at_old and every page in at_old {
      lists.leaves_behind(page)
        or (any sweep_page(_, _, name, _) returned _ { name == page })
        or any sweep_book(_, _, name, _, _) returned _ { name == page }
    }
  }

  // Even if there's nothing to bring, the old host isn't given up while the new one is down.
  new_names = at_new_host("the list of pages", () => list(new_host))

  old_names = list_old_host(old_host, lists)
  names = lists.to_move(old_names)
  results = tasks.map(names, max_tasks: pages_at_once, name => {
    if lists.orders.is_book(name) {
      sweep_book(old_host, new_host, name, copied, attempt)
    } else {
      sweep_page(old_host, new_host, name, copied)
    }
  })

  taken_down = find_taken_down(new_host, Set.of(old_names), Set.of(new_names))
  found = gather(names, results)
  findings = lists.orders.findings(names + lists.to_move(new_names), found.clashes + found.missing)
  Sweep { ..found, taken_down, orders: findings, left_behind: lists.tally(old_names) }
}

fn gather(names: [Text], results: [Swept]) -> Sweep {
  require names.size == results.size
  claim every at, swept in results { swept is not :clash or result.clashes.has(names[at]) }
  claim every at, swept in results { swept is not :missing or result.missing.has(names[at]) }
  claim every name in result.clashes { names.has(name) }
  claim every name in result.missing { names.has(name) }

  var found = Sweep {}
  for at, swept in results {
    match swept {
      :unchanged => {}
      :carried(page) => found.carried[names[at]] = page
      :clash => found.clashes.push(names[at])
      :missing => found.missing.push(names[at])
    }
  }

  found
}
