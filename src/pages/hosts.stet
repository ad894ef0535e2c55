// The protocol that both hosts speak, for listing, reading and storing pages.
import addr { Addr }
import error
import system
import web
import /src/books { digest_of }
import /src/page_lists { PageLists }

pub type Trouble = old_host(Text) | new_host(Text)

pub fn Trouble.reason(self) -> Text {
  match self {
    :old_host(reason) => "at the old host, {reason}"
    :new_host(reason) => "at the new host, {reason}"
  }
}

pub const pages_at_once = 8

// A book that changes under every merge mustn't keep a run going for ever.
pub const merges_in_a_row = 100

// A page is given up on if it travels slower than this, in either direction.
const slowest_bytes_per_second = 10_000

fn time_allowed(size: Size) -> Duration {
  web.default_timeout + 1s * (size / slowest_bytes_per_second)
}

fn path_of(name: Str) -> Url {
  web.object_path("/pages/", name) else fail error.other("that isn't a usable name for a page")
}

internal fn names_at(host: web.Client) -> Set<Text> { Set.of(host.get_json<List<Text>>("/pages")) }

pub fn list(host: web.Client) -> List<Text> {
  names = names_at(host)
  if names.is_empty() { fail error.other("it lists no pages") }
  names.keys()
}

internal fn download(host: web.Client, name: Str) -> List<u8> {
  var call = host.open(path_of(name), web.Request { max_body: system.no_limit })
  started = Clock.monotonic()
  var contents = List<u8>(), piece = List<u8>()
  while call.next(edit piece) {
    contents.extend(piece)
    if Clock.monotonic() - started > time_allowed(contents.size) {
      fail error.other("it's arriving too slowly")
    }
  }

  contents
}

pub fn fetch(host: web.Client, name: Str) -> List<u8>? {
  download(host, name) catch web.SendResult(result) {
    if result is :response(web.Response { status: 404, .. }) { return none }
    fail error.other("{system.unquoted_line(result.describe())}")
  }
}

pub fn fetch_listed(host: web.Client, name: Str) -> List<u8> {
  fetch(host, name) else fail error.other("it's missing")
}

// The host refuses this if the page is no longer `replacing`, so a new order can't be overwritten.
internal fn store(host: web.Client, name: Str, contents: [u8], replacing: Text?) {
  condition: (Str, Text) = if replacing is some(digest) {
    ("if-match", "\"{digest}\"")
  } else {
    ("if-none-match", "*")
  }

  _ = host.request(path_of(name), web.Request {
    method: "PUT",
    headers: [(condition.0, condition.1)],
    body: :bytes("application/octet-stream", contents),
    timeout: time_allowed(contents.size),
  })
}

internal fn check_page(host: web.Client, name: Str, digest: Str) {
  claim if succeeds {
    any fetch_listed(_, asked) returned served { asked == name and digest_of(served) == digest }
  }

  contents = fetch_listed(host, name)
  if digest_of(contents) != digest { fail error.other("it isn't the page that was copied") }
}

// Stores a page in place of `had`, and reads it back. A book may have grown again by then. Returns
// false if the page changed first, so that what to store has to be worked out again.
internal fn deliver(
  host: web.Client,
  name: Str,
  had: [u8]?,
  contents: [u8],
  is_book: Bool,
) -> Bool {
  claim before store(to, stored, sent, replacing) {
    identical(to, host)
      and stored == name
      and sent == contents
      and replacing == had.map(page => digest_of(page))
  }

  claim if succeeds and result {
    last fetch(from, asked) returned served
      and identical(from, host)
      and asked == name
      and served is some(page)
      and page.starts_with(contents)
  }

  var failure: error.Error? = none
  store(host, name, contents, had.map(page => digest_of(page))) catch e { failure = e }

  // Whatever the reply said, only the page shows what happened.
  served = fetch(host, name)
  if served is some(page) and (page == contents or (is_book and page.starts_with(contents))) {
    return true
  }

  refusal = failure else fail error.other("it isn't the page that was stored")
  if served == had { fail refusal }
  false
}

// Delivers a page that only adds to what the host had.
pub fn add_orders(host: web.Client, name: Str, had: [u8]?, contents: [u8], is_book: Bool) -> Bool {
  proved require contents.starts_with(had else [])
  claim before deliver(to, stored, replaced, sent, _) {
    identical(to, host) and stored == name and replaced == had and sent == contents
  }

  claim if succeeds and result { deliver returned true }

  deliver(host, name, had, contents, is_book)
}

pub fn at_old_host<T>(subject: Str, work: fn() -> T fails error.Error) -> T {
  work() catch e { fail Trouble.old_host("{subject}: {e.operator_message()}") }
}

pub fn at_new_host<T>(subject: Str, work: fn() -> T fails error.Error) -> T {
  work() catch e { fail Trouble.new_host("{subject}: {e.operator_message()}") }
}

// Returns all of the old host's pages. If each is left behind, that's like listing none.
internal fn list_old_host(old_host: web.Client, lists: PageLists) -> List<Text> {
  claim if succeeds {
    any name in result { not lists.leaves_behind(name) }
  }

  at_old_host("the list of pages", () => {
    names = list(old_host)
    if names.all(name => lists.leaves_behind(name)) {
      fail error.other("it lists no pages but those that are left behind")
    }

    names
  })
}

pub fn addresses_of(new_host: web.Client) -> List<Text> {
  served = at_new_host("its addresses", () => new_host.get_json<List<Addr>>("/addresses"))
  served.map(address => "{address}")
}
