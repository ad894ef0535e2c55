// Which pages the owner doesn't want moved.
import json { Json }
import ./orders { Orders }

// Each entry is a page's name, or a folder's with a slash after it. Where `orders` covers a page
// too, the longest entry decides, and `orders` wins a tie.
pub type LeftBehind { pub readonly entries: List<Text>, pub readonly orders: Orders }

// Keeps each entry once, in order of name.
pub fn LeftBehind.new(entries: [Text], take listed: Orders = Orders([])) -> LeftBehind {
  claim every entry: Text { result.entries.has(entry) == entries.has(entry) }

  LeftBehind { entries: Set.of(entries).keys().sorted(), orders: listed }
}

// A folder covers a page by its own name too, which isn't usable, and so can't have an entry.
fn is_covered(page: Str, entry: Str) -> Bool {
  if entry.ends_with("/") { page.starts_with(entry) } else { page == entry }
}

pub fn LeftBehind.covers(self, page: Str) -> Bool {
  claim result == any entry in @entries {
    (page == entry or (entry.ends_with("/") and page.starts_with(entry)))
      and every rival in @orders.entries {
        is_in_folder = rival.ends_with("/") and page.starts_with(rival) and page != rival
        is_book = page == rival and not rival.ends_with("/")
        if is_in_folder or is_book { rival.size < entry.size }
      }
  }

  claim if @orders.is_book(page) { not result }

  @entries.any(entry => is_covered(page, entry) and not @orders.outranks(entry, page))
}

// Whether a page that was left behind by the `earlier` lists could be an order by these.
pub fn LeftBehind.makes_orders_of(self, earlier: LeftBehind) -> Bool {
  (@orders.entries + earlier.entries).any(entry => {
    // No entry has two slashes in a row, so this stands for the folder's pages that have none.
    page: Text = if entry.ends_with("/") { "{entry}/" } else { entry }
    earlier.covers(page) and @orders.covers(page) and not @covers(page)
  })
}

// Returns the pages that are left behind.
fn LeftBehind.among(self, pages: [Text]) -> List<Text> {
  claim every page: Text { result.has(page) == (pages.has(page) and @covers(page)) }

  pages.filter(page => @covers(page))
}

// Returns the pages that are still to be moved.
pub fn LeftBehind.remaining(self, pages: [Text]) -> List<Text> {
  claim every page: Text { result.has(page) == (pages.has(page) and not @covers(page)) }

  pages.filter(page => not @covers(page))
}

pub data Tally is Json { entry: Text, page_count: Size }

// A page that's left behind counts for each entry that covers it.
pub fn LeftBehind.tally(self, pages: [Text]) -> List<Tally> {
  left = @among(pages)
  @entries.map(entry => Tally { entry, page_count: left.count(page => is_covered(page, entry)) })
}

expect LeftBehind(["log", "cache/", "log"]).entries == ["cache/", "log"]

test "an entry covers its page, or all that's below its folder, and nothing that's only like it" {
  unwanted = LeftBehind(["log", "cache/"])
  for page in ["log", "cache/a", "cache/b/c", "cache/x//y", "cache/"] {
    expect unwanted.covers(page)
  }

  for page in ["", "Log", "log.1", "log/a", "blog/log", "cache", "cache.html", "a/cache/b"] {
    expect not unwanted.covers(page)
  }
}

test "where both lists cover a page, the longest entry decides, and orders wins a tie" {
  unwanted = LeftBehind(["a/", "a/b/log", "c/", "d"], Orders(["a/b/", "a/book", "c/", "d"]))
  pages: List<Text> = ["a/1", "a/book", "a/books", "a/b/1", "a/b/log", "c/1", "d"]
  expect unwanted.among(pages) == ["a/1", "a/books", "a/b/log"]
  expect unwanted.tally(pages).map(tally => tally.page_count) == [3, 1, 0, 0]
}

test "a change to either list can make an order of a page that was left behind" {
  earlier = LeftBehind(["data/", "orders/log"], Orders(["orders/"]))
  expect LeftBehind(earlier.entries, Orders([each("data/", "data/o.csv")])).makes_orders_of(earlier)
  expect LeftBehind(["data/"], earlier.orders).makes_orders_of(earlier)
  expect not LeftBehind(["orders/log"], Orders(["orders/", "o.csv"])).makes_orders_of(earlier)
}
