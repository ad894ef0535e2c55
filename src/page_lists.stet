// The plan's two lists of pages, `orders` and `leave_behind`. An entry in either is a page's name,
// or a folder's with a slash after it.
import json { Json }
import ./orders { Orders }

// A folder covers a page by its own name too, which isn't usable, and so can't have an entry.
pub fn entry_covers(entry: Str, page: Str) -> Bool {
  if entry.ends_with("/") { page.starts_with(entry) } else { page == entry }
}

pub type PageLists { pub readonly orders: Orders, pub readonly leave_behind: List<Text> }

// Keeps each entry once, in order of name.
pub fn PageLists.new(orders: [Text] = [], leave_behind: [Text] = []) -> PageLists {
  claim every entry: Text { result.leave_behind.has(entry) == leave_behind.has(entry) }

  PageLists { orders: Orders(orders), leave_behind: Set.of(leave_behind).keys().sorted() }
}

// Where both lists cover a page, the longest entry decides, and `orders` wins a tie.
pub fn PageLists.leaves_behind(self, page: Str) -> Bool {
  claim result == any entry in @leave_behind {
    (page == entry or (entry.ends_with("/") and page.starts_with(entry)))
      and every rival in @orders.entries {
        is_in_folder = rival.ends_with("/") and page.starts_with(rival) and page != rival
        is_book = page == rival and not rival.ends_with("/")
        if is_in_folder or is_book { rival.size < entry.size }
      }
  }

  claim if @orders.is_book(page) { not result }

  @leave_behind.any(entry => entry_covers(entry, page) and not @orders.outranks(entry, page))
}

pub fn PageLists.not_leaving_behind(self, entries: Set<Text>) -> PageLists {
  PageLists { ..self, leave_behind: @leave_behind.filter(entry => not entries.has(entry)) }
}

// Whether a page that was left behind by the `earlier` lists could be an order by these.
pub fn PageLists.makes_orders_of(self, earlier: PageLists) -> Bool {
  (@orders.entries + earlier.leave_behind).any(entry => {
    // No entry has two slashes in a row, so this stands for the folder's pages that have none.
    page: Text = if entry.ends_with("/") { "{entry}/" } else { entry }
    earlier.leaves_behind(page) and @orders.covers(page) and not @leaves_behind(page)
  })
}

fn PageLists.left_behind_among(self, pages: [Text]) -> List<Text> {
  claim every page: Text {
    result.has(page) == (pages.has(page) and @leaves_behind(page))
  }

  pages.filter(page => @leaves_behind(page))
}

// Returns the pages that aren't left behind.
pub fn PageLists.to_move(self, pages: [Text]) -> List<Text> {
  claim every page: Text {
    result.has(page) == (pages.has(page) and not @leaves_behind(page))
  }

  pages.filter(page => not @leaves_behind(page))
}

pub data Tally is Json { entry: Text, page_count: Size }

// A page that's left behind counts for each entry that covers it.
pub fn PageLists.tally(self, pages: [Text]) -> List<Tally> {
  left = @left_behind_among(pages)
  @leave_behind.map(entry => Tally {
    entry,
    page_count: left.count(page => entry_covers(entry, page)),
  })
}

expect PageLists(leave_behind: ["log", "cache/", "log"]).leave_behind == ["cache/", "log"]

test "an entry covers its page, or all that's below its folder, and nothing that's only like it" {
  lists = PageLists(leave_behind: ["log", "cache/"])
  for page in ["log", "cache/a", "cache/b/c", "cache/x//y", "cache/"] {
    expect lists.leaves_behind(page)
  }

  for page in ["", "Log", "log.1", "log/a", "blog/log", "cache", "cache.html", "a/cache/b"] {
    expect not lists.leaves_behind(page)
  }
}

test "where both lists cover a page, the longest entry decides, and orders wins a tie" {
  lists =
    PageLists(orders: ["a/b/", "a/book", "c/", "d"], leave_behind: ["a/", "a/b/log", "c/", "d"])
  pages: List<Text> = ["a/1", "a/book", "a/books", "a/b/1", "a/b/log", "c/1", "d"]
  expect lists.left_behind_among(pages) == ["a/1", "a/books", "a/b/log"]
  expect lists.tally(pages).map(tally => tally.page_count) == [3, 1, 0, 0]
}

test "a change to either list can make an order of a page that was left behind" {
  earlier = PageLists(orders: ["orders/"], leave_behind: ["data/", "orders/log"])
  expect PageLists([each("data/", "data/o.csv")], earlier.leave_behind).makes_orders_of(earlier)
  expect PageLists(earlier.orders.entries, ["data/"]).makes_orders_of(earlier)
  expect not PageLists(["orders/", "o.csv"], ["orders/log"]).makes_orders_of(earlier)
}
