// Which pages the owner doesn't want moved.
import json { Json }

// Each entry is a page's name, or a folder's with a slash after it.
pub type LeftBehind { pub readonly entries: List<Text> }

// Keeps each entry once, in order of name.
pub fn LeftBehind.new(entries: [Text]) -> LeftBehind {
  claim every entry: Text { result.entries.has(entry) == entries.has(entry) }

  LeftBehind { entries: Set.of(entries).keys().sorted() }
}

// A folder covers a page by its own name too, which isn't usable, and so can't have an entry.
fn is_covered(page: Str, entry: Str) -> Bool {
  if entry.ends_with("/") { page.starts_with(entry) } else { page == entry }
}

pub fn LeftBehind.covers(self, page: Str) -> Bool {
  claim result == any entry in @entries {
    page == entry or (entry.ends_with("/") and page.starts_with(entry))
  }

  @entries.any(entry => is_covered(page, entry))
}

// Returns the pages that are left behind.
pub fn LeftBehind.among(self, pages: [Text]) -> List<Text> {
  claim every page: Text { result.has(page) == (pages.has(page) and @covers(page)) }

  pages.filter(page => @covers(page))
}

// Returns the pages that are still to be moved.
pub fn LeftBehind.remaining(self, pages: [Text]) -> List<Text> {
  claim every page: Text { result.has(page) == (pages.has(page) and not @covers(page)) }

  pages.filter(page => not @covers(page))
}

pub data Tally is Json { entry: Text, page_count: Size }

// A page counts for each entry that covers it.
pub fn LeftBehind.tally(self, pages: [Text]) -> List<Tally> {
  @entries.map(entry => Tally { entry, page_count: pages.count(page => is_covered(page, entry)) })
}

expect LeftBehind(["log", "cache/", "log"]).entries == ["cache/", "log"]

test "an entry covers its page, or all that's below its folder, and nothing that's only like it" {
  unwanted = LeftBehind(["log", "cache/"])
  for page in ["log", "cache/a", "cache/b/c", "cache/x//y", "cache/"] {
    expect unwanted.covers(page)
  }

  for page in ["", "Log", "log.1", "log/a", "blog/log", "cache", "cache.html", "a/cache/b"] {
    expect not unwanted.covers(page)
  }
}
