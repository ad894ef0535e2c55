// Which pages hold the shop's orders, and where those were found to be.
import json { Json }
import ./page_lists { entry_covers }

// Each entry is a book's name, or a folder's with a slash after it.
pub type Orders { pub readonly entries: List<Text> = [] }

// Keeps each entry once, in order of name.
pub fn Orders.new(entries: [Text]) -> Orders { Orders { entries: Set.of(entries).keys().sorted() } }

pub fn Orders.is_book(self, page: Str) -> Bool { not page.ends_with("/") and @entries.has(page) }

// A page that's listed by a folder's own name, such as "orders/", isn't an order in that folder.
fn is_order_under(page: Str, entry: Str) -> Bool {
  entry_covers(entry, page) and not (page == entry and entry.ends_with("/"))
}

// Whether this page has some of the entry's orders. A book in a folder is an entry of its own.
pub fn Orders.holds(self, entry: Str, page: Str) -> Bool {
  is_order_under(page, entry) and (page == entry or not @is_book(page))
}

pub fn Orders.covers(self, page: Str) -> Bool { @entries.any(entry => @holds(entry, page)) }

// Whether the page has an entry here that's at least as long as this one from another list.
pub fn Orders.outranks(self, other: Str, page: Str) -> Bool {
  @entries.any(entry => entry.size >= other.size and is_order_under(page, entry))
}

pub type Whereabouts = nowhere | gathered | some_left
pub data Finding is Json { entry: Text, whereabouts: Whereabouts }

// Whether each entry has a finding, which says that some may be left if any of its pages is.
pub spec fn Orders.tells_of(self, findings: [Finding], left: [Text]) -> Bool {
  findings.size == @entries.size and every at, entry in @entries {
    findings[at].entry == entry
      and (findings[at].whereabouts is :some_left) == left.any(page => @holds(entry, page))
  }
}

// `present` is the pages that either host has, and `left` those whose orders couldn't be gathered.
pub fn Orders.findings(self, present: [Text], left: [Text]) -> List<Finding> {
  claim @tells_of(result, left)

  @entries.map(entry => Finding {
    entry,
    whereabouts: if left.any(page => @holds(entry, page)) {
      :some_left
    } else if present.any(page => is_order_under(page, entry)) {
      :gathered
    } else {
      :nowhere
    },
  })
}

expect Orders(["b/", "b.csv", "b/"]).entries == ["b.csv", "b/"]

test "a folder holds the pages below it that aren't books" {
  listed = Orders(["a/", "a/book", "a/b/", "ab/"])
  found = listed.findings(["a/book", "a/b/1", "ab", "ab/"], left: ["a/book"])
  expect found.map(each => each.whereabouts) == [:gathered, :gathered, :some_left, :nowhere]
  expect listed.holds("a/", "a/b/1") and listed.holds("a/b/", "a/b/1")
}
