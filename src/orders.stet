// Which pages hold the shop's orders, and where those were found to be.
import json { Json }
import ./page_lists { entry_covers }

// Each entry is a book's name, or a folder's with a slash after it.
pub type Orders { pub readonly entries: List<Text> = [] }

// Keeps each entry once, in order of name.
pub fn Orders.new(entries: [Text]) -> Orders { Orders { entries: Set.of(entries).keys().sorted() } }

pub fn Orders.is_book(self, page: Str) -> Bool { not page.ends_with("/") and @entries.has(page) }

// A page that's listed by a folder's own name, such as "orders/", isn't an order in that folder.
fn is_order_under(page: Str, entry: Str) -> Bool {
  entry_covers(entry, page) and not (page == entry and entry.ends_with("/"))
}

// Whether this page has some of the entry's orders. A book in a folder is an entry of its own.
pub fn Orders.holds(self, entry: Str, page: Str) -> Bool {
  is_order_under(page, entry) and (page == entry or not @is_book(page))
}

pub fn Orders.covers(self, page: Str) -> Bool { @entries.any(entry => @holds(entry, page)) }

// Whether the page has an entry here that's at least as long as this one from another list.
pub fn Orders.outranks(self, other: Str, page: Str) -> Bool {
  @entries.any(entry => entry.size >= other.size and is_order_under(page, entry))
}

pub type Whereabouts = nowhere | gathered | some_left
pub data Finding is Json { entry: Text, whereabouts: Whereabouts }

// Whether each entry has a finding, which says that some may be left if any of its pages is.
pub spec fn Orders.tells_of(self, findings: [Finding], left: [Text]) -> Bool {
  findings.size == @entries.size and every at, entry in @entries {
    findings[at].entry == entry
      and (findings[at].whereabouts is :some_left) == left.any(page => @holds(entry, page))
  }
}

// `present` is the pages that either host has, and `left` those whose orders couldn't be gathered.
pub fn Orders.findings(self, present: [Text], left: [Text]) -> List<Finding> {
  claim @tells_of(result, left)

  @entries.map(entry => Finding {
    entry,
    whereabouts: if left.any(page => @holds(entry, page)) {
      :some_left
    } else if present.any(page => is_order_under(page, entry)) {
      :gathered
    } else {
      :nowhere
    },
  })
}

// What a revert has found of the orders. It has no findings if it didn't look for any.
pub data Returned is Json {
  findings: List<Finding> = [],
  by_hand: List<Text> = [],
  left_behind: List<Text> = [],  // the entries whose pages weren't looked for
  seen: Set<Text> = Set(),  // the pages that it had to find at the new host, and has read there
}

// An earlier release only kept those to merge by hand.
pub fn Returned.has_seen(self, page: Str) -> Bool { @seen.has(page) or @by_hand.has(page) }

pub fn Returned.entries_left(self) -> List<Text> {
  @findings.filter(finding => finding.whereabouts is :some_left).map(finding => copy finding.entry)
}

// Returns what's known before another look, in which an entry that's newly listed counts as left.
// So does a folder that has taken over a book that was left, or a page that was left behind.
pub fn Orders.before_look(self, earlier: Returned, left_behind: [Text]) -> Returned {
  left = earlier.entries_left() + earlier.left_behind.filter(entry => not left_behind.has(entry))
  Returned {
    left_behind,
    seen: earlier.seen.union(Set.of(earlier.by_hand)),
    findings: @entries.map(entry => {
      known = earlier.findings.first_where(finding => finding.entry == entry)
      if known is some(finding) and not left.any(other => @holds(entry, other)) {
        return copy finding
      }

      Finding { entry, whereabouts: :some_left }
    }),
  }
}

// Takes in a look at the entries that were left. `found` has every entry, in the same order.
pub fn Returned.updated(
  self,
  found: [Finding],
  take by_hand: List<Text>,
  seen: Set<Text>,
) -> Returned {
  require found.size == @findings.size
  claim every finding in found {
    finding.whereabouts is not :some_left or result.findings.has(finding)
  }

  findings = List.filled_by(found.size, at => {
    was_seen = @findings[at].whereabouts is :some_left or found[at].whereabouts is :some_left
    if was_seen { copy found[at] } else { copy @findings[at] }
  })

  Returned { ..self, findings, by_hand, seen: @seen.union(seen) }
}

expect Orders(["b/", "b.csv", "b/"]).entries == ["b.csv", "b/"]

test "a folder holds the pages below it that aren't books" {
  listed = Orders(["a/", "a/book", "a/b/", "ab/"])
  found = listed.findings(["a/book", "a/b/1", "ab", "ab/"], left: ["a/book"])
  expect found.map(each => each.whereabouts) == [:gathered, :gathered, :some_left, :nowhere]
  expect listed.holds("a/", "a/b/1") and listed.holds("a/b/", "a/b/1")
}
