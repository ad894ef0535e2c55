// What the journal knows of the orders that a revert has to bring back, and when they can be
// fetched. src/recovery.stet does the fetching.
part of journal

// What a revert has found of the orders. It has no findings if it didn't look for any.
pub data Returned is Json {
  findings: List<Finding> = [],
  by_hand: List<Text> = [],
  left_behind: List<Text> = [],  // what the plan's `leave_behind` had at the time
  seen: Set<Text> = Set(),  // the pages that it had to find at the new host, and has read there
}

pub fn Returned.entries_left(self) -> List<Text> {
  @findings.filter(finding => finding.whereabouts is :some_left).map(finding => copy finding.entry)
}

// Returns what's known before another fetch, in which an entry that's newly listed counts as left.
// So does a folder that has taken over a book that was left, or a page that was left behind.
fn Returned.for_lists(self, lists: PageLists) -> Returned {
  left = @entries_left() + @left_behind.filter(entry => not lists.leave_behind.has(entry))
  Returned {
    left_behind: lists.leave_behind,
    seen: @seen.union(Set.of(@by_hand)),  // An earlier release only kept those to merge by hand.
    findings: lists.orders.entries.map(entry => {
      known = @findings.first_where(finding => finding.entry == entry)
      if known is some(finding) and not left.any(other => lists.orders.holds(entry, other)) {
        return copy finding
      }

      Finding { entry, whereabouts: :some_left }
    }),
  }
}

// Takes in a fetch of the entries that were left. `found` has every entry, in the same order.
pub fn Returned.updated(
  self,
  found: [Finding],
  take by_hand: List<Text>,
  seen: Set<Text>,
) -> Returned {
  require found.size == @findings.size
  claim every finding in found {
    finding.whereabouts is not :some_left or result.findings.has(finding)
  }

  findings = List.filled_by(found.size, at => {
    is_still_settled =
      @findings[at].whereabouts is not :some_left and found[at].whereabouts is not :some_left
    if is_still_settled { copy @findings[at] } else { copy found[at] }
  })

  Returned { ..self, findings, by_hand, seen: @seen.union(seen) }
}

fn Journal.may_have_had_visitors(self) -> Bool {
  @switched_at is not none or @may_have_led_to_new_host
}

// Whether the new host may have taken any of these orders, other than ones that came back before
// this attempt.
pub fn Journal.may_have_taken(self, listed: Orders) -> Bool {
  @may_have_had_visitors()
    or (@returned_earlier is some(entries) and listed.entries.any(entry => not entries.has(entry)))
}

// After a revert, only someone else's edit can make this so.
pub fn Journal.may_still_have_visitors(self) -> Bool {
  @memory.versions().any(version => @goal.leads_to_new_host(version))
}

// What to do about the orders now. Each case has what's known of them so far.
pub type Fetch =
  | nothing_left(Returned)
  | too_soon(Returned)  // Visitors could still add to them.
  | due(Returned)

pub fn Journal.next_fetch(self, lists: PageLists) -> Fetch {
  claim if result is :due(_) { not @may_still_have_visitors() }

  known = if @may_have_taken(lists.orders) { @returned.for_lists(lists) } else { Returned {} }
  if known.entries_left().is_empty() { return :nothing_left(known) }
  if @may_still_have_visitors() { :too_soon(known) } else { :due(known) }
}

// Whether a revert has to find this page at the new host. Once it has, or the watch has passed, a
// page that's gone counts as removed by the owner.
pub fn Journal.expects_at_new_host(self, page: Str, known: Returned) -> Bool {
  @copied_digests.has(page) and not @is_revert_after_watch and not known.seen.has(page)
}

pub fn Journal.note_returned(edit self, take returned: Returned) { @returned = returned }

pub fn Journal.has_orders_left(self) -> Bool { not @returned.entries_left().is_empty() }

// Returns what an attempt at the next goal has as `returned_earlier`.
fn Journal.entries_returned(self, next: Goal) -> List<Text>? {
  if not @goal.has_same_new_host(next) { return none }

  settled = @returned.findings.filter(finding => finding.whereabouts is not :some_left)
  entries = settled.map(finding => copy finding.entry)
  if @may_have_had_visitors() { entries } else { (try @returned_earlier) + entries }
}
