// Brings the new host's orders back to the old one, after a revert. src/returned_orders.stet says
// which ones, and when.
import tasks
import web
import ./books { Fingerprint }
import ./copies { Version }
import ./journal { Journal, Returned }
import ./pages/hosts { Trouble, at_new_host, at_old_host }
import ./plan { Plan }
import ./report

type Fate =
  | settled
  | by_hand
  | unread       // The new host didn't serve it.
  | undelivered  // It did, but the old host was in the way.

// What's brought back is only noted once the old host has served it, or a crash could lose it.
fn return_order(given: Plan, name: Str, known: Set<Version>) -> Fate {
  claim before hosts.add_orders(_, stored, had, _, _) { stored == name and had is none }

  contents = at_new_host(name, () => hosts.fetch_listed(given.new_host, name))
  digest = books.digest_of(contents)
  if known.has(Version { name, digest }) { return :settled }

  is_there = at_old_host(name, () => {
    if hosts.fetch(given.old_host, name) is some(existing) { return existing == contents }
    hosts.add_orders(given.old_host, name, none, contents, is_book: false)
  })

  if not is_there { return :by_hand }

  copies.note(name, digest)
  :settled
}

fn return_book(given: Plan, state: Journal, name: Str, known: Set<Version>) -> Fate {
  for _ in 0..hosts.merges_in_a_row {
    book = books.load(state.began_at, name, state.fingerprints().get(name))
    contents = at_new_host(name, () => hosts.fetch_listed(given.new_host, name))
    page = Fingerprint.of(contents)
    if book.has_nothing_new(contents, known.has(Version { name, digest: page.digest })) {
      return :settled
    }

    existing = at_old_host(name, () => hosts.fetch(given.old_host, name))
    own: [u8] = existing else []
    if own != contents and not book.has_only_grown(own, contents) { return :by_hand }

    if books.merge(own, contents) is some(merged) {
      is_stored = at_old_host(name, () => {
        hosts.add_orders(given.old_host, name, existing, merged, is_book: true)
      })

      if not is_stored { continue }
    }

    copies.note(name, page.digest)
    books.note(state.began_at, name, :brought_back, page)
  }

  fail Trouble.old_host("{name}: it keeps changing")
}

// Returns the names of the old host's pages, and of the new one's, but for those left behind.
fn list_both(given: Plan) -> (List<Text>, List<Text>) {
  at_new = at_new_host("the list of pages", () => hosts.list(given.new_host))
  at_old = at_old_host("the list of pages", () => hosts.list(given.old_host))
  (given.lists.to_move(at_old), given.lists.to_move(at_new))
}

// The plan may already be for the next attempt, and another host would seem to have no orders.
fn check_is_same_host(given: Plan, state: Journal) {
  earlier = state.goal.new_addresses
  if given.goal.new_addresses == earlier { return }

  if not hosts.addresses_of(given.new_host).any(address => earlier.has(address)) {
    fail Trouble.new_host("its addresses aren't the ones that visitors were sent to")
  }
}

// Trouble with one page doesn't stop the others, unless a host has stopped answering altogether.
fn return_page(given: Plan, state: Journal, name: Str, known: Set<Version>) -> Fate {
  started = Clock.monotonic()
  (if given.lists.orders.is_book(name) {
    return_book(given, state, name, known)
  } else {
    return_order(given, name, known)
  }) catch Trouble(trouble) {
    if tasks.is_canceled() { fail trouble }

    report.print_cannot_bring_back(trouble.reason())
    if Clock.monotonic() - started >= web.default_timeout { _ = list_both(given) }
    if trouble is :new_host(_) { :unread } else { :undelivered }
  }
}

// Looks for each entry that was left `before`, and returns what's known afterward.
fn fetch(given: Plan, state: Journal, before: Returned) -> Returned {
  wanted = before.entries_left()
  known = copies.complete_from_journal(state.copied_digests)
  check_is_same_host(given, state)
  (at_old, at_new) = list_both(given)

  // A page that the new host has lost is looked for too, as it may have had orders.
  candidates =
    Set.of(at_new + at_old.filter(name => state.expects_at_new_host(name, before))).keys()
  names =
    candidates.filter(name => wanted.any(entry => given.lists.orders.holds(entry, name))).sorted()
  fates = tasks.map(names, max_tasks: hosts.pages_at_once, name => {
    return_page(given, state, name, known)
  })

  var left = List<Text>(), by_hand = List<Text>(), seen = Set<Text>()
  for at, fate in fates {
    if fate is not :settled { left.push(names[at]) }
    if fate is :by_hand { by_hand.push(names[at]) }
    if fate is not :unread and state.expects_at_new_host(names[at], before) { seen.add(names[at]) }
  }

  before.updated(given.lists.orders.findings(at_old + at_new, left), by_hand, seen)
}

// Fetches the orders that may be left, and notes what came of it. No host is waited for.
pub fn bring_back(given: Plan, edit state: Journal) {
  // Nothing is stored but orders, and only once no visitor can be sent to the new host.
  claim never uses hosts.store except [hosts.add_orders]
  claim if (old state).may_still_have_visitors() { hosts.add_orders never called }

  returned = match state.next_fetch(given.lists) {
    :nothing_left(before) => before
    :too_soon(before) => {
      report.print_cannot_bring_back(
        "someone's edit still sends the site's visitors to the new host"
      )
      before
    }
    :due(before) => fetch(given, state, before) catch Trouble(trouble) {
      report.print_cannot_bring_back(trouble.reason())
      before
    }
  }

  state.note_returned(returned)
}
