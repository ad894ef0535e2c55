// The last look at both hosts before a verdict, which brings across late pages and merges books.
import tasks
import web
import /src/books { Fingerprint, Fingerprints, digest_of }
import /src/copies
import /src/orders { Finding }
import /src/page_lists { PageLists, Tally }
import ./copying { is_noted }
import ./hosts {
  Trouble, add_orders, at_new_host, at_old_host, check_page, deliver, fetch, fetch_listed,
  list_old_host, store,
}
import ./taken_down

// What the old host gained while some visitors were still reaching it, such as late orders.
pub data LastLook {
  carried: Fingerprints = Map(),
  clashes: List<Text> = [],     // The new host has its own version of these, which is left alone.
  missing: List<Text> = [],     // These were copied, but the new host no longer has them.
  taken_down: List<Text> = [],  // These were copied, and now only the new host has them.
  orders: List<Finding> = [],
  left_behind: List<Tally> = [],
}

type PageOutcome = unchanged | carried(Fingerprint) | clash | missing

fn bring_page_across(
  old_host: web.Client,
  new_host: web.Client,
  name: Str,
  copied: Fingerprints,
) -> PageOutcome {
  claim before store(host, stored, sent, _) { identical(host, new_host) and is_noted(stored, sent) }

  // The only page that's ever overwritten is the one that was copied, so no new order is lost.
  claim before store(_, stored, _, replacing) {
    stored == name and (replacing is none or replacing == copied.get(name)?.digest)
  }

  // The old host's page is only let go once the new host has been seen to serve one by its name.
  claim if succeeds and result is :unchanged | :carried(_) {
    any fetch(host, asked) returned page {
      identical(host, new_host) and asked == name and page is not none
    }
  }

  contents = at_old_host(name, () => fetch_listed(old_host, name))
  digest = digest_of(contents)
  existing = at_new_host(name, () => fetch(new_host, name)).map(page => digest_of(page))

  // The owner may have removed it on purpose, so it isn't put back.
  if copied.get(name)?.digest == digest {
    return if existing is none { :missing } else { :unchanged }
  }

  if existing == digest { return :carried(Fingerprint.of(contents)) }
  if existing is not none and existing != copied.get(name)?.digest { return :clash }

  copies.note(name, digest)
  at_new_host(name, () => {
    store(new_host, name, contents, existing)
    check_page(new_host, name, digest)
  })

  :carried(Fingerprint.of(contents))
}

// A book is like any other page, except that it's merged if it has only grown at both hosts.
fn bring_book_across(
  old_host: web.Client,
  new_host: web.Client,
  name: Str,
  copied: Fingerprints,
  attempt: Moment,
) -> PageOutcome {
  claim before store(host, stored, sent, _) {
    identical(host, new_host)
      and (is_noted(stored, sent)
        or (last books.Book.across returned step and step is :merge(merged) and merged == sent))
  }

  // The old host's book is only let go once the new host has been seen to serve one by its name.
  claim if succeeds and result is :unchanged | :carried(_) {
    any fetch(host, asked) returned page {
      identical(host, new_host) and asked == name and page is not none
    }
  }

  for _ in 0..hosts.merges_in_a_row {
    book = books.load(attempt, name, copied.get(name))
    contents = at_old_host(name, () => fetch_listed(old_host, name))
    existing = at_new_host(name, () => fetch(new_host, name))
    page = Fingerprint.of(contents)
    match book.across(contents, existing) {
      :unchanged => return if existing is none { :missing } else { :unchanged }
      :already_copied => return :carried(page)
      :copy_whole => {
        copies.note(name, page.digest)
        books.note(attempt, name, :sent_whole, page)
        if at_new_host(name, () => deliver(new_host, name, existing, contents, is_book: true)) {
          return :carried(page)
        }
      }
      :already_merged => {
        books.note(attempt, name, :merged_across, page)
        return :unchanged
      }
      :merge(merged) => {
        if at_new_host(name, () => add_orders(new_host, name, existing, merged, is_book: true)) {
          books.note(attempt, name, :merged_across, page)
        }
      }
      :clash => return :clash
    }
  }

  fail Trouble.new_host("{name}: it keeps changing")
}

// Brings across every page that has appeared or changed at the old host since the copy, unless it's
// left behind.
pub fn run(
  old_host: web.Client,
  new_host: web.Client,
  copied: Fingerprints,
  lists: PageLists,
  attempt: Moment,
) -> LastLook {
  claim if succeeds {
    lists.orders.tells_of(result.orders, result.clashes + result.missing)
  }

  // Orders that may be left always keep the old host needed.
  claim if succeeds and result.clashes.is_empty() and result.missing.is_empty() {
    every finding in result.orders { finding.whereabouts is not :some_left }
  }

  // A page that's left behind isn't brought across, and doesn't keep the old host needed.
  claim before store(_, name, _, _) { not lists.leaves_behind(name) }
  claim if succeeds {
    every name in result.clashes + result.missing { not lists.leaves_behind(name) }
  }

  // No other page is passed over.
  claim if succeeds {
    last list_old_host returned at_old and every page in at_old {
      lists.leaves_behind(page)
        or (any bring_page_across(_, _, name, _) returned _ { name == page })
        or any bring_book_across(_, _, name, _, _) returned _ { name == page }
    }
  }

  // Even if there's nothing to bring, the old host isn't given up while the new one is down.
  new_names = at_new_host("the list of pages", () => hosts.list(new_host))

  old_names = list_old_host(old_host, lists)
  names = lists.to_move(old_names)
  results = tasks.map(names, max_tasks: hosts.pages_at_once, name => {
    if lists.orders.is_book(name) {
      bring_book_across(old_host, new_host, name, copied, attempt)
    } else {
      bring_page_across(old_host, new_host, name, copied)
    }
  })

  still_live = taken_down.find(new_host, Set.of(old_names), Set.of(new_names))
  found = gather(names, results)
  findings = lists.orders.findings(names + lists.to_move(new_names), found.clashes + found.missing)
  LastLook {
    ..found,
    taken_down: still_live,
    orders: findings,
    left_behind: lists.tally(old_names),
  }
}

fn gather(names: [Text], results: [PageOutcome]) -> LastLook {
  require names.size == results.size
  claim every at, outcome in results { outcome is not :clash or result.clashes.has(names[at]) }
  claim every at, outcome in results { outcome is not :missing or result.missing.has(names[at]) }
  claim every name in result.clashes { names.has(name) }
  claim every name in result.missing { names.has(name) }

  var found = LastLook {}
  for at, outcome in results {
    match outcome {
      :unchanged => {}
      :carried(page) => found.carried[names[at]] = page
      :clash => found.clashes.push(names[at])
      :missing => found.missing.push(names[at])
    }
  }

  found
}
