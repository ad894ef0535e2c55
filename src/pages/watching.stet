// Checks that the new host serves the site as it was copied.
import error
import tasks
import web
import /src/books { Fingerprint, Fingerprints }
import /src/page_lists { PageLists }
import ./hosts { Trouble, at_new_host, check_page, fetch_listed }

// Pages are checked at the host's url, but visitors are sent to its addresses. So a mistyped
// address would pass every other check.
pub fn check_addresses(new_host: web.Client, planned: [Text]) {
  served = hosts.addresses_of(new_host)
  for address in planned {
    if not served.has(address) {
      fail Trouble.new_host("{address} is in the plan, but isn't one of its addresses")
    }
  }
}

fn check_book(host: web.Client, name: Str, copied: Fingerprint) {
  claim if succeeds {
    any fetch_listed(_, asked) returned served { asked == name and copied.begins(served) }
  }

  if not copied.begins(fetch_listed(host, name)) {
    fail error.other("it isn't the page that was copied")
  }
}

// Fails unless the new host still serves every page that was copied, and isn't left behind. A book
// may have grown.
pub fn check_all(new_host: web.Client, copied: Fingerprints, lists: PageLists) {
  claim before hosts.download(_, name) { not lists.leaves_behind(name) }

  // No other page is passed over.
  claim if succeeds {
    every page in copied.entry_list() {
      lists.leaves_behind(page.key)
        or (any check_page(_, name, _) returned _ { name == page.key })
        or any check_book(_, name, _) returned _ { name == page.key }
    }
  }

  _ = tasks.map(copied.entry_list(), max_tasks: hosts.pages_at_once, page => {
    if lists.leaves_behind(page.key) { return }

    at_new_host(page.key, () => {
      if lists.orders.is_book(page.key) {
        check_book(new_host, page.key, page.value)
      } else {
        check_page(new_host, page.key, page.value.digest)
      }
    })
  })
}
