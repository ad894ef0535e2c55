// Copies the old host's pages to the new one, before visitors are sent there.
import io
import tasks
import web
import /src/books { Fingerprint, Fingerprints, digest_of }
import /src/copies
import /src/page_lists { PageLists }
import ./hosts { at_new_host, at_old_host, check_page, fetch, fetch_listed, list_old_host, store }

// Whether both hosts list a page of the same name that isn't left behind.
pub fn have_any_in_common(old_host: web.Client, new_host: web.Client, lists: PageLists) -> Bool {
  at_new = at_new_host("the list of pages", () => hosts.names_at(new_host))
  if at_new.is_empty() { return false }

  lists.to_move(list_old_host(old_host, lists)).any(name => at_new.has(name))
}

// What's overwritten may be an order that the new host took during a move that was reverted.
fn keep_replaced(name: Str, contents: [u8]) {
  io.make_folders("progress/replaced")
  file = "{digest_of(contents).first_bytes(16)}-{name.replace("/", "-").last_bytes(100)}"
  io.save("progress/replaced/{file}", contents)
}

pub fn has_replaced_any() -> Bool { io.stat("progress/replaced") is not none }

internal spec fn is_noted(name: Str, contents: [u8]) -> Bool {
  any copies.note(noted, digest) returned _ { noted == name and digest == digest_of(contents) }
}

// If the page `is_spared`, and the new host's has changed since the `earlier` copy, that one stays.
fn copy_page(
  old_host: web.Client,
  new_host: web.Client,
  name: Str,
  earlier: Fingerprint?,
  is_spared: Bool,
) -> Fingerprint? {
  claim before store(host, stored, sent, _) { identical(host, new_host) and is_noted(stored, sent) }

  // A page is only overwritten once it's been saved, and what's stored is always read back.
  claim before store(_, _, _, replacing) {
    if replacing is some(expected) {
      (not is_spared or expected == earlier?.digest)
        and any keep_replaced(_, kept) returned _ { digest_of(kept) == expected }
    }
  }

  claim if succeeds {
    store never called or any check_page(_, checked, expected) returned _ {
      checked == name and expected == result?.digest
    }
  }

  contents = at_old_host(name, () => fetch_listed(old_host, name))
  existing = at_new_host(name, () => fetch(new_host, name))
  page = Fingerprint.of(contents)
  if existing == contents { return page }
  if is_spared and existing is some(own) and digest_of(own) != earlier?.digest { return earlier }

  if existing is some(replaced) { keep_replaced(name, replaced) }
  copies.note(name, page.digest)
  at_new_host(name, () => {
    store(new_host, name, contents, existing.map(replaced => digest_of(replaced)))
    check_page(new_host, name, page.digest)
  })

  page
}

// Succeeds only once the new host has served every page back, byte for byte. But if this
// `spares_orders`, that host keeps its own version of one, and the `earlier` copy still counts.
// A page that's left behind isn't read, and keeps its `earlier` copy in case it's wanted again.
pub fn copy_all(
  old_host: web.Client,
  new_host: web.Client,
  earlier: Fingerprints,
  lists: PageLists,
  spares_orders: Bool,
) -> Fingerprints {
  claim before hosts.download(_, name) { not lists.leaves_behind(name) }
  claim before store(_, name, _, _) { not lists.leaves_behind(name) }

  // No other page is passed over.
  claim if succeeds {
    last list_old_host returned listed and every page in listed {
      lists.leaves_behind(page) or any copy_page(_, _, name, _, _) returned _ { name == page }
    }
  }

  names = list_old_host(old_host, lists)
  results = tasks.map(names, max_tasks: hosts.pages_at_once, name => {
    if lists.leaves_behind(name) { return copy earlier.get(name) }
    is_spared = spares_orders and lists.orders.covers(name)
    copy_page(old_host, new_host, name, earlier.get(name), is_spared)
  })

  var copied = Map<Text, Fingerprint>()
  for at, name in names {
    if results[at] is some(page) { copied[name] = page }
  }

  copied
}
