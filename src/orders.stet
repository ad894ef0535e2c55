// Which pages hold the shop's orders.
import web

// Each entry is a book's name, or a folder's with a slash after it.
pub type Orders { pub readonly entries: List<Text> = [] }

pub fn is_usable(entry: Str) -> Bool {
  web.object_path("/pages/", entry.strip_suffix("/") else entry) is not none
}

// Keeps each entry once, in order of name.
pub fn Orders.new(entries: [Text]) -> Orders { Orders { entries: Set.of(entries).keys().sorted() } }

pub fn Orders.is_book(self, page: Str) -> Bool { not page.ends_with("/") and @entries.has(page) }

expect ["orders.csv", "orders/", "shop/orders 50%/"].all(entry => is_usable(entry))
expect not ["", "/", "/orders", "orders//", "../orders/", "a/./b"].any(entry => is_usable(entry))
expect Orders(["b/", "b.csv", "b/"]).entries == ["b.csv", "b/"]
