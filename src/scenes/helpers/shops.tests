// The shops that a scene can start with. A scene runs the real main on a simulated machine, against
// the fakes in src/world.tests.
import server/scenarios { Peers }
import /src/main
import /src/plans { TestPlan, brief_plan }
import /src/world { World }

with Peers = World {}

// The shop's mail is on the old host, under the site's own name.
pub const shop_with_mail: List<Text> = ["@ A 7200 OLD", "www CNAME 7200 @", "@ MX 3600 10 @"]

// Shorter times than a real shop's keep these tests quick.
pub const quick_shop: List<Text> = [
  "@ A 1800 OLD",
  "www CNAME 1800 @",
  "@ MX 60 10 mx.post.example.",
]

// These go with `brief_plan`.
pub const brief_shop: List<Text> = [
  "@ A 1000 OLD",
  "www CNAME 1000 @",
  "@ MX 800 10 mx.post.example.",
]

pub const brief_shop_with_mail: List<Text> = ["@ A 1000 OLD", "www CNAME 1000 @", "@ MX 800 10 @"]

pub const two_addresses: List<Text> = [
  "@ A 1000 OLD",
  "www A 1000 OLD",
  "@ MX 800 10 mx.post.example.",
]

// Its values are spelled and ordered oddly, so that tidying them would be noticed.
pub const untidy_shop: List<Text> = [
  "@ A 1800 OLD",
  "@ AAAA 77 2001:DB8:0::1",
  "www CNAME 1800 shop.example.",
  "@ MX 900 20 mail, 10 shop.example.",
  "mail CNAME 1200 www",
]

pub fn with_shop(records: [Text], plan: TestPlan = TestPlan {}, story: fn()) {
  Peers.start_with(records)
  Peers.plan = plan
  scenarios.run(main.main, autostart: false, files: [("plan.json", plan.file())], story)
}

pub const book_and_folder: List<Text> = ["orders.csv", "orders/"]

// The old host starts with a book that has one order, and a folder that has another.
pub fn with_orders(
  records: [Text] = brief_shop,
  listed: List<Text>? = book_and_folder,
  story: fn(),
) {
  Peers.old_host.pages =
    Map.of_pairs([("index.html", "Welcome"), ("orders.csv", "1,plum\n"), ("orders/1", "plum")])
  with_shop(records, TestPlan { ..brief_plan, orders: listed }, story)
}

pub const clutter: List<Text> = ["error_log", "cache/", "backup.zpi", "cache/"]
pub const moving_pages: List<Text> = ["blog/error_log", "cache.html", "index.html"]

pub fn with_clutter(entries: [Text] = clutter, records: [Text] = brief_shop, story: fn()) {
  names = moving_pages + ["error_log", "cache/a", "cache/b/c"]
  Peers.old_host.pages = Map.of(names, name => (copy name, "old {name}"))
  with_shop(records, TestPlan { ..brief_plan, leave_behind: entries }, story)
}

// Each of the old host's pages has the line "1".
pub fn with_both_lists(names: [Text], listed: [Text], entries: [Text], story: fn()) {
  Peers.old_host.pages = Map.of(["index.html"] + names, name => (copy name, Text("1\n")))
  with_shop(brief_shop, TestPlan { ..brief_plan, orders: listed, leave_behind: entries }, story)
}
