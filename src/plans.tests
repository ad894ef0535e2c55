// Plans for the tests, as the owner would write them. This shares no code with src/plan.stet.
import json { Json }
import server/scenarios { peer_address }
import ./samples { domain, new_address, old_address }

pub data PlannedHost is Json { url: Text, addresses: List<Text> }

pub fn old_host_at(addresses: [Text]) -> PlannedHost { PlannedHost { url: "old", addresses } }
pub fn new_host_at(addresses: [Text]) -> PlannedHost { PlannedHost { url: "new", addresses } }

// A url may be just the name of a fake service. A field that's none is left out of plan.json.
pub data TestPlan is Json {
  zone: Text = domain,
  names: List<Text> = ["shop.example", "WWW.shop.example."],
  name_service: Text = "names",
  old_host: PlannedHost = old_host_at([old_address, "2001:db8::1"]),
  new_host: PlannedHost = new_host_at([new_address]),
  lookups: List<Text> = ["near", "far"],
  also_gets_mail: List<Text>? = none,
  orders: List<Text>? = none,
  leave_behind: List<Text>? = none,
  earlier_ttl_seconds: Int? = none,
  short_ttl_seconds: Int? = none,
  margin_seconds: Int? = none,
  watch_seconds: Int? = none,
  poll_seconds: Int? = none,
}

// With these times, a whole move takes few enough calls for a simulation to try a fault at each.
pub const brief_plan = TestPlan {
  short_ttl_seconds: 100,
  margin_seconds: 0,
  watch_seconds: 0,
  poll_seconds: 700,
}

pub const mistyped_new_host = new_host_at(["198.51.100.8"])

pub fn TestPlan.map_urls(self, change: fn(Str) -> Text) -> TestPlan {
  TestPlan {
    ..self,
    name_service: change(@name_service),
    old_host: PlannedHost { ..@old_host, url: change(@old_host.url) },
    new_host: PlannedHost { ..@new_host, url: change(@new_host.url) },
    lookups: @lookups.map(url => change(url)),
  }
}

pub fn TestPlan.file(self) -> Text {
  json.encode(@map_urls(url => if url.contains("://") { Text(url) } else { peer_address(url) }))
}

pub fn TestPlan.is_book(self, page: Str) -> Bool {
  (@orders else []).has(page) and not page.ends_with("/")
}

// The page's own name decides, or else the nearest folder that's in either list.
pub fn TestPlan.leaves_behind(self, page: Str) -> Bool {
  for end in reverse 1..=page.size {
    if end < page.size and page[end - 1] != '/' { continue }
    if (@orders else []).has(page[..end]) { return false }
    if (@leave_behind else []).has(page[..end]) { return true }
  }

  false
}
