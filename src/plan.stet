// The owner's plan, from plan.json: what to move, where the services are and how long to wait.
import addr { Addr }
import error
import json { Json }
import settings
import system { Setting }
import web
import ./page_lists { PageLists }
import ./stages { Goal }
import ./zone { Ttl }

type Addresses = List<Addr> where not it.is_empty(), "needs at least one address"
type Names = List<Text> where not it.is_empty(), "needs at least one name"
type Seconds = Int where 0 <= it <= 2_147_483_647  // The longest that a record can be remembered.
type PositiveSeconds = Int where 1 <= it <= 2_147_483_647

data HostEntry is Json { url: Setting, addresses: Addresses }

data PlanFile is Json {
  zone: Text,
  names: Names,
  also_gets_mail: List<Text> = [],
  orders: List<Text> = [],
  leave_behind: List<Text> = [],
  name_service: Setting,
  old_host: HostEntry,
  new_host: HostEntry,
  lookups: List<Setting>,
  short_ttl_seconds: Ttl = 300,
  earlier_ttl_seconds: Ttl = 0,
  margin_seconds: Seconds = 60,
  watch_seconds: Seconds = 1800,
  poll_seconds: PositiveSeconds = 60,
  patience_seconds: Seconds = 3600,
}

pub data Timing {
  short_ttl: Ttl,
  earlier_ttl: Ttl,    // the longest time of a record that was replaced just before the move
  margin: Duration,    // how long the name service may go on handing out a replaced record
  watch: Duration,     // the least time for which the new site is watched
  poll: Duration,      // the time between rounds
  patience: Duration,  // how long to keep trying when something is in the way
}

pub data Plan {
  goal: Goal,
  timing: Timing,
  lists: PageLists,
  name_service: web.Client,
  old_host: web.Client,
  new_host: web.Client,
  lookups: List<web.Client>,
}

fn refuse(message: Str) -> never {
  fail error.other("plan.json: {system.unquoted_line(message)}")
}

fn plain_names(names: [Text], domain: Str) -> List<Text> {
  plain = Set.of(names.map(zone.plain_name)).keys().sorted()
  for name in plain {
    if not zone.is_at_or_below(name, domain) { refuse("{name} isn't part of {domain}") }
  }

  plain
}

fn HostEntry.plain_addresses(self) -> List<Text> {
  Set.of(@addresses.map(address => "{address}")).keys().sorted()
}

fn PlanFile.goal(self) -> Goal {
  domain = zone.plain_name(@zone)
  (old_addresses, new_addresses) = (@old_host.plain_addresses(), @new_host.plain_addresses())
  if old_addresses.first_where(address => new_addresses.has(address)) is some(address) {
    refuse("{address} is listed for both hosts")
  }

  Goal {
    zone: domain,
    names: plain_names(@names, domain),
    old_addresses,
    new_addresses,
    also_gets_mail: plain_names(@also_gets_mail, domain),
  }
}

fn PlanFile.timing(self) -> Timing {
  Timing {
    short_ttl: @short_ttl_seconds,
    earlier_ttl: @earlier_ttl_seconds,
    margin: 1s * @margin_seconds,
    watch: 1s * @watch_seconds,
    poll: 1s * @poll_seconds,
    patience: 1s * @patience_seconds,
  }
}

// The zone hasn't been read yet, so a wildcard is taken to answer for every name below it.
fn may_move(goal: Goal, host: Str) -> Bool {
  goal.names.any(name => {
    name == host or (name.strip_prefix("*") is some(ending) and host.ends_with(ending))
  })
}

// A service that's reached by a moving name would turn into the new host at the switch.
fn url_of(setting: Setting, goal: Goal) -> Url {
  url = settings.parse_url(setting) else refuse("{setting} isn't an http or https address")
  if Url.raw_parts(url)?.host is some(host) and may_move(goal, zone.plain_name(host)) {
    refuse("{host} is one of the names that move, so reach that service by a name of its own")
  }

  url
}

fn client_of(setting: Setting, goal: Goal, token: Literal) -> web.Client {
  url = url_of(setting, goal)
  auth = if settings.has(token) { web.bearer_from_env(token, url) } else { none }
  web.Client { site: web.site(url), auth }
}

// Whether this is a page's name, with or without a slash after it.
fn is_usable(entry: Str) -> Bool {
  web.object_path("/pages/", entry.strip_suffix("/") else entry) is not none
}

pub fn load() -> Plan {
  file = settings.load(() => settings.read_json<PlanFile>("plan.json"))
  viewpoints = Set.of(file.lookups.map(lookup => lookup.trim_suffix("/").lower_ascii()))
  if viewpoints.size < 2 { refuse("lookups needs at least two different services") }
  if file.old_host.url.trim_suffix("/") == file.new_host.url.trim_suffix("/") {
    refuse("both hosts have the same url")
  }

  if file.orders.first_where(entry => not is_usable(entry)) is some(entry) {
    refuse("{entry} isn't a usable name for orders")
  }

  if file.leave_behind.first_where(entry => not is_usable(entry)) is some(entry) {
    refuse("{entry} isn't a usable name to leave behind")
  }

  goal = file.goal()
  Plan {
    goal,
    timing: file.timing(),
    lists: PageLists(file.orders, file.leave_behind),
    name_service: client_of(file.name_service, goal, "NAME_SERVICE_TOKEN"),
    old_host: client_of(file.old_host.url, goal, "OLD_HOST_TOKEN"),
    new_host: client_of(file.new_host.url, goal, "NEW_HOST_TOKEN"),
    lookups: file.lookups.map(lookup => web.Client { site: web.site(url_of(lookup, goal)) }),
  }
}

expect ["orders.csv", "orders/", "shop/orders 50%/"].all(entry => is_usable(entry))
expect not ["", "/", "/orders", "orders//", "../orders/", "a/./b"].any(entry => is_usable(entry))
