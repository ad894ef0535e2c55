import ./report
import ./samples { Entry, Name, domain, generated_zone, goal_of, new_address, shop, zone_of }

fn stages_of(lines: [Str]) -> Stages { prepare(zone_of(lines), goal_of(["@", "www"]), 300) }

test "only the address changes when mail is elsewhere" {
  stages = prepare(zone_of(shop.map(line => line[..])), goal_of(["@", "www"]), 300)
  rest = shop[1..].map(line => line[..])
  expect stages.shortened == zone_of(["@ A 300 OLD"] + rest)
  expect stages.mail_held == stages.shortened
  expect stages.switched == zone_of(["@ A 300 NEW"] + rest)
  expect stages.settled == zone_of(["@ A 86400 NEW"] + rest)
}

test "a mail server known by a moving name gets a name of its own, before it's used" {
  stages = stages_of(["@ A 900 OLD", "www CNAME 900 @", "@ MX 7200 10 @, 20 mx.post.example."])
  expect stages.shortened == zone_of([
    "@ A 300 OLD",
    "www CNAME 900 @",
    "@ MX 300 10 @, 20 mx.post.example.",
    "mail-stays A 300 OLD",
  ])
  expect stages.settled == zone_of([
    "@ A 900 NEW",
    "www CNAME 900 @",
    "@ MX 7200 10 mail-stays, 20 mx.post.example.",
    "mail-stays A 900 OLD",
  ])
}

test "an MX value with a tab in it is held like any other" {
  var original = zone_of(["@ A 900 OLD"])
  original.put(Record { name: domain, kind: "MX", ttl: 900, values: ["10\t{domain}"] })
  expect prepare(original, goal_of(["@"]), 300).settled.get(domain, "MX")?.values
    == ["10 mail-stays.{domain}"]
}

test "an alias that isn't moving keeps its name and its server" {
  stages = stages_of(["@ A 900 OLD", "www CNAME 900 @", "@ MX 60 10 mail", "mail CNAME 60 www"])
  expect stages.settled == zone_of([
    "@ A 900 NEW",
    "www CNAME 900 @",
    "@ MX 60 10 mail",
    "mail A 900 OLD",
    "mail MX 60 10 mail",
  ])
}

test "mail's new name is one that nothing uses or points at" {
  stages =
    stages_of(["@ A 60 OLD", "www A 60 OLD", each("x CNAME 60 mail-stays", "mail-stays TXT 60 hi")])
  expect mail.servers(stages.settled, domain) == ["mail-stays-2.shop.example"]
}

test "mail's new name isn't one that a moving alias pointed at" {
  stages = stages_of(["@ A 60 OLD", "www CNAME 60 mail-stays", "* A 60 OLD", "* MX 60 10 mail"])
  expect mail.servers(stages.settled, domain) == ["mail-stays-2.shop.example"]
}

test "a domain with no MX record gets one" {
  expect stages_of(["@ A 900 OLD", "www A 60 OLD"]).settled
    == zone_of(["@ A 900 NEW", "www A 60 NEW", "@ MX 900 0 mail-stays", "mail-stays A 900 OLD"])
}

test "an IPv6 address and an alias of the old host's own name don't stay behind" {
  stages = stages_of([
    "@ A 900 OLD",
    "@ AAAA 900 2001:DB8:0::1",
    "www CNAME 60 web.oldhost.example.",
    "@ MX 60 0 .",
  ])
  expect stages.settled == zone_of(["@ A 900 NEW", "www A 60 NEW", "@ MX 60 0 ."])
}

test "a name that isn't at the old host is refused" {
  expect stages_of(["@ A 60 OLD", "www A 60 203.0.113.9"]) fails Obstacle.not_at_old_host(
    "www.shop.example",
    "203.0.113.9",
  )
  expect stages_of([
    "@ A 60 OLD",
    each("www TXT 60 hi", "www CNAME 60 www", "* A 60 OLD"),
  ]) fails Obstacle.no_address("www.shop.example")
}

test "a move is refused if someone else decides where a moving name's mail goes" {
  goal = Goal { ..goal_of(["www"]), also_gets_mail: ["www.shop.example"] }
  expect prepare(
    zone_of(["www CNAME 60 web.oldhost.example."]),
    goal,
    300,
  ) fails Obstacle.mail_diverted("www.shop.example")
}

test "a policy for www only counts if www leads to one of the zone's MX records" {
  rest: List<Str> = ["@ A 60 OLD", "_mta-sts.www TXT 60 v=STSv1"]
  expect stages_of(rest + ["@ MX 60 10 @", "www CNAME 60 @"]) fails Obstacle.mail_policy(
    "www.{domain}"
  )
  _ = stages_of(rest + ["www CNAME 60 @"])
  _ = stages_of(rest + ["@ MX 60 10 @", each("www A 60 OLD", "www CNAME 60 mx.post.example.")])
}

test "any zone's mail can be held, and only the listed names move" (
  entries: List<(Name, Entry, u16)>,
  names_choice: u8,
) {
  original = generated_zone(entries)
  choices: List<List<Str>> = [["@", "www"], ["@"], ["www"], ["@", "www", "mail"], ["@", "www", "*"]]
  goal = goal_of(choices[names_choice % 5])
  stages = prepare(original, goal, 300) catch obstacle {
    expect obstacle is not :mail_diverted(_)
    return
  }

  for stage in Stage.all { expect stages.at(stage).crowded_aliases().is_empty() }
  for name in Name.all.map(each => samples.full_name(each.text)) {
    // If this name is free, the move may give it to the mail server.
    if name == "mail-stays.{domain}" and not original.has_name(name) { continue }

    if goal.moves(original, name) {
      expect stages.settled.answer(name, "A") == :values([new_address])
      expect stages.settled.answer(name, "AAAA") == :values([])
    } else {
      for kind in address_kinds {
        expect stages.settled.answer(name, kind) == original.answer(name, kind)
      }
    }
  }
}

// The kinds of record that name a server, with what comes before and after the name.
table Pointer | kind: Str | before: Str | after: Str {
  service     | "SRV"     | "0 1 993 "  | ""
  name_server | "NS"      | ""          | ""
  https       | "HTTPS"   | "1 "        | " alpn=h2"
  binding     | "SVCB"    | "0 "        | ""
  alias       | "ALIAS"   | ""          | ""
  aname       | "ANAME"   | ""          | ""
}

type FewEntries = List<(Name, Entry, u16)> where it.size <= 5

test "a record of any kind that isn't the site's keeps leading to the same addresses" (
  entries: FewEntries,
  pointer: Pointer,
  target: Name,
  is_at_top: Bool,
) {
  var original = generated_zone(entries)
  goal = goal_of(["@", "www"])
  _ = prepare(original, goal, 300) catch _ { return }

  (name, server) =
    (samples.full_name(if is_at_top { "@" } else { "x" }), samples.full_name(target.text))
  value = "{pointer.before}{server}{pointer.after}"
  original.put(Record { name, kind: pointer.kind, ttl: 900, values: [value] })
  steps = prepare(original, goal, 300) catch _ {
    // The name service looks these up itself, so they can't be held.
    expect pointer is :alias | :aname and goal.moves(original, server)
    return
  }

  for stage in Stage.all {
    for key, record in steps.at(stage).records {
      if key.kind != pointer.kind { continue }

      // These say where the site itself is.
      if pointer is :https | :binding and goal.names.has(key.name) {
        expect record.values == [value]
        continue
      }

      expect record.values[0].starts_with(pointer.before)
        and record.values[0].ends_with(pointer.after)
      held = record.values[0].trim_prefix(pointer.before).trim_suffix(pointer.after)
      for kind in address_kinds {
        expect steps.at(stage).answer(zone.plain_name(held), kind)
          == original.answer(zone.plain_name(server), kind)
      }
    }
  }
}

data Spelling { gap: Gap, is_padded: Bool, is_in_capitals: Bool, has_final_dot: Bool }

table Gap | text: Str {
  space   | " "
  spaces  | "   "
  tab     | "\t"
  both    | "\t "
}

fn Spelling.of(self, value: Str) -> Text {
  var spelled = value.trim_suffix(".").words().list().join(@gap.text)
  if @is_in_capitals { spelled = spelled.upper_ascii() }
  if @has_final_dot { spelled += "." }
  if @is_padded { "{@gap.text}{spelled}{@gap.text}" } else { spelled }
}

// Returns what each stage of a move means, or none if the move is refused.
fn meaning_of_move(original: Zone) -> List<Map<Key, List<Text>>>? {
  steps = prepare(original, goal_of(["@", "www"]), 300) catch _ { return none }
  Stage.all.map(stage => {
    Map.of(steps.at(stage).records.values(), record => (record.key(), record.plain_values()))
  })
}

test "how a value is spelled makes no difference to any stage" (
  entries: List<(Name, Entry, u16)>,
  spelling: Spelling,
) {
  tidy = generated_zone(entries)
  var untidy = copy tidy
  for key, record in tidy.records {
    if key.kind is "CNAME" | "MX" {
      untidy.put(Record { ..record, values: record.values.map(value => spelling.of(value)) })
    }
  }

  expect meaning_of_move(untidy) == meaning_of_move(tidy)
}

// A model of a sender, which shares no logic with the program. Each bit of `choices` says whether
// one step of a lookup is answered from before a change or after it.
data Sender { before: Zone, after: Zone, choices: u64 = 0 }

fn Sender.look_up(edit self, name: Str, kind: Str) -> List<Text> {
  var asked: Text = name.trim_suffix(".")
  for _ in 0..10 {
    if not asked.ends_with(domain) { return ["outside {asked}"] }

    all = if @choices % 2 == 0 { @before.records.values() } else { @after.records.values() }
    @choices /= 2
    owner = if all.any(record => record.name == asked) { copy asked } else { "*.{domain}" }
    records = all.filter(record => record.name == owner)
    alias = records.first_where(record => record.kind == "CNAME")
      else return records
        .filter(record => record.kind == kind)
        .flat_map(record => copy record.values)

    asked = alias.values[0].trim_suffix(".")
  }

  ["endless"]
}

fn Sender.destinations(edit self, name: Str) -> List<Text> {
  var exchanges = @look_up(name, "MX"), found = List<Text>()
  if exchanges.is_empty() { exchanges = ["0 {name}"] }
  for exchange in exchanges {
    [preference, server] = exchange.words().list() else return copy exchanges
    found.push("{preference} {@look_up(server, "A")} {@look_up(server, "AAAA")}")
  }

  found
}

test "a sender with any mix of two neighboring stages reaches the original servers" (
  entries: List<(Name, Entry, u16)>,
  choices: u64,
) {
  original = generated_zone(entries)
  goal = Goal { ..goal_of(["@", "www"]), also_gets_mail: ["www.{domain}", "mail.{domain}"] }
  steps = prepare(original, goal, 300) catch _ { return }

  for name in [domain] + goal.also_gets_mail {
    var untouched = Sender { before: original, after: original }
    expected = untouched.destinations(name)
    for at in 1..Stage.all.size {
      var sender = Sender {
        before: steps.at(Stage.all[at - 1]),
        after: steps.at(Stage.all[at]),
        choices,
      }

      expect sender.destinations(name) == expected
    }
  }
}

// Returns the names that a sender checks against this name's MTA-STS policy.
fn server_names(records: Zone, name: Str) -> Set<Text> {
  var sender = Sender { before: records, after: records }
  exchanges = sender.look_up(name, "MX")
  if exchanges.is_empty() { return Set.of<Text>([name]) }
  Set.of(exchanges.map(exchange => Text(exchange.cut(' ').1 else exchange)))
}

table Policy | line: Str                       | counts: Bool {
  text       | "TXT 60 v=STSv1; id=1"          | true
  alias      | "CNAME 60 policy.post.example." | true
  address    | "A 60 203.0.113.9"              | false
}

test "a move is refused exactly when it would rename a server that a policy has to match" (
  entries: List<(Name, Entry, u16)>,
  policies: List<(Name, Policy)>,
  is_mail_listed: Bool,
) {
  original = generated_zone(entries)
  listed: List<Text> = if is_mail_listed { ["mail.{domain}"] } else { [] }
  goal = Goal { ..goal_of(["@", "www"]), also_gets_mail: listed }
  steps = prepare(original, goal, 300) catch _ { return }

  var with_policies = copy original, broken = List<Text>()
  for owner, policy in Map.of_pairs(policies) {
    // A policy's record would bring a name into being, and so hide it from the wildcard.
    name = samples.full_name(owner.text)
    if not original.has_name(name) { continue }

    with_policies.put(samples.record_of("_mta-sts.{name}. {policy.line}"))
    var sender = Sender { before: original, after: original }
    has_exchanger = sender.look_up(name, "MX").any(value => value[0].is_digit())
    gets_mail = name == domain or listed.has(name) or has_exchanger
    is_renamed =
      Stage.all.any(stage => server_names(steps.at(stage), name) != server_names(original, name))
    if policy.counts and gets_mail and is_renamed { broken.push(name) }
  }

  _ = prepare(with_policies, goal, 300) catch obstacle {
    expect broken.min() is some(first)
      and report.obstacle(obstacle).starts_with("mail for {first} has an MTA-STS policy")
    return
  }

  expect broken.is_empty()
}
