// What the owner reads.
import io
import printf
import ./journal { Journal }
import ./memory { Memory }
import ./needs { Need }
import ./mail
import ./orders { Finding }
import ./page_lists { Tally }
import ./pages/last_look { LastLook }
import ./plan { Timing }
import ./stages { Goal, Obstacle, Stage, Stages }
import ./zone { Key, Record, Zone }

// Records and page names are other people's text, so they mustn't control the terminal.
pub fn print_lines(lines: [Text]) {
  for line in lines { Console.print(printf.replace_control_chars(line)) }
}

pub fn print_progress(messages: [Text]) {
  print_lines(messages.map(message => "{time(Clock.now())}  {message}"))
}

pub fn print_cannot_bring_back(reason: Str) {
  io.print_error("moving-day: can't bring orders back: {printf.replace_control_chars(reason)}")
}

// Rounds up to a second, as in "2027-01-07 20:34:00 UTC".
pub fn time(moment: Moment) -> Text {
  "{"{moment.round_up(1s)}".first_bytes(19).replace("T", " ")} UTC"
}

// Rounds up to two units, as in "1 hour 5 minutes", so that a wait never sounds shorter than it is.
pub fn span(time: Duration) -> Text {
  seconds = time.round_up(1s).seconds()
  if seconds < 120 { return seconds.with_noun("second", "seconds") }

  minutes = seconds.ceil_div(60)
  var parts = List<Text>()
  if minutes >= 60 { parts.push((minutes / 60).with_noun("hour", "hours")) }
  if minutes % 60 > 0 { parts.push((minutes % 60).with_noun("minute", "minutes")) }
  parts.join(" ")
}

pub fn obstacle(found: Obstacle) -> Text {
  match found {
    :no_address(name) => "{name} has no address record of its own to move"
    :not_at_old_host(name, address) =>
      "{name} leads to {address}, which the plan doesn't list for the old host"
    :outside_alias(server) => "the mail server {server} is an alias of the site, so point its MX record at a name that isn't"
    :crowded_alias(name) => "{name} has other records beside its CNAME, so remove it or them"
    :flattened(name, kind) =>
      "the {kind} record of {name} would follow the site, so replace it by a CNAME or an address"
    :edited(name) =>
      "someone has edited the records of {name}, so undo that edit, or revert and start again"
    :mail_diverted(name) => "mail for {name} could reach another server, so give it an MX record that doesn't depend on the site"
    :mail_policy(name) => "mail for {name} has an MTA-STS policy, so first give its server a name of its own, in the MX record, the policy and the certificate"
    :already_live(name) => "{name} already leads to the new host, whose pages may be live"
  }
}

fn contents(record: read Record?, shows_ttl: Bool) -> Text {
  found = record else return "(none)"
  values = found.values.join(", ")
  if shows_ttl { "{values} (remembered for {span(1s * found.ttl)})" } else { values }
}

// A line with other people's text at its start is indented, so it can't be taken for advice.
spec fn are_indented(lines: [Text]) -> Bool {
  every line in lines { line.starts_with("  ") }
}

fn in_order(keys: [Key]) -> List<Key> { keys.sorted_by(key => (key.name[..], key.kind[..])) }

// Returns a line for each record that differs.
fn changes(before: Zone, after: Zone) -> List<Text> {
  claim are_indented(result) and result.is_empty() == zone.differences(before, after).is_empty()

  in_order(zone.differences(before, after)).map(key => {
    was: read Record? = before.records.get(key)
    now: read Record? = after.records.get(key)
    shows_ttl = was is some(first) and now is some(second) and first.ttl != second.ttl
    "  {key.name} {key.kind}: {contents(was, shows_ttl)} -> {contents(now, shows_ttl)}"
  })
}

fn mail_lines(records: Zone, goal: Goal) -> List<Text> {
  claim are_indented(result)

  mail.names(records, goal.also_gets_mail).filter_map(name => {
    servers = mail.servers(records, name)
    is_alias = records.alias_target(name) is not none
    if servers.is_empty() or is_alias { none } else { "  {name}: {servers.join(", ")}" }
  })
}

fn page_lines(names: [Text]) -> List<Text> {
  claim are_indented(result) and result.size == names.size
  claim every at, name in names { result[at].ends_with(name) }

  names.map(name => "  {name}")
}

// The orders were being gathered at the host `to`, from the other one.
fn order_lines(findings: [Finding], from: Str, to: Str) -> List<Text> {
  claim are_indented(result) and result.size == findings.size

  findings.map(finding => match finding.whereabouts {
    :nowhere => "  {finding.entry}: at neither host"
    :gathered => "  {finding.entry}: all at the {to} host"
    :some_left => "  {finding.entry}: some may be left at the {from} host"
  })
}

fn tally_lines(tallies: [Tally]) -> List<Text> {
  claim are_indented(result) and result.size == tallies.size

  tallies.map(tally => "  {tally.entry}: {tally.page_count.with_noun("page", "pages")}")
}

fn section(title: Str, lines: [Text]) -> List<Text> {
  if lines.is_empty() { [] } else { [title] + lines }
}

// Returns how long a move takes if nothing holds it up.
fn least_time(steps: Stages, timing: Timing) -> Duration {
  start = Moment.epoch()
  var remembered = Memory(steps.original, start + timing.margin + 1s * timing.earlier_ttl)
  var now = start
  for stage in Stage.all[1..] {
    remembered.observe(steps.at(stage), now + timing.margin)
    now = max(remembered.forgotten_at, if stage is :switched { now + timing.watch } else { now })
  }

  now - start
}

// Says what a move would do.
pub fn preview(steps: Stages, goal: Goal, timing: Timing) -> List<Text> {
  ["Moving {goal.names.join(", ")} would take these steps. Nothing has been changed."]
    + section("Shorten the times, and wait:", changes(steps.original, steps.shortened))
    + section(
      "Keep mail and other names where they are:",
      changes(steps.shortened, steps.mail_held),
    )
    + section("Copy and check the pages, then switch:", changes(steps.mail_held, steps.switched))
    + section("Watch the new site, then restore the times:", changes(steps.switched, steps.settled))
    + section("Mail keeps reaching the same servers:", mail_lines(steps.settled, goal))
    + section(
      "The old host will still be needed:",
      needs.find(steps.settled, goal, [], LastLook {}).map(need_line),
    )
    + ["The move takes at least {span(least_time(steps, timing))}."]
}

pub fn progress(state: Journal) -> Text {
  claim not is_go_ahead(result) and not says_restored([result])

  if state.course is :reverting(_) {
    return match state.stage {
      :switched | :settled => "Reverting. The site's names still lead to the new host."
      :mail_held => "Reverting. The site's names lead to the old host."
      :shortened => "Reverting. Only the records' times and mail's spare names are left to undo."
      :original => "Reverting. The last change has been undone."
    }
  }

  match state.stage {
    :original => "No record has been changed yet."
    :shortened => "The records' times are shortened. Visitors still go to the old host."
    :mail_held => "Mail doesn't depend on the site's names. Visitors still go to the old host."
    :switched => "The site's names now lead to the new host."
    :settled => "The site's names lead to the new host, and their times are back to normal."
  }
}

pub fn waiting(until: Moment, is_watching: Bool) -> Text {
  if is_watching { return "Watching the new site until {time(until)}." }
  "Waiting until {time(until)}, for earlier records to be forgotten."
}

pub fn edited(keys: [Key]) -> List<Text> {
  in_order(keys).map(key => {
    "{key.name} {key.kind} was edited by someone else, which has to be waited out."
  })
}

pub const replaced_pages: Text =
  "Pages that were overwritten at the new host are in progress/replaced/, so look there for orders."

fn need_line(need: Need) -> Text {
  claim result.starts_with("  ")

  match need {
    :mail(server) => "  Your mail server, {server}, is on it."
    :name(name) => "  {name} still leads to it."
    :page(page) => "  {page} has changed at both hosts. Merge the two, and remove the old host's."
    :missing_page(page) =>
      "  {page} is missing from the new host. Put it back, or remove the old host's."
  }
}

pub spec fn is_go_ahead(line: Text) -> Bool { line.starts_with("The old host can be canceled") }

pub spec fn says_cancel(lines: [Text]) -> Bool {
  any line in lines { is_go_ahead(line) }
}

spec fn says_restored(lines: [Text]) -> Bool { lines.has("Every record is exactly as it was.") }

fn headline(goal: Goal, page_count: Size) -> Text {
  claim not is_go_ahead(result) and not says_restored([result])

  "Moved {goal.names.join(", ")}, with {page_count.with_noun("page", "pages")}."
}

fn advice(verdict: journal.Verdict) -> List<Text> {
  claim says_cancel(result) == verdict.needs.is_empty()
  claim not says_restored(result)

  if verdict.needs.is_empty() {
    [
      "The old host can be canceled. Every earlier record was forgotten by {time(verdict.at)}.",
      "If your mail or your domain is on the same bill, cancel only the web hosting.",
    ]
  } else {
    section("Don't cancel the old host yet:", verdict.needs.map(need_line))
      + ["When you've dealt with that, run `moving-day move` again."]
  }
}

fn moved(state: Journal, verdict: journal.Verdict) -> List<Text> {
  claim says_cancel(result) == verdict.needs.is_empty()
  claim not says_restored(result)
  claim every line in page_lines(verdict.taken_down) { result.has(line) }

  (goal, published) = (state.goal, state.memory.published)

  // A page may have been copied before it was left behind.
  [headline(goal, verdict.lists().to_move(state.copied_digests.keys()).size)]
    + section("Records that changed:", changes(state.stages.original, published))
    + section("Mail goes to:", mail_lines(published, goal))
    + section("Orders:", order_lines(verdict.orders, from: "old", to: "new"))
    + section(
      "Taken down at the old host, but still at the new one:",
      page_lines(verdict.taken_down),
    )
    + section("Left behind, as you asked:", tally_lines(verdict.left_behind))
    + advice(verdict)
}

fn reverted(state: Journal, reason: journal.Reason) -> List<Text> {
  claim not says_cancel(result)
  claim says_restored(result)
    == zone.differences(state.stages.original, state.memory.published).is_empty()

  var lines: List<Text> = [
    match reason {
      :asked => "The move was reverted, as you asked."
      :new_host_failed(failure) => "The move was reverted, because the new host failed: {failure}."
    },
  ]

  prove lines[0][4] == 'm' and not is_go_ahead(lines[0])

  edits = changes(state.stages.original, state.memory.published)
  if edits.is_empty() { lines.push("Every record is exactly as it was.") }
  lines.append(section("Every record is as it was, but for these edits by someone else:", edits))
  lines.append(section("Orders:", order_lines(state.returned.findings, from: "new", to: "old")))
  if state.returned.findings.is_empty() and state.switched_at is some(since) {
    lines.push("Visitors reached the new host from {time(since)}, so look there for orders.")
  }

  if not state.has_orders_left() { return lines + ["Keep the old host."] }

  lines
    + section("Merge these by hand, and remove the new host's:", page_lines(state.returned.by_hand))
    + ["Keep both hosts, and run `moving-day revert` again."]
}

// Says what has moved, and whether the old host can be canceled.
pub fn summary(state: Journal) -> List<Text> {
  claim says_cancel(result) == (state.course is :moved(verdict) and verdict.needs.is_empty())

  // The owner is never told to cancel while an earlier record could be remembered.
  claim if says_cancel(result) {
    state.course is :moved(verdict)
      and verdict.at >= state.memory.forgotten_at
      and not state.waits_for_outside(verdict.at)
      and state.pending is none
  }

  claim if says_restored(result) {
    every key: Key {
      state.memory.published.records.get(key) == state.stages.original.records.get(key)
    }
  }

  claim if state.course is :moved(verdict) {
    every line in page_lines(verdict.taken_down) { result.has(line) }
  }

  if state.course is :moved(verdict) { return moved(state, verdict) }
  if state.course is :reverted(reason) { return reverted(state, reason) }
  unfinished(state)
}

fn unfinished(state: Journal) -> List<Text> {
  claim not says_cancel(result) and not says_restored(result)

  var lines: List<Text> = [progress(state)]
  if state.pending is not none {
    lines.push("The next change may have been made too, as the name service hasn't confirmed it.")
  }

  until = max(state.memory.forgotten_at, state.outside_until else state.memory.forgotten_at)
  lines
    + section(
      "Records that have changed so far:",
      changes(state.stages.original, state.memory.published),
    )
    + ["Keep the old host. Earlier records can be remembered until {time(until)}."]
}

expect span(1s) == "1 second" and span(119.5s) == "2 minutes"
expect span(24h) == "24 hours" and span(1h + 1s) == "1 hour 1 minute"
