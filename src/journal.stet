// The state of a move, and the rules for what it may do next. It's saved before each change of
// records, so that a later run can carry on.
part returned_orders

import json { Json }
import ./books { Fingerprint, Fingerprints }
import ./lookups { Lead, Survey }
import ./mail
import ./memory { Memory }
import ./name_service { Snapshot }
import ./needs { Need }
import ./orders { Finding, Orders }
import ./page_lists { PageLists, Tally }
import ./pages/last_look { LastLook }
import ./patch
import ./stages { Goal, Obstacle, Stage, Stages }
import ./zone { Key, Ttl, Zone }

pub type Reason = asked | new_host_failed(Text)
pub Reason is Json

// The old host can be canceled if nothing needs it.
pub data Verdict is Json {
  at: Moment,
  needs: List<Need>,
  taken_down: List<Text> = [],
  orders: List<Finding> = [],
  left_behind: List<Tally> = [],
}

// Returns the lists that the plan had at the time.
pub fn Verdict.lists(self) -> PageLists {
  PageLists(@orders.map(finding => copy finding.entry), @left_behind.map(tally => copy tally.entry))
}

// An earlier release could leave orders behind, and the `current` lists may make orders of pages
// that were.
fn Verdict.may_have_missed_orders(self, current: PageLists) -> Bool {
  unused = @left_behind.filter(tally => tally.page_count == 0).map(tally => copy tally.entry)
  @orders.any(finding => finding.whereabouts is :some_left)
    or current.makes_orders_of(@lists().not_leaving_behind(Set.of(unused)))
}

pub type Course =
  | moving
  | watched  // The new site passed its watch, so from here on the owner may edit it.
  | moved(Verdict)
  | reverting(Reason)
  | reverted(Reason)

pub Course is Json

// A change that may have been sent. It can take effect for as long as the zone is at this version.
pub data Pending is Json { stage: Stage, version: Int, zone: Zone }

pub type Journal {
  pub readonly goal: Goal,
  pub readonly stages: Stages,
  pub readonly memory: Memory,
  // When a record from before the move was last handed out. An old journal doesn't say.
  pub readonly began_at: Moment = Moment.epoch(),
  // Until when an outside name that the zone points at may be remembered as leading to the old
  // host. That only holds up a verdict that it can be canceled.
  pub readonly outside_until: Moment? = none,
  pub readonly course: Course = :moving,
  pub readonly stage: Stage = :original,
  pub readonly pending: Pending? = none,
  // A stage whose change was in doubt, and was then found in part because someone had edited the
  // zone. A move makes that change again, and a revert undoes it.
  pub readonly partly_reached: Stage = :original,
  pub readonly has_tried_to_hold_mail: Bool = false,
  pub readonly switched_at: Moment? = none,
  // Someone else's edit may have sent visitors to the new host, or hidden a switch that did.
  pub readonly may_have_led_to_new_host: Bool = false,
  // The SHA-256 and the size of each page as it was last copied whole. An old journal has no sizes.
  pub readonly copied_digests: Map<Text, Text> = Map(),
  pub readonly copied_sizes: Map<Text, Size> = Map(),
  pub readonly is_revert_after_watch: Bool = false,  // An old journal doesn't say.
  pub readonly returned: Returned = Returned {},
  // If visitors may have reached the new host in an earlier attempt, the entries whose orders have
  // come back since.
  pub readonly returned_earlier: List<Text>? = none,
}
  // There's no verdict while an earlier record could be remembered, or a change is in doubt.
  claim if @course is :moved(verdict) {
    verdict.at >= @memory.forgotten_at and @stage is :settled and @pending is none
  }

  claim if @course is :moved(verdict)
      and verdict.needs.is_empty()
      and @outside_until is some(until) {
        verdict.at >= until
      }

  // A verdict only comes from `conclude`, and doesn't outlast the zone that it was about.
  claim every method except [conclude] {
    if @course is :moved(_) {
      @course == old @course and identical(@memory.published, old @memory.published)
    }
  }

  claim if @course is :reverted(_) { @stage is :original and @pending is none }
  claim if @course is :reverting(_) | :reverted(_) { @partly_reached is :original }

  // Only someone else's edit can take a record out of a revert's reach. The two methods that are
  // told what's published have claims of their own.
  claim every method except [observe, confirm] {
    every key: Key {
      if (old self).can_restore(key) { @can_restore(key) }
    }
  }

  // A wait is never cut short, and the original records are never forgotten.
  claim every method {
    @memory.forgotten_at >= old @memory.forgotten_at
      and @began_at == old @began_at
      and identical(@stages, old @stages)
  }

  // Only a look at the name service's clock lets a replaced version be forgotten.
  claim every method except [observe] {
    every version in (old @memory).replaced { @memory.keeps(version) }
  }

pub Journal is Json {
  is_saved = true
  copied_digests as "copied"
}

fn Journal.furthest(self) -> Stage { stages.later(@stage, @partly_reached) }

// Whether this record, or its absence, comes from a stage that a revert would undo or restore.
pub spec fn Journal.can_restore(self, key: Key) -> Bool {
  @stages.accounts_for(@memory.published, key, @furthest())
    and if @pending is some(pending) { @stages.accounts_for(pending.zone, key, pending.stage) }
}

// When a revert is over, each record that nobody else has edited is exactly as it was.
pub proof fn reverted_means_restored(state: Journal, key: Key) {
  require state.course is :reverted(_) and state.can_restore(key)
  claim state.memory.published.records.get(key) == state.stages.original.records.get(key)
}

// Begins a move. Whatever was replaced before it was last handed out at `since`. That's either
// known from an earlier attempt, or has a time of at most `earlier_ttl`.
pub fn Journal.new(
  take goal: Goal,
  take stages: Stages,
  since: Moment,
  earlier_ttl: Ttl = 0,
  attempt: Journal? = none,
) -> Journal {
  claim identical(result.memory.published, stages.original) and identical(result.stages, stages)
  claim result.course is :moving and every key: Key { result.can_restore(key) }
  claim result.began_at == since
  claim result.memory.forgotten_at >= since + Duration.from_seconds(earlier_ttl)
  claim if attempt is some(earlier) {
    result.memory.forgotten_at >= earlier.memory.forgotten_at
      and result.waits_out(earlier.memory.published, none, stages.original, since)
      and every version in earlier.memory.replaced { result.memory.keeps(version) }
  }

  var remembered = copy attempt?.memory else Memory(stages.original, since)
  remembered.observe(stages.original, since)
  remembered.allow_for(since, earlier_ttl)
  returned_earlier = if attempt is some(earlier) { earlier.entries_returned(goal) } else { none }
  Journal { goal, stages, memory: remembered, began_at: since, returned_earlier }
}

// What this round has found out. It all comes from after the time that's passed with it.
pub data Evidence { lookups_agree: Bool, pages_are_good: Bool }

pub type Step = wait | publish(Stage) | end_watch | conclude | finish_revert

// Returns the time before which the next step can't be taken, unless it's one that needn't wait.
pub fn Journal.due_at(self, watch: Duration) -> Moment {
  if @course is :moving and @stage is :switched | :settled and @switched_at is some(switched_at) {
    return max(@memory.forgotten_at, switched_at + watch)
  }

  @memory.forgotten_at
}

pub fn Journal.next_step(self, now: Moment, watch: Duration, evidence: Evidence) -> Step {
  spec is_forgotten = now >= @memory.forgotten_at and evidence.lookups_agree and @pending is none

  // A verdict, a switch or a change to mail's records waits for all that came before.
  claim if result is :conclude | :publish(:switched) { is_forgotten and evidence.pages_are_good }
  claim if result is :publish(:mail_held) and @stage is not :switched | :settled { is_forgotten }
  claim if result is :publish(:shortened) and @stage is not :original { is_forgotten }
  claim if result is :publish(:original) and @has_tried_to_hold_mail { is_forgotten }
  claim if result is :publish(:switched) { @course is :moving and @stage is :mail_held }
  claim if result is :conclude { @stage is :settled and @course is :watched }
  claim if result is :finish_revert { @stage is :original and @pending is none }

  // A revert sends visitors back at once, whatever is remembered and whoever is down.
  claim if @course is :reverting(_) and @stage is :switched | :settled and @pending is none {
    result == :publish(:mail_held)
  }

  // A move never waits for nothing.
  claim if @course is :moving
      and is_forgotten
      and evidence.pages_are_good
      and now >= @due_at(watch) {
    result is not :wait
  }

  // Nor does a revert, and each of its steps goes back.
  claim if @course is :reverting(_) and is_forgotten {
    result is :finish_revert or (result is :publish(target) and Int(target) < Int(@stage))
  }

  if @pending is not none { return :wait }

  is_due = now >= @due_at(watch) and evidence.lookups_agree
  is_ready = is_due and evidence.pages_are_good
  match (@course, @stage) {
    (:moving, :original) if evidence.lookups_agree => :publish(:shortened)
    (:moving, :shortened) if is_due => :publish(:mail_held)
    (:moving, :mail_held) if is_ready => :publish(:switched)
    (:moving, :switched) if is_ready => :publish(:settled)
    (:moving, :settled) if is_ready => :end_watch
    (:watched, :settled) if is_ready => :conclude
    (:reverting(_), :switched | :settled) => :publish(:mail_held)
    (:reverting(_), :mail_held) if is_due => :publish(:shortened)
    (:reverting(_), :shortened) if is_due or not @has_tried_to_hold_mail => :publish(:original)
    (:reverting(_), :original) => :finish_revert
    else => :wait
  }
}

pub type PageJob = nothing | copy_all | check_all | last_look

// The pages are copied during the long first wait, and again just before the switch.
pub fn Journal.page_job(self, now: Moment) -> PageJob {
  is_forgotten = now >= @memory.forgotten_at
  match (@course, @stage) {
    (:moving, :shortened) if @copied_digests.is_empty() => :copy_all
    (:moving, :mail_held) if is_forgotten => :copy_all
    (:moving, :switched | :settled) => :check_all
    (:watched, _) if is_forgotten => :last_look
    else => :nothing
  }
}

fn Journal.records_for(self, target: Stage, live: Zone) -> Zone {
  claim every key: Key {
    if @stages.accounts_for(live, key, stages.later(@furthest(), target)) {
      @stages.accounts_for(result, key, target)
    }
  }

  if Int(target) < Int(@furthest()) { return @stages.undo(live, @furthest(), target) }
  patch.apply(live, @stages.at(@stage), @stages.at(target))
}

// A change has to wait, as it could divert this name's mail until an earlier record is forgotten.
pub data TooSoon { mail_name: Text }

// Notes that a stage is about to be published, and returns the records to send. The zone may have
// been edited since the stages were worked out, so this checks the change again.
pub fn Journal.intend(edit self, target: Stage, version: Int) -> Zone {
  require @course is :moving | :reverting(_)
  claim if succeeds {
    mail.diverted_name(@memory.published, result, @goal.also_gets_mail) is none
      and @pending is some(pending)
      and pending.zone == result
  }

  // Mail reaches the same servers from any mix of the records before and after the change.
  claim if succeeds {
    every name: Text {
      if mail.gets_mail(@memory.published, @goal.also_gets_mail, name) {
        mail.senders_agree([@memory.published, result], name)
      }
    }
  }

  // If other versions may still be remembered, the change makes no difference to any sender.
  claim if succeeds and not @memory.replaced.is_empty() {
    versions = @memory.versions()
    every remembered in versions {
      every name: Text {
        if mail.gets_mail(remembered, @goal.also_gets_mail, name) {
          mail.senders_see_no_change(versions, @memory.published, result, name)
        }
      }
    }
  }

  records = @records_for(target, @memory.published)
  if mail.diverted_name(@memory.published, records, @goal.also_gets_mail) is some(name) {
    fail Obstacle.mail_diverted(name)
  }

  changed = zone.differences(@memory.published, records).map(key => key.name)
  if records.crowded_aliases().first_where(name => changed.has(name)) is some(name) {
    fail Obstacle.edited(name)
  }

  if target is :switched and @goal.unswitched_name(records) is some(name) {
    fail Obstacle.edited(name)
  }

  if not @memory.replaced.is_empty()
      and mail.affected_name(@memory.versions(), @memory.published, records, @goal.also_gets_mail)
        is some(mail_name) {
    fail TooSoon { mail_name }
  }

  @pending = Pending { stage: target, version, zone: records }
  if target is :mail_held { @has_tried_to_hold_mail = true }
  records
}

// Notes that the pending change didn't take effect, and now never can.
pub fn Journal.withdraw(edit self) { @pending = none }

// Whether all that's been replaced is waited for, from the time that it was seen to be. A change
// that was sent may have been published for a while, so the wait covers what it said too.
pub spec fn Journal.waits_out(
  self,
  before: Zone,
  sent: Pending?,
  live: Zone,
  since: Moment,
) -> Bool {
  memory.outlasts_records(before, live, since, @memory.forgotten_at)
    and if sent is some(change) {
      @memory.allows_for(before, change.zone, since)
        and @memory.allows_for(change.zone, live, since)
    } else {
      @memory.allows_for(before, live, since)
    }
}

// Notes that the pending change took effect.
pub fn Journal.confirm(edit self, live: Snapshot, margin: Duration) {
  claim identical(@memory.published, live.zone)
  claim @waits_out(old @memory.published, old @pending, live.zone, live.time + margin)

  claim every key: Key {
    if old @pending is some(sent) and @stages.accounts_for(live.zone, key, sent.stage) {
      @can_restore(key)
    }
  }

  pending = copy @pending else panic("only a change that was intended is confirmed")
  @memory.observe(pending.zone, live.time + margin)
  @memory.observe(live.zone, live.time + margin)
  @stage = pending.stage
  @partly_reached = :original
  if pending.stage is :switched { @switched_at = live.time }
  @pending = none
}

// Whether this record is as it was last seen, or as a change that's no longer in doubt would have
// it.
pub spec fn Journal.is_unedited(self, live: Snapshot, key: Key) -> Bool {
  record = live.zone.records.get(key)
  record == @memory.published.records.get(key)
    or (@pending is some(sent)
      and sent.version != live.version
      and record == sent.zone.records.get(key))
}

// Returns the records that someone else has added, changed or removed since the zone was last seen.
pub fn Journal.edits_in(self, live: Snapshot) -> List<Key> {
  claim every key: Key { @is_unedited(live, key) or result.has(key) }
  claim every key in result { @pending is not none or not @is_unedited(live, key) }

  // The move's own change is never among them, even if its reply was lost.
  claim if @pending is some(sent) and sent.version != live.version {
    every key in result { live.zone.records.get(key) != sent.zone.records.get(key) }
  }

  changed = zone.differences(@memory.published, live.zone)
  sent = @pending else return changed
  if sent.version == live.version { return changed }

  // A change arrives whole. So if part of it is there, and another version has followed, someone
  // has undone the rest.
  edits = changed.filter(key => live.zone.records.get(key) != sent.zone.records.get(key))
  has_arrived = edits.size < changed.size and i128(live.version) - sent.version > 1
  if has_arrived { zone.differences(sent.zone, live.zone) } else { edits }
}

// Whether any record that a change is about is no longer as it was before the change.
fn has_any_of(live: Zone, before: Zone, sent: Zone) -> Bool {
  claim if not result {
    every key: Key {
      before.records.get(key) == sent.records.get(key)
        or before.records.get(key) == live.records.get(key)
    }
  }

  zone.differences(before, sent).any(key => live.records.get(key) != before.records.get(key))
}

// Takes in the zone as it's been found. That settles a change in doubt if the version has moved on,
// and any edit by someone else is waited out like one of ours.
pub fn Journal.observe(edit self, live: Snapshot, margin: Duration) {
  claim identical(@memory.published, live.zone)

  // A change stays in doubt for as long as it could still arrive, and is waited for after that.
  claim if (old @pending)?.version == live.version {
    identical(@pending, old @pending)
      and @waits_out(old @memory.published, none, live.zone, live.time + margin)
  } else {
    @pending is none
      and @waits_out(old @memory.published, old @pending, live.zone, live.time + margin)
  }

  claim every version in (old @memory).replaced {
    live.time >= version.until or @memory.keeps(version)
  }

  claim every key: Key {
    if (old self).can_restore(key) and (old self).is_unedited(live, key) { @can_restore(key) }
  }

  if @course is :moved(_) { @course = :watched }
  @memory.forget(live.time)

  may_hide_switch =
    @pending is some(sent) and sent.stage is :switched and i128(live.version) - sent.version > 1
  if may_hide_switch or @goal.leads_to_new_host(live.zone) { @may_have_led_to_new_host = true }

  if copy @pending is some(pending) and pending.version != live.version {
    if @records_for(pending.stage, live.zone) == live.zone { return @confirm(live, margin) }

    // It may have been published for a while, and then edited.
    if has_any_of(live.zone, @memory.published, pending.zone) {
      reached = stages.later(@furthest(), pending.stage)
      if @course is :reverting(_) { @stage = reached } else { @partly_reached = reached }
      if pending.stage is :switched { @switched_at = live.time }
    }

    @memory.observe(pending.zone, live.time + margin)
    @pending = none
  }

  @memory.observe(live.zone, live.time + margin)
}

// Allows for a record from before the move that the plan didn't tell of at first. If that makes
// the wait longer, it takes back any verdict.
pub fn Journal.lengthen_earlier(edit self, ttl: Ttl) {
  claim @memory.forgotten_at >= @began_at + Duration.from_seconds(ttl)
  claim @course is not :moved(_) or identical(self, old self)

  if @memory.forgotten_at >= @began_at + Duration.from_seconds(ttl) { return }
  if @course is :moved(_) { @course = :watched }
  @memory.allow_for(@began_at, ttl)
}

// Takes back a verdict that gives up the old host, if an order may be only there.
pub fn Journal.reconsider(edit self, lists: PageLists) {
  claim @course is not :moved(_) or identical(self, old self)

  :moved(verdict) = @course else return
  if verdict.needs.is_empty() and verdict.may_have_missed_orders(lists) { @course = :watched }
}

// Believes the times that the lookup services showed, where they're longer than the zone's.
pub fn Journal.allow_for_lookups(edit self, since: Moment, survey: Survey) {
  require @course is not :moved(_)
  claim if survey.outdated_ttl > 0 {
    @memory.forgotten_at >= since + Duration.from_seconds(survey.outdated_ttl)
  }

  // Before the first change, even the right answer with a long time tells of an earlier record.
  claim if survey.unexplained_ttl > 0 {
    until = since + Duration.from_seconds(survey.unexplained_ttl)
    @memory.shown_until >= until
      and if @course is :moving and @stage is :original { @memory.forgotten_at >= until }
  }

  if survey.outdated_ttl > 0 { @memory.allow_for(since, survey.outdated_ttl) }
  if survey.unexplained_ttl == 0 { return }

  @memory.note_shown(since, survey.unexplained_ttl)
  if @course is :moving and @stage is :original { @memory.allow_for(since, survey.unexplained_ttl) }
}

pub fn Journal.note_outside(edit self, until: Moment?) {
  require @course is not :moved(_)

  @outside_until = until
}

pub fn Journal.waits_for_outside(self, now: Moment) -> Bool {
  @outside_until is some(until) and now < until
}

// Returns the outside names that the verdict, if there's one, found at the old host.
pub fn Journal.outside_needs(self) -> List<Text> {
  :moved(verdict) = @course else return []
  verdict.needs.filter_map(need => match need {
    :mail(name) | :name(name) if @memory.published.is_outside(name) => copy name
    else => none
  })
}

pub fn Journal.fingerprints(self) -> Fingerprints {
  Map.of_pairs(@copied_digests.map((name, digest) => {
    (copy name, Fingerprint { digest, size: @copied_sizes.get(name) })
  }))
}

pub fn Journal.note_copy(edit self, copied: Fingerprints) {
  @copied_digests.clear()
  @copied_sizes.clear()
  @note_carried(copied)
}

pub fn Journal.note_carried(edit self, carried: Fingerprints) {
  for name, page in carried {
    @copied_digests[name] = page.digest
    if page.size is some(size) { @copied_sizes[name] = size }
  }
}

pub fn Journal.end_watch(edit self) { @course = :watched }

// Whether all that needs the old host is what's remembered of an outside name.
pub fn Journal.is_too_soon_to_cancel(self, now: Moment, leads: [Lead], look: LastLook) -> Bool {
  claim if result { @waits_for_outside(now) }

  @waits_for_outside(now) and needs.find(@memory.published, @goal, leads, look).is_empty()
}

pub fn Journal.conclude(edit self, now: Moment, leads: [Lead], look: LastLook) {
  require now >= @memory.forgotten_at
    and @course is :watched
    and @stage is :settled
    and @pending is none
  require not @is_too_soon_to_cancel(now, leads, look)
  claim @course is :moved(_)
  claim if @course is :moved(verdict) {
    verdict.at == now
      and verdict.taken_down == look.taken_down
      and verdict.orders == look.orders
      and verdict.left_behind == look.left_behind
      and if verdict.needs.is_empty() {
        needs.names_at_old_host(@memory.published, @goal.old_addresses, leads).is_empty()
          and look.clashes.is_empty()
          and look.missing.is_empty()
      }
  }

  @course = :moved(Verdict {
    at: now,
    needs: needs.find(@memory.published, @goal, leads, look),
    taken_down: look.taken_down,
    orders: look.orders,
    left_behind: look.left_behind,
  })
}

// Whether the published records may send visitors to the new host.
pub fn Journal.may_be_switched(self) -> Bool {
  @furthest() is :switched | :settled or (@pending is some(pending) and pending.stage is :switched)
}

// A revert that has already begun keeps its reason.
pub fn Journal.begin_revert(edit self, take reason: Reason) {
  if @course is :moving | :watched | :moved(_) {
    @is_revert_after_watch = @course is not :moving
    @stage = @furthest()
    @partly_reached = :original
    @course = :reverting(reason)
  }
}

// Goes back to a revert's last step, so that the zone is read and waited for again.
pub fn Journal.reopen_revert(edit self) {
  if @course is :reverted(reason) { @course = :reverting(reason) }
}

pub fn Journal.finish_revert(edit self) {
  require @stage is :original and @pending is none

  if @course is :reverting(reason) { @course = :reverted(reason) }
}
