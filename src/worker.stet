// Carries out a move in rounds. Each reads the zone, then polls the lookup services and works on
// the pages at the same time, and then takes the step that the journal allows.
part outside_wait

import tasks
import ./books { Fingerprints }
import ./copies
import ./journal { Evidence, Journal, PageJob, Reason, TooSoon }
import ./lookups { Lead, Survey }
import ./mail
import ./name_service { Snapshot }
import ./pages/copying
import ./pages/hosts { Trouble }
import ./pages/last_look { LastLook }
import ./pages/watching
import ./plan { Plan }
import ./recovery
import ./report
import ./saving
import ./sightings
import ./stages { Obstacle, Stage }

// Something has been in the way for as long as the plan allows. A later run can carry on.
pub data Paused { reason: Text }

// A service is in the way, and may not be by the next round.
pub data Hindrance { reason: Text }

// A sleep doesn't count the time that a laptop is closed, so a long wait is made in pieces.
const longest_sleep = 15m

// The failed rounds needn't be in a row, but the count starts again at the switch.
const failures_to_revert = 3

type Worker {
  plan: Plan,
  journal: Journal,
  failures: Int = 0,
  counted_from: Moment? = none,   // the switch that those failures came after
  catches_up_at: Moment? = none,  // when the services that are behind were first expected to agree
  put_off_until: Moment? = none,  // when to try again for a verdict, as src/outside_wait.stet says
  last_said: Text = "",
}
  claim every method {
    @journal.memory.forgotten_at >= old @journal.memory.forgotten_at
      and @journal.began_at == old @journal.began_at
      and identical(@journal.stages, old @journal.stages)
  }

// Prints a line of progress, unless it's the same as the one before.
fn Worker.say(edit self, message: Str) {
  if message != @last_said { report.print_progress([message]) }
  @last_said = message
}

spec fn is_latest_reply(live: Snapshot) -> Bool {
  if name_service.replace called {
    last name_service.replace returned reply and identical(reply, live)
  } else {
    last name_service.read returned reply and identical(reply, live)
  }
}

// Reads the zone, and makes sure that no earlier change can still arrive.
fn Worker.read_zone(edit self) -> Snapshot {
  claim if succeeds {
    identical(@journal.memory.published, result.zone) and @journal.pending is none
  }

  claim if succeeds { is_latest_reply(result) }
  claim before Journal.observe(_, seen, margin) {
    is_latest_reply(seen) and margin == (old self).plan.timing.margin
  }

  // A change in doubt is only given up once the version has been raised, which changes no record.
  claim before Journal.withdraw(_) { name_service.replace returned _ }
  claim before name_service.replace(_, version, records) {
    last name_service.read returned found
      and version == found.version
      and identical(records, found.zone)
  }

  var live = name_service.read(@plan.name_service, @journal.goal.zone) catch e {
    fail Hindrance { reason: "can't read the name records: {e.operator_message()}" }
  }

  edits = @journal.edits_in(live)
  @journal.observe(live, @plan.timing.margin)
  if not edits.is_empty() {
    report.print_progress(report.edited(edits))
    @last_said = ""

    // The round may end in a refusal, and the next run mustn't take these edits for new ones.
    saving.save(@journal)
  }

  if @journal.pending is not none {
    // Publishing the same records again raises the version, so the change in doubt will be refused.
    live = name_service.replace(@plan.name_service, live.version, live.zone) catch e {
      fail Hindrance { reason: "can't change the name records: {e.operator_message()}" }
    }

    @journal.withdraw()
    @journal.observe(live, @plan.timing.margin)
  }

  live
}

fn Worker.publish(edit self, target: Stage, version: Int) {
  // Nothing is sent that a later run wouldn't know about, or that hasn't been checked.
  claim before name_service.replace(_, sent_version, records) {
    last Journal.intend returned checked
      and checked == records
      and sent_version == version
      and any saving.save(saved) returned _ {
        saved.pending is some(change) and change.zone == records and change.version == version
      }
  }

  // The journal is told what the name service said, and only drops a change that it refused.
  claim before Journal.confirm(_, seen, margin) {
    is_latest_reply(seen) and margin == (old self).plan.timing.margin
  }

  claim before Journal.withdraw(_) {
    any name_service.replace failed refusal { refusal.had_no_effect() }
  }

  records = @journal.intend(target, version) catch TooSoon(early) {
    fail Hindrance {
      reason: "mail for {early.mail_name} could reach another server until an earlier record is forgotten",
    }
  }

  saving.save(@journal)
  live = name_service.replace(@plan.name_service, version, records) catch e {
    if e.had_no_effect() { @journal.withdraw() }
    fail Hindrance { reason: "can't change the name records: {e.operator_message()}" }
  }

  @journal.confirm(live, @plan.timing.margin)
  @say(report.progress(@journal))
}

type PageResult = skipped | copied(Fingerprints) | checked | looked(LastLook) | failed(Trouble)

fn work_on_pages(given: Plan, job: PageJob, state: Journal) -> PageResult {
  // Every job goes by the lists that the plan has now.
  claim before copying.copy_all(_, _, _, lists, _) { identical(lists, given.lists) }
  claim before watching.check_all(_, _, lists) { identical(lists, given.lists) }
  claim before last_look.run(_, _, _, lists, _) { identical(lists, given.lists) }

  if job is :copy_all | :check_all {
    watching.check_addresses(given.new_host, state.goal.new_addresses)
  }

  // Either job replaces what the journal knows of the pages.
  if job is :copy_all | :last_look { _ = copies.complete_from_journal(state.copied_digests) }

  (old_host, new_host, lists) = (given.old_host, given.new_host, given.lists)
  match job {
    :nothing => :skipped
    :copy_all => {
      spares_orders = state.may_have_taken(lists.orders)
      :copied(copying.copy_all(old_host, new_host, state.fingerprints(), lists, spares_orders))
    }
    :check_all => {
      watching.check_all(new_host, state.fingerprints(), lists)
      :checked
    }
    :last_look => {
      copied = state.fingerprints()
      :looked(last_look.run(old_host, new_host, copied, lists, state.began_at))
    }
  }
}

fn Worker.note_pages(edit self, result: PageResult) {
  match result {
    :skipped | :checked => {}
    :copied(copied) => {
      @journal.note_copy(copied)
      count = @plan.lists.to_move(copied.keys()).size
      @say("Copied {count.with_noun("page", "pages")} to the new host, and checked each.")
    }
    :looked(look) => {
      @journal.note_carried(look.carried)
      for name, _ in look.carried {
        @say("Brought across {name}, which changed at the old host.")
      }
    }
    :failed(trouble) => fail Hindrance { reason: trouble.reason() }
  }
}

// Turns the move around, unless that would send visitors to an old host that's gone.
pub fn begin_revert(given: Plan, edit state: Journal, take reason: Reason) {
  if state.may_be_switched() {
    _ = hosts.list(given.old_host) catch e {
      fail Hindrance {
        reason: "can't go back, as the old host isn't serving: {e.operator_message()}",
      }
    }
  }

  state.begin_revert(reason)
  saving.save(state)
}

// Returns how long to wait before the next round.
fn Worker.note_failure(edit self, reason: Str) -> Duration {
  if @counted_from != @journal.switched_at { @failures = 0 }
  @counted_from = @journal.switched_at
  @failures += 1
  if @failures < failures_to_revert {
    @say("The new host failed a check ({@failures} of {failures_to_revert}): {reason}.")
    return @plan.timing.poll
  }

  begin_revert(@plan, edit @journal, :new_host_failed(reason))
  @say("The new host failed again, so the move is being reverted: {reason}.")
  0s
}

// An alias or an MX record in someone else's zone may lead mail to the site, and can't be held.
fn Worker.check_outside_mail(self, survey: Survey) {
  (goal, published) = (@journal.goal, @journal.memory.published)
  servers = mail.final_server_names(published, goal.also_gets_mail)
  for lead in survey.leads {
    match lead.to {
      :addresses(reply) => {
        leads_back = reply.via.any(name => goal.moves(published, name))
        if leads_back and servers.has(lead.name) { fail Obstacle.outside_alias(lead.name) }
      }
      :mail_servers(names) => if names.any(name => goal.moves(published, name)) {
        fail Obstacle.mail_diverted(lead.name)
      }
    }
  }
}

// The zone doesn't show the addresses of a name that's an outside alias, but the lookups do.
fn Worker.check_outside_addresses(self, survey: Survey) {
  for name in @journal.goal.names {
    end = @journal.memory.published.end_of_aliases(name) else continue
    for lead in survey.leads.filter(each => each.name == end) {
      :addresses(reply) = lead.to else continue
      if reply.values.first_where(each => not @journal.goal.old_addresses.has(each))
          is some(address) {
        fail Obstacle.not_at_old_host(name, address)
      }
    }
  }
}

// Polls the lookup services, and notes at once what they show of outside names. Also returns until
// when those have to be waited for.
fn Worker.look_around(self, live: Snapshot, started: MonotonicTime) -> (Survey, Moment?) {
  asked = lookups.questions(live.zone, @journal.stages.original, @journal.goal)
  survey = lookups.poll(@plan.lookups, live.zone, asked)

  // A name may have changed since the round `started`, and the name service told the time.
  since = live.time + (Clock.monotonic() - started) + @plan.timing.margin
  (survey, sightings.note(survey, live.zone, @journal.goal.old_addresses, since))
}

// Waits out the times that the lookup services showed, and notes when any that are behind should
// have caught up.
fn Worker.allow_for_lookups(edit self, now: Moment, survey: Survey) {
  @journal.allow_for_lookups(now + @plan.timing.margin, survey)

  // A service that's stuck makes the wait longer in every round, so it's held to the first time.
  @catches_up_at = if survey.outdated_ttl == 0 {
    none
  } else {
    @catches_up_at else @journal.due_at(@plan.timing.watch)
  }
}

// Returns how long to wait before the next round, unless a step is overdue.
fn Worker.wait(edit self, now: Moment, survey: Survey) -> Duration {
  due_at = @due_at()
  is_first_step = @journal.course is :moving and @journal.stage is :original
  if survey.objections.first() is some(reason)
      and (now >= (@catches_up_at else due_at) or is_first_step) {
    fail Hindrance { reason }
  }

  is_watching = @journal.page_job(now) is :check_all
  if now < due_at { @say(report.waiting(due_at, is_watching)) }
  (due_at - now).clamp(0s, if is_watching { @plan.timing.poll } else { longest_sleep })
}

// Whether the lookup services were asked about this zone, and none of them objected.
spec fn lookups_confirmed(live: Snapshot) -> Bool {
  any lookups.poll(_, published, _) returned survey {
    identical(published, live.zone) and survey.objections.is_empty()
  }
}

// Returns how long to wait before the next round.
fn Worker.round(edit self) -> Duration {
  // The evidence for a step is what this round found, and is gathered after its time was read.
  claim before lookups.poll(services, published, questions) {
    Worker.read_zone returned _
      and identical(services, (old self).plan.lookups)
      and any lookups.questions(about, _, goal) returned keys {
        identical(about, published) and goal == (old self).journal.goal and keys == questions
      }
  }

  claim before Journal.next_step(_, now, _, evidence) {
    last Worker.read_zone returned live
      and now == live.time
      and (not evidence.lookups_agree or lookups_confirmed(live))
      and (not evidence.pages_are_good
        or copying.copy_all returned _
        or watching.check_all returned _
        or last_look.run returned _)
  }

  // No step is chosen without waiting for an outdated answer that a service has just shown.
  claim before Journal.next_step(state, now, _, _) {
    every lookups.poll returned survey {
      survey.outdated_ttl == 0
        or state.memory.forgotten_at
          >= now + (old self).plan.timing.margin + Duration.from_seconds(survey.outdated_ttl)
    }
  }

  // A change is the step that the journal chose, and is made to the zone that it was checked
  // against.
  claim before Worker.publish(worker, target, version) {
    last Worker.read_zone returned live
      and version == live.version
      and identical(worker.journal.memory.published, live.zone)
      and last Journal.next_step returned step
      and step == :publish(target)
  }

  // Visitors are only switched just after the pages have been copied and the addresses checked.
  claim before Worker.publish(worker, target, _) {
    if target is :switched {
      last Worker.read_zone returned live
        and live.time >= worker.journal.memory.forgotten_at
        and lookups_confirmed(live)
        and watching.check_addresses returned _
        and copying.copy_all returned _
    }
  }

  // Late orders are brought across only once no visitor can still be sent to the old host.
  claim before work_on_pages(_, job, state) {
    job is not :last_look
      or (last Worker.read_zone returned live and live.time >= state.memory.forgotten_at)
  }

  // The verdict is about all that this round found, and a zone that was the same before the last
  // look and after it.
  claim before work_on_pages(_, _, _) { Worker.read_zone.calls.size == 1 }
  claim before Journal.conclude(state, now, leads, found) {
    Worker.read_zone.calls.size == 2
      and Worker.read_zone never failed
      and (every Worker.read_zone returned live { state.memory.published == live.zone })
      and (last Journal.next_step(_, due, _, _) returned _ and now == due)
      and (any lookups.poll(_, published, _) returned survey {
        published == state.memory.published
          and survey.objections.is_empty()
          and survey.leads == leads
      })
      and any last_look.run returned look { identical(look, found) }
  }

  // It waits for the outside names, with what this round showed of them.
  claim before Journal.conclude(state, _, leads, _) {
    any sightings.note(survey, _, _, _) returned until {
      survey.leads == leads and state.outside_until == until
    }
  }

  started = Clock.monotonic()
  live = @read_zone()
  job = @page_job(live.time)
  ((survey, outside_until), result) = tasks.all(
    () => @look_around(live, started),
    () => work_on_pages(@plan, job, @journal) catch Trouble(trouble) { :failed(trouble) },
  )

  @note_outside_wait(outside_until)
  @allow_for_lookups(live.time, survey)
  if @journal.course is :moving and result is :failed(:new_host(reason)) {
    return @note_failure(reason)
  }

  @note_pages(result)
  evidence = Evidence {
    lookups_agree: survey.objections.is_empty(),
    pages_are_good: result is :copied(_) | :checked | :looked(_),
  }

  match @journal.next_step(live.time, @plan.timing.watch, evidence) {
    :wait => return @wait(live.time, survey)
    :publish(target) => {
      if @journal.course is :moving and target is not :settled { @check_outside_mail(survey) }
      if @journal.course is :moving and target is :shortened { @check_outside_addresses(survey) }
      @publish(target, live.version)
    }
    :end_watch => @journal.end_watch()
    :conclude => {
      :looked(look) = result else panic("once the watch is over, the only job is the last look")

      // That may have taken long, and a record that was edited meanwhile needs another round.
      latest = @read_zone()
      if latest.zone != live.zone { return 0s }

      @conclude_or_put_off(live.time, survey.leads, look)
    }
    :finish_revert => {
      // An edit that's been undone is waited out, but one that's still published may never end.
      if @journal.next_fetch(@plan.lists) is :too_soon(_)
          and not @journal.goal.leads_to_new_host(live.zone) {
        return @wait(live.time, survey)
      }

      recovery.bring_back(@plan, edit @journal)
      @journal.finish_revert()
    }
  }

  0s
}

// After a revert, tries again for the orders that are left, or that the plan has newly listed.
pub fn retry_orders(given: Plan, take state: Journal) -> Journal {
  require state.course is :reverted(_)
  claim if succeeds {
    last saving.save(saved) returned _ and identical(saved, result)
  }

  if state.next_fetch(given.lists) is :too_soon(_) {
    state.reopen_revert()
    return run(given, state)
  }

  recovery.bring_back(given, edit state)
  saving.save(state)
  state
}

// Works until the move or its revert is over, and returns the journal as it was last saved.
pub fn run(take given: Plan, take state: Journal) -> Journal {
  claim if succeeds {
    result.began_at == state.began_at and result.memory.forgotten_at >= state.memory.forgotten_at
  }

  claim if succeeds {
    last saving.save(saved) returned _ and identical(saved, result)
  }

  var worker = Worker { plan: given, journal: state }
  var hindered_since: MonotonicTime? = none
  loop {
    var obstacle: Text? = none
    pause = worker.round() catch Hindrance(hindrance) {
      obstacle = hindrance.reason
      worker.plan.timing.poll
    }

    saving.save(worker.journal)
    if obstacle is some(reason) {
      since = hindered_since else Clock.monotonic()
      if Clock.monotonic() - since >= worker.plan.timing.patience { fail Paused { reason } }
      hindered_since = since
      worker.say("Will try again: {reason}.")
    } else {
      if worker.journal.course is :moved(_) | :reverted(_) { return worker.journal }
      hindered_since = none
    }

    if tasks.sleep(pause) is not :woke { fail Paused { reason: "it was interrupted" } }
  }
}
