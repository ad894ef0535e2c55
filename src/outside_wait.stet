// The wait for an outside name, such as a mail server's, that has left the old host but may still
// be remembered there. In each round, src/sightings.stet works out when that ends.
//
// Only the advice to cancel waits for it. So the last look goes ahead as usual, and if it finds
// nothing that needs the old host, the verdict is put off. The hosts are then left alone until the
// wait ends or changes, when the last look is made again.
part of worker

fn Worker.conclude_or_put_off(edit self, now: Moment, leads: [Lead], look: LastLook) {
  if @journal.is_too_soon_to_cancel(now, leads, look) {
    @put_off_until = @journal.outside_until
  } else {
    @journal.conclude(now, leads, look)
  }
}

// If the wait has changed, a name may be back at the old host, or no longer be pointed at.
fn Worker.note_outside_wait(edit self, until: Moment?) {
  if until != @journal.outside_until { @put_off_until = none }
  @journal.note_outside(until)
}

// Returns when the next step is due, allowing for a verdict that's been put off.
fn Worker.due_at(self) -> Moment {
  usual = @journal.due_at(@plan.timing.watch)
  max(usual, @put_off_until else usual)
}

fn Worker.page_job(self, now: Moment) -> PageJob {
  if @put_off_until is some(until) and now < until { :nothing } else { @journal.page_job(now) }
}
