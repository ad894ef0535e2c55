// Changes to the plan, the pages and the records that the program doesn't make itself.
import server/scenarios { Peers, write_file }
import /src/plans { TestPlan }
import /src/samples { record_of }
import /src/world { World }

with Peers = World {}

// Gives this plan to both the program and the fakes that check it.
pub fn write_plan(plan: TestPlan) {
  Peers.plan = plan
  write_file("plan.json", plan.file())
}

pub fn list_orders(take entries: List<Text>?) {
  write_plan(TestPlan { ..Peers.plan, orders: entries })
}

pub fn leave_behind(entries: [Text]) {
  write_plan(TestPlan { ..Peers.plan, leave_behind: entries })
}

pub fn toggle_left_behind(entry: Str) {
  entries = Peers.plan.leave_behind else []
  others = entries.filter(each => each != entry)
  leave_behind(if entries.has(entry) { others } else { others + [entry] })
}

pub fn take_down(name: Str) { _ = Peers.old_host.pages.swap_remove(name) }

// Publishes the zone with this record in place of any that has its name and type.
pub fn edit_record(line: Str) {
  record = record_of(line)
  Peers.publish(Peers.records.filter(each => each.key() != record.key()) + [record])
}

// Gives someone else's name this record, in place of any that it had.
pub fn edit_outside(line: Str) {
  record = record_of(line)
  Peers.outside = Peers.outside.filter(each => each.name != record.name) + [record]
}
