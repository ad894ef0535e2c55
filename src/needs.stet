// What would break if the old host were canceled.
import json { Json }
import ./lookups { Lead }
import ./mail
import ./pages/last_look { LastLook }
import ./stages { Goal }
import ./zone { Record, Zone }

pub type Need =
  | mail(server: Text)
  | name(Text)
  | page(Text)  // Both hosts have changed it, so only the owner can merge them.
  | missing_page(Text)

pub Need is Json

// These come between the addresses in a record such as HTTPS, whose hints visitors may follow.
const separators = ascii_set(" ,=\"")

fn has_any_address(record: Record, addresses: [Text]) -> Bool {
  record.plain_values().any(value => addresses.has(value)) or record.values.any(value => {
    value.split_in(separators).any(word => addresses.has(zone.plain_value("A", word)))
  })
}

// Returns the names that still lead to the old host: the zone's own, and those that it points at.
pub fn names_at_old_host(published: Zone, old_addresses: [Text], leads: [Lead]) -> List<Text> {
  claim every key, record in published.records {
    if record.plain_values().any(value => old_addresses.has(value)) { result.has(key.name) }
  }

  claim every lead in leads {
    if lead.to is :addresses(reply) and reply.values.any(each => old_addresses.has(each)) {
      result.has(lead.name)
    }
  }

  var names = List<Text>()
  for key, record in published.records {
    if has_any_address(record, old_addresses) { names.push_unique(key.name) }
  }

  for lead in leads {
    if lead.to is :addresses(reply) and reply.values.any(each => old_addresses.has(each)) {
      names.push_unique(lead.name)
    }
  }

  names
}

pub fn find(published: Zone, goal: Goal, leads: [Lead], look: LastLook) -> List<Need> {
  claim result.size
    == names_at_old_host(published, goal.old_addresses, leads).size
      + look.clashes.size
      + look.missing.size

  servers = mail.final_server_names(published, goal.also_gets_mail)
  names = names_at_old_host(published, goal.old_addresses, leads)
  names.map(name => if servers.has(name) { Need.mail(name) } else { Need.name(name) })
    + look.clashes.map(page => Need.page(page))
    + look.missing.map(page => Need.missing_page(page))
}
