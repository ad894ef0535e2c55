// Asks the outside lookup services what they remember, and compares that with what's published.
import json { Json }
import tasks
import web
import ./mail
import ./stages { Goal }
import ./zone { Key, Ttl, Zone, address_kinds }

// `via` has each name that an alias led to, in order, and `ttl` is the time that's left.
pub data Reply is Json { values: List<Text>, via: List<Text>, ttl: Ttl }

// Where a name that someone else answers for was seen to lead.
pub data Lead { name: Text, to: Destination }

pub type Destination =
  | addresses(Reply)  // the part of a reply that comes after that name, spelled plainly
  | mail_servers(List<Text>)

pub data Survey {
  objections: List<Text> = [],  // one for each service that's behind, or didn't answer
  has_gaps: Bool = false,       // Some question wasn't answered.
  leads: List<Lead> = [],
  unexplained_ttl: Ttl = 0,  // the longest time seen that the published records don't account for
  outdated_ttl: Ttl = 0,     // the longest of those whose answer is no longer the published one
}

// Returns the names outside the zone that its records point at.
pub fn outside_names(records: Zone) -> List<Text> {
  targets = records.records.values().flat_map(record => record.targets())
  Set.of(targets.filter(name => records.is_outside(name))).keys()
}

// Asks about every name that moves or has changed since `original`, and about mail.
pub fn questions(published: Zone, original: Zone, goal: Goal) -> List<Key> {
  claim every name in goal.names {
    every kind in address_kinds {
      published.answer(name, kind) is :endless or result.has(Key { name, kind })
    }
  }

  mail_names = mail.names(published, goal.also_gets_mail)
  changed = zone.differences(original, published).map(key => key.name)
  servers = mail_names.flat_map(name => mail.servers(published, name))

  var keys = Set.of(mail_names.map(name => Key { name, kind: "MX" }))
  names = goal.names + changed + servers + outside_names(published)
  for name in names {
    keys.add(Key { name, kind: "A" })
    keys.add(Key { name, kind: "AAAA" })
  }

  keys.keys().filter(key => published.answer(key.name, key.kind) is not :endless)
}

// An alias that's still remembered counts as behind, even if it leads to the right values for now.
fn is_current(published: Zone, question: Key, reply: Reply) -> Bool {
  claim if result
      and not published.is_outside(question.name)
      and published.answer(question.name, question.kind) is :values(values) {
    zone.plain_values(question.kind, reply.values) == values
  }

  if published.is_outside(question.name) { return true }

  first_alias = reply.via.first().map(name => zone.plain_name(name))
  if first_alias != published.alias_target(published.source_of(question.name)) { return false }

  match published.answer(question.name, question.kind) {
    :values(values) => zone.plain_values(question.kind, reply.values) == values
    :outside(_) | :endless => true
  }
}

// Whether the reply will be remembered for longer than today's records allow.
fn outlasts_records(published: Zone, question: Key, reply: Reply) -> Bool {
  end = published.end_of_aliases(question.name) else return false
  allowed = published.get(end, question.kind)?.ttl else published.negative_ttl
  not published.is_outside(end) and reply.ttl > allowed
}

// Returns what a reply shows of an outside name's addresses, whether the question was about that
// name or an alias of it.
fn address_lead(published: Zone, question: Key, reply: Reply) -> Lead? {
  if not address_kinds.has(question.kind) { return none }

  :outside(name) = published.answer(question.name, question.kind) else return none
  path = [question.name] + reply.via.map(zone.plain_name)
  at = try path.find(name)
  values = zone.plain_values(question.kind, reply.values)
  Lead { name, to: :addresses(Reply { values, via: path[at + 1..], ttl: reply.ttl }) }
}

fn look_up(service: web.Client, question: Key) -> Reply {
  service.get_json<Reply>("/lookup?name={question.name}&type={question.kind}")
}

fn ask_one(service: web.Client, published: Zone, asked: [Key]) -> Survey {
  // A service only has no objection if it answered every question, and each answer was current.
  claim if result.objections.is_empty() {
    look_up never failed
      and (every each in asked { look_up(question: each) returned _ })
      and every look_up(_, question) returned reply { is_current(published, question, reply) }
  }

  claim result.has_gaps or look_up never failed

  // The time that's left on an outdated answer is always reported.
  claim every look_up(_, question) returned reply {
    is_current(published, question, reply) or result.outdated_ttl >= reply.ttl
  }

  var survey = Survey {}
  for question in asked {
    about = "the {question.kind} record of {question.name}"
    reply = look_up(service, question) catch e {
      survey.objections = ["didn't answer about {about}: {e.operator_message()}"]
      survey.has_gaps = true
      return survey
    }

    is_behind = not is_current(published, question, reply)
    if is_behind and survey.objections.is_empty() {
      survey.objections = ["doesn't see the latest version of {about}"]
    }

    if is_behind { survey.outdated_ttl = max(survey.outdated_ttl, reply.ttl) }
    if is_behind or outlasts_records(published, question, reply) {
      survey.unexplained_ttl = max(survey.unexplained_ttl, reply.ttl)
    }

    if address_lead(published, question, reply) is some(lead) { survey.leads.push(lead) }

    if question.kind == "MX" and published.answer(question.name, "MX") is :outside(_) {
      servers = reply.values.map(zone.target_of)
      survey.leads.push(Lead { name: question.name, to: :mail_servers(servers) })
    }
  }

  survey
}

fn combine(surveys: [Survey]) -> Survey {
  // Nothing that a service reported is lost.
  claim result.objections.is_empty() == surveys.all(survey => survey.objections.is_empty())
  claim result.has_gaps == surveys.any(survey => survey.has_gaps)
  claim result.leads == surveys.flat_map(survey => survey.leads)
  claim every survey in surveys {
    result.unexplained_ttl >= survey.unexplained_ttl and result.outdated_ttl >= survey.outdated_ttl
  }

  var all = Survey {}
  for index, survey in surveys {
    all.objections.append(survey.objections.map(text => "lookup service {index + 1} {text}"))
    if survey.has_gaps { all.has_gaps = true }
    all.leads.extend(survey.leads)
    all.unexplained_ttl = max(all.unexplained_ttl, survey.unexplained_ttl)
    all.outdated_ttl = max(all.outdated_ttl, survey.outdated_ttl)
  }

  all
}

// Asks all of the services at once.
pub fn poll(services: [web.Client], published: Zone, asked: [Key]) -> Survey {
  claim any combine(surveys) returned all {
    surveys.size == services.size and identical(all, result)
  }

  combine(tasks.map(services, service => ask_one(service, published, asked)))
}
