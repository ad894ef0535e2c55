// Keeps progress/sightings.jsonl, which has what the lookup services have shown of outside names.
// The zone doesn't show their changes, and the journal only hears of a round that gets to its end.
import json { Json }
import ./json_lines
import ./lookups { Lead, Survey }
import ./zone { Ttl, Zone }

const file: Path = "progress/sightings.jsonl"

data Sighting {
  name: Text,
  longest_ttl: Ttl = 0,                       // of all the answers about it
  is_at_old_host: Bool = false,               // as far as the looks so far could tell
  remembered_until: Moment = Moment.epoch(),  // for an answer that led there
}

Sighting is Json { is_saved = true }

// Takes in one look's answers about the name. A service that gave none may still have it there.
fn Sighting.after(
  self,
  answers: [Lead],
  has_gaps: Bool,
  old_addresses: [Text],
  since: Moment,
) -> Sighting {
  spec is_shown_there = any lead in answers {
    lead.to is :addresses(reply) and reply.values.any(each => old_addresses.has(each))
  }

  claim result.is_at_old_host == (is_shown_there or (@is_at_old_host and has_gaps))
  claim result.longest_ttl >= @longest_ttl and every lead in answers {
    if lead.to is :addresses(reply) { result.longest_ttl >= reply.ttl }
  }

  // The wait starts again at each look, up to the first that finds it gone, and is never cut short.
  claim if @is_at_old_host or is_shown_there {
    result.remembered_until
      >= max(@remembered_until, since + Duration.from_seconds(result.longest_ttl))
  } else {
    result.remembered_until == @remembered_until
  }

  var next = Sighting { ..self, is_at_old_host: @is_at_old_host and has_gaps }
  for lead in answers {
    :addresses(reply) = lead.to else continue
    next.longest_ttl = max(next.longest_ttl, reply.ttl)
    if reply.values.any(each => old_addresses.has(each)) { next.is_at_old_host = true }
  }

  if @is_at_old_host or next.is_at_old_host {
    next.remembered_until = max(@remembered_until, since + Duration.from_seconds(next.longest_ttl))
  }

  next
}

// A name's last line counts.
fn load() -> Map<Text, Sighting> {
  var known = Map<Text, Sighting>()
  json_lines.read_each<Sighting>(file, (take sighting) => { known[sighting.name] = sighting })
  known
}

// Notes a look that was over by `since`. Returns until when a name that the zone points at may be
// remembered as leading to the old host.
pub fn note(survey: Survey, published: Zone, old_addresses: [Text], since: Moment) -> Moment? {
  var known = load(), changed = List<Sighting>()
  for name, answers in survey.leads.group_by(lead => copy lead.name) {
    before = copy known.get(name) else Sighting { name }
    after = before.after(answers, survey.has_gaps, old_addresses, since)
    if after != before { changed.push(after) }
    known[name] = after
  }

  json_lines.append(file, changed)
  lookups.outside_names(published).filter_map(name => known.get(name)?.remembered_until).max()
}

// Counts each of these names as being at the old host, unless something is known of it already.
pub fn assume_at_old_host(names: [Text]) {
  known = load()
  unknown = names.filter(name => not known.has(name))
  json_lines.append(file, unknown.map(name => Sighting { name, is_at_old_host: true }))
}
