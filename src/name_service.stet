// The service that publishes the zone.
import error
import json { Json }
import web
import ./zone { Record, Ttl, Zone }

// The zone at one moment. The time is the service's, so this computer's clock can't cut a wait
// short.
pub data Snapshot { zone: Zone, version: Int, time: Moment }

data Reply is Json { version: Int, time: Moment, negative_ttl: Ttl, records: List<Record> }

// A field that isn't known is refused, since writing the zone back would lose it.
fn snapshot_of(response: web.Response, domain: Str) -> Snapshot {
  reply = json.decode_strict<Reply>(response.full_body()) catch json.Error(e) {
    fail error.other("its reply can't be read: {e}")
  }

  var records = Zone { name: domain, negative_ttl: reply.negative_ttl }
  for record in reply.records {
    if records.records.has(record.key()) {
      fail error.other("it lists the {record.kind} record of {record.name} twice")
    }

    records.put(record)
  }

  Snapshot { zone: records, version: reply.version, time: reply.time }
}

pub fn read(service: web.Client, domain: Str) -> Snapshot {
  snapshot_of(service.get("/zones/{domain}"), domain)
}

data Change is Json { version: Int, records: List<Record> }

// The service refuses this unless the zone is still at `version`, and raises the version if it
// accepts. So a request that arrives late can't undo a later one.
pub fn replace(service: web.Client, version: Int, records: Zone) -> Snapshot {
  body = json.encode(Change { version, records: records.records.values() })
  request = web.Request { method: "PUT", body: :json(body), effect: :once }
  snapshot_of(service.request("/zones/{records.name}", request), records.name)
}
