// Finds the pages that the owner has taken down, but that the move has kept live at the new host.
import tasks
import web
import /src/books { digest_of }
import /src/copies { Version }
import ./hosts

// Returns none if the host gives no clear answer.
fn serves_a_copy(host: web.Client, name: Str, versions: Set<Version>) -> Bool? {
  contents = hosts.download(host, name) catch e {
    is_refused =
      e is web.SendResult(:response(reply)) and reply.status < 500 and reply.status is not 408 | 429

    return if is_refused { false } else { none }
  }

  versions.has(Version { name, digest: digest_of(contents) })
}

// Returns the pages that the old host no longer lists, and the new one serves as they were copied.
// These mustn't hold up the verdict, so if one can't be read, the new host's list decides.
internal fn find(new_host: web.Client, at_old: Set<Text>, at_new: Set<Text>) -> List<Text> {
  versions = copies.load()
  gone = Set.of(versions.map(version => copy version.name)).difference(at_old).keys().sorted()
  answers =
    tasks.map(gone, max_tasks: hosts.pages_at_once, name => serves_a_copy(new_host, name, versions))

  var found = List<Text>()
  for at, name in gone {
    if answers[at] else at_new.has(name) { found.push(name) }
  }

  found
}
