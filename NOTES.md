# Notes
README.md explains the words that are used here. There are no open questions about the spec.

## Rules that must always hold
1. I'm never told to cancel the old host while any computer could still remember an earlier record,
   or an answer that the move saw leading there.
2. I'm never told to cancel the old host while my mail, another name or a page still depends on it,
   unless I've left that page behind. `move` never tells me to while a listed order is only there.
3. My mail reaches the same server at every moment, whatever mix of records a sender remembers.
4. Reverting puts my records back exactly as they were.
5. Visitors aren't sent to the new host until every page that `leave_behind` doesn't cover has been
   copied and checked, and are sent back if it fails.
6. If the command is stopped at any point, running it again carries on, and these rules still hold.
7. The move never renames a mail server whose name my MTA-STS policy has to match, if the policy was
   there when the attempt began.
8. If a page that I took down is live again because of the move, the report names it.
9. When a report says that my orders are all at one host, every order that either host took, and I
   haven't removed, is there once, however often the command was stopped. One exception is an
   order that a copy overwrote before it was listed, or that the new host had before the first attempt.
   That's in progress/replaced/. The other is an order that a host loses where that can't be noticed,
   as README.md's limits describe.
10. The old host only ever gains orders. Nothing else there changes.
11. Orders never delay or prevent putting my records back.
12. A new folder never rolls back a shop that has already moved. One exception is a shop that no address
    record in my zone shows at the new host when the attempt begins, as when it's only reached by an
    outside alias. The other is a shop that then has no page at both hosts but those that I've left behind.

## Other rules
### Names and mail
- The names that get mail are the zone's own name, every name with an MX record, and those in
  `also_gets_mail`. A name that the move creates under a wildcard's MX record doesn't get mail.
- If the mail server is the old host, the site still moves, and the report says not to cancel.
- Only the listed names move. An unlisted alias of one gets a copy of that name's records, so it stays
  at the old host, and keeps it needed. The site loses its IPv6 address if the new host has none.
- A server that's known by a moving name gets the name `mail-stays`, with a number if that's taken.
  That's for MX, SRV and NS records, and for the HTTPS and SVCB records of names that aren't listed.
- An outside name that leads to the old host keeps it needed, if a CNAME, MX, NS, SRV, HTTPS, SVCB,
  ALIAS, ANAME or DNAME record points at it.

### Refusals
- A move is refused if a listed name has no address of its own, or one that isn't the old host's, or
  if an ALIAS or ANAME record points at the site, or if mail reaches the site by an alias or an MX
  record in someone else's zone. Only `move` looks outside the zone, so `plan` doesn't see those.
- A move is refused if any name has other records beside its CNAME. If that comes from a later edit,
  it only stops a step that changes that name.
- An MTA-STS policy is a TXT or CNAME record at `_mta-sts.` plus the name. An alias's counts if it leads
  to a name with an MX record, even if it's `www`. `plan` makes that refusal too.
- The refusal for a shop that may be live is also made after a revert, if the plan now has none of that
  attempt's addresses for the new host. Otherwise a mistyped address would get round it. It comes before
  any other refusal of the zone. If a list of pages that it needs can't be read, `move` pauses at once.
- Every command that reads the plan refuses an unusable entry in `orders` or `leave_behind`, even
  `revert`. An empty list is the same as none.

### Waits
- Waits go by the name service's clock, and every lookup service has to answer and agree.
- A lookup service that shows a longer time than the zone's is believed. An outdated answer is waited
  out even if the next one is current, and a current one is waited out after the next change of records.
- The wait for an outside name starts when every lookup service first answers without showing it at the
  old host. It lasts for the longest time shown by then, plus the margin. Each answer about its addresses
  counts, even "there's none", and even from an earlier attempt or a refused run. Nothing but the advice
  to cancel waits for it.

### Other people's edits
- An edit is waited out even if it has nothing to do with the site. So a record that never stops
  changing holds the move, which neither ends nor pauses. If the edit came during the last look, that
  look is made again after the wait.
- `move` and `revert` name each edit when they first see it, even an edit of only a time. While a change
  is sent but not confirmed, an edit that makes part of it, or undoes all of it, can't be told from the
  move's own doing, and isn't named. If one of that change's records was edited, `move` makes the change
  again and a revert undoes it.
- An edit is kept, even by a revert, whose report then gives the original value. But an edit of only a
  record's time may be overwritten by a step that changes that record.

### Running `move` again
- The plan's services, times and lists of pages can change during a move. `earlier_ttl_seconds` counts
  from the start of the move, a new margin only applies to later changes, and a new `short_ttl_seconds`
  only to a new attempt.
- Once it has said that the old host can be canceled, `move` only repeats that report. But it takes the
  report back if a longer `earlier_ttl_seconds` shows that it was too soon, if it also says that some
  orders may be left, or if either list has changed so that a page that was left behind could be an order.
- `move` finishes a revert that has begun, which includes its first try at fetching orders.

### The copy and the watch
- A page fails if it's sent or arrives at less than 10 kB a second, after a first ten seconds. A host
  that lists no pages counts as down, unless it's the new one before the copy.
- If a copy has overwritten a page, `move` says so above its report. No page is ever removed from a host.
- A page counts as copied even if the new host had it already. If it was copied more than once, any of
  those versions counts as "just as it was copied". But a book that has grown since this attempt's
  copy has new orders, even if it now matches an earlier version.
- The three failed checks needn't be in a row. The count starts again at the switch and in each run.
  Three before the switch revert the move too.

### The last look
- A page or a book that has only changed at the old host is brought across whole. One that has changed
  at both is left for the owner to merge, unless it's a book that has only grown at both.
- Whatever goes from the new host after the watch counts as removed by the owner, so it isn't put back
  unless the old host's page changes. A whole page that's missing keeps the old host needed.
- A page that was taken down is only named if the new host still serves it as it was copied. It neither
  keeps the old host needed nor pauses the move. A redirect or a refusal, such as 410, counts as not
  served. After a server error, a 408, a 429 or no answer, the page is named if the new host lists it.

### Pages that are left behind
- These don't count in "with N pages", and can't pause the move, unless the old host has no others.
- Leaving `cache/` behind also covers a page that's listed as just `cache/`. Names are compared as
  they're spelled.
- A page that was copied before it was left behind is still named if it's taken down. If it's taken out
  of the list again in the same attempt, it's checked and brought across against that copy.
- A page that's been left behind for all of an attempt's copies counts as not copied. So a book starts
  empty, and any other page that's taken out of the list after the switch is left for the owner to
  merge if the new host has a different one.

### Books and orders
- A book has only grown if it still begins with what was last copied whole. One that was copied by a
  release from before `orders` only counts if it's unchanged.
- A merge appends the lines that a book lacks, in their order. They're compared byte for byte, and
  repeats count.
- A book isn't merged again until it changes at the host that it came from. One that changes under a
  hundred merges in a row counts as a refusal by the host.
- A book that wasn't there for the latest copy starts empty. So if the new host adds to an earlier copy
  of it, a revert brings back all of the lines.
- A book inside a folder of orders is still a book, and the folder's line in the report doesn't speak for it.
- A copy leaves the new host's own version of a book or an order alone if visitors may have made it.
  That's when a switch has to be made again, or an entry is listed during an attempt that follows one
  with visitors. The last look, or a revert, then deals with it.

### Reverting
- A revert sends visitors back at once, and then waits before it undoes mail's records. But the old host
  has to list its pages, and mail comes first even if the new site is down. So the revert is refused
  while an edit that points mail at the moved site is published, and waits while it could be remembered.
- No order comes back while an edit keeps one of the site's names at the new host, going by the zone's
  own addresses, and the report says that some may be left. Once the edit is undone, the next run waits
  it out and fetches them.
- If the plan's addresses for the new host have changed, orders are only fetched from a host that
  serves the earlier ones.
- A revert leaves alone a book or an order that's just as it was copied, already brought back or the same
  at both hosts. One that can't be read or stored isn't waited for, doesn't stop the others, and isn't
  listed to merge by hand.
- If the watch never passed, a copied book or order that only the old host has counts as left, until a
  revert has read it at the new host, in a fetch that got to its end. Being listed isn't enough. A revert
  that an earlier release began counts as one whose watch never passed.
- An order that was brought back counts as copied. So if the owner removes it from the old host, a
  later move names it as taken down. If the command was killed just as it arrived, it can come back again.
- An entry that's all at the old host, or at neither, isn't fetched again, unless something below it is
  taken out of `leave_behind`. One that's newly listed is fetched. One that the plan no longer lists
  leaves the report, and doesn't hold up a new attempt.
