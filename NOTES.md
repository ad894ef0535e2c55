# Notes

## Open questions about the spec
- **What if the mail server is the old host?** Mail has to keep reaching it, so the site moves, and
  the report says not to cancel. Moving mailboxes isn't part of this job.
- **What was published before the move began?** The name service only shows today's records. If
  their times were shortened recently, the plan has to say so with `earlier_ttl_seconds`. A lookup
  service that shows a longer time is believed too. A record that someone adds and removes again
  between two looks at the zone is never seen.
- **Should `status` repeat an earlier release's report that says both "some may be left" and to cancel?**
  It does, as it only shows what's saved, until a `move` takes that verdict back.
- **How does a new folder know that the shop has moved?** Only from an address record, and a page at both
  hosts that isn't left behind, as its attempt begins. Rule 12 can't be kept where those don't show it.
- **Which services?** The spec names no provider, so the name service, the hosts and the lookup
  services speak the small HTTP protocols in README.md, and demo/ has stand-ins for them.

## Rules that must always hold
1. I'm never told to cancel the old host while any computer could still remember an earlier record,
   or an answer that the move saw leading there.
2. I'm never told to cancel the old host while my mail, another name or a page still depends on it,
   unless I've left that page behind. `move` never tells me to while a listed order is only there.
3. My mail reaches the same server at every moment, whatever mix of records a sender remembers.
4. Reverting puts my records back exactly as they were.
5. Visitors aren't sent to the new host until every page that `leave_behind` doesn't cover has been
   copied and checked, and are sent back if it fails.
6. If the command is stopped at any point, running it again carries on, and these rules still hold.
7. The move never renames a mail server whose name my MTA-STS policy has to match, if the policy was
   there when the attempt began.
8. If a page that I took down is live again because of the move, the report names it.
9. When a report says that my orders are all at one host, every order that either host took, and I
   haven't removed, is there once, however often the command was stopped. One exception is an
   order that a copy overwrote before it was listed, or that the new host had before the first attempt.
   That's in progress/replaced/. The other is an order that a host loses where that can't be noticed,
   as README.md's limits describe.
10. The old host only ever gains orders. Nothing else there changes.
11. Orders never delay or prevent putting my records back.
12. A new folder never rolls back a shop that has already moved.

## Other rules
- The names that get mail are the zone's own name, every name with an MX record, and those that the
  plan lists under `also_gets_mail`. So `www` with no MX record doesn't get mail. Nor does a name that
  the move creates under a wildcard's MX record, such as `mail-stays`.
- Only the listed names move. An alias of one that isn't listed gets a copy of that name's records,
  so it stays at the old host, and keeps it needed.
- An outside name that leads to the old host keeps it needed, if a CNAME, MX, NS, SRV, HTTPS, SVCB,
  ALIAS, ANAME or DNAME record points at it.
- The wait for an outside name that has left the old host only starts at a look in which every lookup
  service answered. Each answer about its addresses counts toward the longest time, even "there's none",
  and even from an earlier attempt or a refused run. Nothing but the advice to cancel waits for it.
- A server that's known by a moving name gets the name `mail-stays`, with a number if that's taken.
  That's for MX, SRV and NS records, and for the HTTPS and SVCB records of names that aren't listed.
- A move is refused if a listed name has no address of its own, or one that isn't the old host's, or
  if an ALIAS or ANAME record points at the site, or if mail reaches the site by an alias or an MX
  record in someone else's zone. Only `move` looks outside the zone, so `plan` doesn't see those.
- The refusal for a shop that may be live is also made after a revert, if the plan now has none of that
  attempt's addresses for the new host. Otherwise a mistyped address would get round it. It comes before
  any other refusal of the zone. If a list of pages that it needs can't be read, `move` pauses at once.
- A move is refused if any name has other records beside its CNAME. If that comes from a later edit,
  it only stops a change to that name.
- An MTA-STS policy that appears once an attempt has begun doesn't stop it.
- The policy of an alias counts if it leads to a name with an MX record, even if the alias is `www`.
- The site loses its IPv6 address if the new host has none.
- Waits go by the name service's clock, and every lookup service has to answer and agree.
- An outdated answer that a lookup service shows is waited out, even if its next one is current. A
  current answer with too long a time is waited out after the next change of records.
- Every edit by someone else is waited out, even one that has nothing to do with the site. So a record
  that never stops changing holds the move, which neither ends nor pauses.
- The zone is read once more after the last look for late pages. If it has been edited, that look is
  made again after the wait.
- `move` and `revert` print a line of progress for each edit when they first see it, even an edit of
  only a time. While a change is in doubt, an edit that makes part of it, or undoes all of it, can't
  be told from the move's own doing, and gets no line.
- Someone else's edit is kept, even by a revert, whose report then gives the original value. But an
  edit of only a record's time may be overwritten by a step that changes that record.
- The watch counts while the command is stopped.
- A copied page that differs during the watch is a failed check, unless it's a book that has only grown.
- The three failed checks needn't be in a row. The count starts again at the switch and in each run.
  Three before the switch revert the move too.
- A revert sends visitors back at once, unless that could divert mail or the old host can't list its
  pages. It then waits before it undoes mail's records, and leaves the new host's pages where they are.
- Mail comes first when going back would divert it, even if the new site is down. The revert is refused
  while an edit that points mail at the moved site is published, and waits while it could be remembered.
- If a change was never confirmed, and someone has since edited one of its records, `move` makes the
  change again and a revert undoes it.
- `move` finishes a revert that has begun, which includes its first look for orders. After a finished
  one, it begins a new attempt, once no order is left at the new host.
- Once it has said that the old host can be canceled, `move` only repeats that report, unless a
  longer `earlier_ttl_seconds` shows that it was too soon, or an order may have been left behind. That's
  if the report says so, or either list has since changed so that such a page could be an order.
- The plan's names and addresses can't change during a move, but its services, times and lists of
  pages can. `earlier_ttl_seconds` counts from the start of the move, a new margin only applies to
  later changes, and a new `short_ttl_seconds` only to a new attempt.
- A page that the copy overwrites at the new host is first saved in progress/replaced/, and `move`
  says so above its report. No page is ever removed from either host.
- A page that has changed at both hosts since the copy is left for the owner to merge, unless it's a
  book that has only grown at both.
- A copied page that has gone from the new host after the watch isn't put back, since the owner may
  have removed it. It keeps the old host needed.
- A page counts as copied even if the new host had it already. If it was copied more than once, any of
  those versions counts as "just as it was copied". But a book that has grown since this attempt's
  copy has new orders, even if it now matches an earlier version.
- A page that was taken down and can't be read at the new host doesn't pause the move. A redirect or a
  refusal, such as 410, counts as not served. After a server error, a 408, a 429 or no answer, the page
  is named if the new host lists it.
- A page fails if it's sent or arrives at less than 10 kB a second, after a first ten seconds.
- A host that lists no pages counts as down, unless it's the new one before the copy.
- A page whose name isn't usable, such as `blog/`, pauses the move, unless it's left behind.
- Every command that reads the plan refuses an unusable entry in `orders` or `leave_behind`, even
  `revert`. An empty list is the same as none.
- A book that has only changed at the old host is brought across whole, like any other page.
- After the watch, whatever has gone from a page at the new host counts as removed by the owner.
- A book isn't merged again until it changes at the host that it came from, so lines that the owner
  has since removed stay away until then.
- A book that changes under a hundred merges in a row counts as a refusal.
- A folder's line in the report doesn't speak for a book inside it.
- A copy leaves the new host's own version of a book or an order alone if visitors may have made it.
  That's when a switch has to be made again, or an entry is listed during an attempt that follows one
  with visitors. The end of the move, or a revert, then deals with it.
- Orders come back after the last record has been put back. A page that can't be read or stored
  doesn't stop the others, and isn't listed to merge by hand.
- A revert has only seen a page at the new host once it has read it there, in a look that got to its
  end. Being listed isn't enough. One that an earlier release began counts as one whose watch never
  passed.
- An order that was brought back counts as copied. So if the owner removes it from the old host, a
  later move names it as taken down. If the command was killed just as it arrived, it can come back again.
- After a revert, an entry that's all at the old host, or at neither, isn't looked at again, unless
  something below it is taken out of `leave_behind`. One that the plan no longer lists leaves the report,
  and doesn't hold up a new attempt.
- If the plan's addresses for the new host have changed, orders are only fetched from a host that
  serves the earlier ones.
- While an edit keeps one of the site's names at the new host after a revert, no order comes back, and
  the report says that some may be left. Once the edit is undone, the next run waits it out and fetches
  them. Only the zone's own addresses are looked at.
- A book that's removed from the old host between two copies starts empty. If the new host adds to its
  earlier copy, a revert brings back all of the lines.
- Leaving `cache/` behind also covers a page that's listed as just `cache/`. Names are compared as
  they're spelled.
- A page that was copied before it was left behind is still named if it's taken down. If it's taken out
  of the list again in the same attempt, it's checked and brought across against that copy.
- A page that's been left behind for all of an attempt's copies counts as not copied. So a book starts
  empty, and any other page that's taken out of the list after the switch is left for the owner to
  merge if the new host has a different one.
- The last look for late pages pauses too, if all of the old host's pages are left behind.
