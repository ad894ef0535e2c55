# Reviews
Bugs 1, 5, 7 and 9 have since been fixed, and so have the first review's first two points for the owner.

## 2027-01-08, at 22637d0
I read the code, and ran the built program through about thirty stories, against the demo's stand-ins
with their pages and replies changed on the way. The plan was the demo's, with `patience_seconds` at 3.

These went right: `leave_behind` with overlapping, mistyped and unusable entries, and changed after the
switch; odd page names; mail through aliases, an SRV record and odd spellings, moved and put back exactly;
`plan` with wildcards; a zone of 2,200 records; a lookup service that's down during a revert; two runs
at once; kills; saved files cut short; and a plan and a progress/ that are links.

### Bugs, worst first
**1. A revert says that every order is at the old host, when the new host's have gone missing.**
- Input: `"orders": ["orders.csv"]`, and the old host has `index.html` and a book with line `1`. After
  the switch the new host takes order `2`. During the watch it then stops listing the book, and answers
  404 for it. Once `move` has reverted, the host restores the book. Run `revert`.
- Right: "some may be left at the new host" while the book is missing, and order `2` comes back once
  it's restored (NOTES.md, rule 9). The owner removed nothing, and what goes missing only counts as her
  doing after the watch. That's also what happens if the new host lists no pages at all.
- Seen: one report says both "the new host failed: orders.csv: it's missing" and "orders.csv: all at the
  old host". After the restore, `revert` repeats that with exit 0. The old host never gets order `2`.
- It's the same for `orders/`, and when the new host loses everything but an `error_log` that's left
  behind. A second `move` then overwrote the restored book, and said "all at the new host" and to cancel.
  Order `2` was at neither host, and only in progress/replaced/, which that run did point to.

**2. After a last look that didn't finish, an outdated page stays live, and the report says to cancel.**
- Input: the old host has `index.html`, `prices.html` as `v1`, 60 more pages, and `backup.zip` last. After
  the switch, change `prices.html` there to `v2`, and answer 403 for `backup.zip`. `move` brings `v2`
  across and pauses. Change the old host's page back to `v1`, leave `backup.zip` behind, and run `move`.
- Right: the new host gets `v1` before the old one is given up (rules 2 and 6). It does when the first
  run gets to its report.
- Seen: exit 0 and "The old host can be canceled". The new host serves `v2`, only the old host has `v1`,
  and neither run named the page. A kill just after `v2` is stored does the same as the pause. With a
  book, a line that was shipped and removed at the old host stays at the new one.
- If the second edit is to `v3`, it isn't brought across either. `move` exits with 4 and "prices.html has
  changed at both hosts", though nobody but the move has touched the new host's.

**3. A large folder that's left behind pauses the move, and can block a revert.**
- Input: `"leave_behind": ["cache/"]`, and the old host has `index.html` and 220,000 pages that are named
  `cache/`, 64 hex digits and `.html`. That's a list of 17 MB. With 210,000, the move takes ten seconds.
- Right: exit 0, "with 1 page". TICKET.md and README.md say that a page that's left behind can't pause the
  move, and no limit is given.
- Seen: exit 3, "the list of pages: the response was too large, because its body is over the call's
  max_body". If the cache only grows from 210,000 to 220,000 after the switch, and the new host fails,
  both `move` and `revert` exit with 3 and "can't go back, as the old host isn't serving". It is serving,
  and visitors stay at the broken host (rule 5).

**4. A page that the owner removed from the new host is put back.**
- Input: keep mail on the old host, so that `move` ends with 4. Remove `sale.html` from the new host, and
  run `move`, which says that it's missing. Change that page at the old host, and run `move` again.
- Right: NOTES.md says that a copied page that has gone from the new host after the watch "isn't put
  back", and keeps the old host needed. It makes no exception for one that changes at the old host.
- Seen: the page is live again, with a line of progress but nothing in the report. A book that was
  shipped and removed comes back whole, shipped lines and all, once the old host's gains a line.

### For the owner to decide
These follow from gaps that README.md or NOTES.md names. I saw each of them happen.
- **Orders that are left behind don't keep the old host.** With `"orders": ["data/orders.csv"]` and
  `"leave_behind": ["data/"]`, the report says "some may be left", but also to cancel the only host that
  has them, with exit 0. Emptying the list and running `move` again only repeats the report.
- **A log or a cache inside a folder of orders counts as orders in a revert,** even if it's left behind.
  The new host's `orders/cache/a` was copied to the old host, and its `orders/error_log` was listed to
  merge by hand, which blocked the next attempt.
- **A revert sends visitors to an old host that has only a left-behind `error_log`,** with exit 0.
- **A backup that was copied before it was listed stays live at the new host.** The report only says
  "Left behind, as you asked: backup.zip: 1 page".
- **After the watch, any page by the right name will do.** Between two runs, the new host's `index.html`
  became "Account suspended". The second run said to cancel the old host.
- **Shipped lines can come back, with no warning.** One way is to remove a merged line at the new host,
  after which the old host's book gains another. The other is to revert a second attempt that left the
  book behind, when the new host has added to the first attempt's copy.
- **The watch counts while the command is stopped,** so a site that was hardly watched can pass.
- **`status` still says to cancel after `earlier_ttl_seconds` is raised,** until `move` is run.
- **A typo such as `/error_log` in `leave_behind` refuses `revert` too,** as the ticket asks.

## 2027-01-08, a second review, at 645fe98
The code is as it was for the review above, so its four bugs stand, and I didn't try them again. I looked
mostly at records that the owner edits during a move, and at following the program's own advice. I ran
the built program through about thirty-five stories, with the demo's stand-ins and plan, and
`patience_seconds` at 3. The zone is the demo's unless I say otherwise.

These went right: an empty page, a gzipped one, and overwriting one with a long Japanese name; a page of
2.3 GB (45 seconds, 4.4 GB of memory); a reply that's short of its length, or reset; a new host that
redirects to the old; Ctrl-C and other signals during a third failing check; a plan with a byte order
mark, a mistyped or repeated field, or the longest times; odd tokens; 1,000 books merged and brought
back; and 500 aliases, a wildcard and a circle of aliases, moved and put back exactly.

### Bugs, worst first
**5. Following the advice to use a new folder rolls back the live shop and its orders.**
- Input: `"orders": ["orders.csv"]`, a book with line `1`, and `store.shop.example A 192.0.2.1`, which
  the plan forgets to list. `move` ends with 4, as `store` still leads to the old host. The new host
  takes orders `2` and `3`, and the owner edits `index.html` there. She adds `store` to the plan, and is
  told to "put them back, or use a new folder for a new move". She runs `move` in a new folder, for
  `store` alone.
- Right: the orders and the edit stay live, or she's warned first. The zone shows that the new host
  already has the shop's visitors. Rule 9 excepts what the new host had before the first attempt, but
  here it's the program that tells her to start a folder that knows of no attempt.
- Seen: exit 0, "orders.csv: all at the new host" and "The old host can be canceled". Both hosts have
  only order `1`, and the old `index.html` is live. The one hint is the line about progress/replaced/,
  which is printed at the end, and names no page.

**6. One record that's added at `www` keeps every visitor at a broken host.**
- Input: `www` is a CNAME of `shop.oldhost.example`, an outside name with the old host's address. The
  switch gives `www` an A record. The owner then adds a TXT record at `www`, to verify the site, and the
  new host fails.
- Right: at least `shop.example` goes back at once (rule 5). NOTES.md says that such an edit "only stops
  a change to that name", and that only mail or an old host that's down delays sending visitors back.
- Seen: `move` says that it's reverting, and exits with 2. Both names stay at the broken host, with
  nothing running. It says to "undo that edit, or revert and start again", and `revert` gives the same
  refusal. Removing the TXT record lets it through.

**7. It says to cancel while senders still remember that the mail server is the old host.**
- Input: the outside name `mx.post.example` has the old host's address, with a time of 20 seconds. `move`
  ends with 4 and "Your mail server, mx.post.example, is on it". Once the lookup services' copies have
  run out, a sender looks that name up, and its address is then changed to another server's. Run `move`.
- Right: wait for those 20 seconds, which the lookup services showed in both runs (SPEC.md, and rules 1
  and 2). A change of mail server inside the zone is waited out. README.md's "Not covered" has the times
  in a delegated zone, but not those of an outside name that the zone points at.
- Seen: exit 0 in 0.1 seconds, and "Every earlier record was forgotten". The sender still had the old
  host's address, for 19 seconds more. With a usual time, that's hours of mail to a canceled host.

**8. A revert diverts mail that reaches the site through an outside alias.**
- Input: `mx.other.example` is an outside CNAME of `shop.example`. After the switch, the owner changes
  her MX record to `10 mx.other.example`. Then the new host fails, or she runs `revert`.
- Right: the revert is refused "while an edit that points mail at the moved site is published" (NOTES.md,
  and rule 3). It is for `10 shop.example`, and the lookup services show where the alias leads.
- Seen: the revert finishes, and her mail server changes from 198.51.100.7 to 192.0.2.1. The report lists
  her edit as kept, and says nothing of mail going elsewhere.

**9. A record that's edited during the last look is missed, and the report says to cancel for good.**
- Input: 400 pages that the old host takes 0.2 seconds each to serve, so that the last look takes ten
  seconds. As it begins, add `mail.shop.example A 192.0.2.1`, and point the MX record at that.
- Right: exit 4, as mail depends on the old host (rule 2). README.md says that an edit of any record
  during the move is waited out. No program can see an edit in the last instant, but this gap grows with
  the site.
- Seen: ten seconds after the edit, exit 0, "Mail goes to: shop.example: mx.post.example" and "can be
  canceled". Another `move` repeats that. It's the same if the site's own address is set back to the old
  host's.

**10. An alias that the owner deletes or replaces during the first wait comes back, at the old host.**
- Input: `ftp` is a CNAME of `shop.example`, and isn't listed. `plan` says that it will keep the old host
  needed, so she deletes it while `move` waits out the old times.
- Right: "Someone else's edit is kept" (NOTES.md), so there's no `ftp`, and the old host can be canceled.
- Seen: `move` tells of her edit, then creates `ftp A 192.0.2.1` and an MX record, and exits with 4 and
  "ftp.shop.example still leads to it". A revert brings back the CNAME that she deleted.
- If she replaces the alias `blog` by `blog A 203.0.113.9`, and the site has an IPv6 address, the move
  adds the old host's AAAA record to `blog`. So its IPv6 visitors go to the wrong server.

**11. It says that visitors are back at the old host when they're still at the broken one.**
- Input: after the switch, the owner adds a second address of the new host's to the A record. The new
  host fails.
- Right: her edit is kept, as NOTES.md says, but she's told that visitors haven't gone back.
- Seen: "Reverting. The site's names lead to the old host.", then "The move was reverted", and `revert`
  exits with 0. The record has only the new host's addresses, which just shows in the list of edits.

**12. A page that's taken down for a while is falsely said to have changed at both hosts.**
- Input: remove `sale.html` from the old host between the two copies, and put up a new version after the
  switch.
- Right: it's brought across, as the new host has only the move's own copy.
- Seen: exit 4 and "sale.html has changed at both hosts", with the outdated version live. Unlike in bug
  2, no run was paused or killed.

### For the owner to decide
I saw each of these too. All but the last follow from gaps that README.md or NOTES.md names.
- **A revert that stalls after visitors are back fetches no orders, and doesn't mention them.** I saw
  four ways:
  - An unlisted alias such as `ftp` exists, and she has changed her mail provider since the move.
    `revert` exits with 2, and asks for an MX record that doesn't depend on the site, which `ftp` already
    has.
  - She has pointed `ftp` at the new host, to free the old one. `revert` exits with 2, and says to undo
    that or revert.
  - An unrelated record keeps changing, as a home address does. The revert neither ends nor pauses.
  - One `move` after the switch had `earlier_ttl_seconds` mistyped as 86400000. With that corrected, the
    revert still waits until 2029.
- **An order that reaches the new host after a revert's report is never fetched.** `revert` repeats "all
  at the old host". The next `move` overwrites it, says "all at the new host", and only points to
  progress/replaced/.
- **An edit that's made and undone between two looks isn't waited out,** though the zone's version shows
  that there was one. The site pointed at the old host with a time of an hour, and "can be canceled" came
  seconds later.
- **An SRV record that's edited during the first wait follows the site.** With only its priority changed,
  `_imaps._tcp` led to the new host, while the report said that `mail-stays` needs the old one.
- **Two customers' identical lines, one at each host, become one order,** under "all at the new host".
- **A revert after a finished move doesn't mention the pages that she has since changed or removed** at
  the new host. Their old versions are live again.
- **A page that's sent over plain http with no length, and cut short, counts as whole.** In the last
  look, that replaced a book of three orders by its first line, with "all at the new host" and "can be
  canceled".
