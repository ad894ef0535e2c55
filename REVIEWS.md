# Reviews

## 2027-01-08, at 22637d0
I read the code, and ran the built program through about thirty stories, against the demo's stand-ins
with their pages and replies changed on the way. The plan was the demo's, with `patience_seconds` at 3.

These went right: `leave_behind` with overlapping, mistyped and unusable entries, and changed after the
switch; odd page names; mail through aliases, an SRV record and odd spellings, moved and put back exactly;
`plan` with wildcards; a zone of 2,200 records; a lookup service that's down during a revert; two runs
at once; kills; saved files cut short; and a plan and a progress/ that are links.

### Bugs, worst first
**1. A revert says that every order is at the old host, when the new host's have gone missing.**
- Input: `"orders": ["orders.csv"]`, and the old host has `index.html` and a book with line `1`. After
  the switch the new host takes order `2`. During the watch it then stops listing the book, and answers
  404 for it. Once `move` has reverted, the host restores the book. Run `revert`.
- Right: "some may be left at the new host" while the book is missing, and order `2` comes back once
  it's restored (NOTES.md, rule 9). The owner removed nothing, and what goes missing only counts as her
  doing after the watch. That's also what happens if the new host lists no pages at all.
- Seen: one report says both "the new host failed: orders.csv: it's missing" and "orders.csv: all at the
  old host". After the restore, `revert` repeats that with exit 0. The old host never gets order `2`.
- It's the same for `orders/`, and when the new host loses everything but an `error_log` that's left
  behind. A second `move` then overwrote the restored book, and said "all at the new host" and to cancel.
  Order `2` was at neither host, and only in progress/replaced/, which that run did point to.

**2. After a last look that didn't finish, an outdated page stays live, and the report says to cancel.**
- Input: the old host has `index.html`, `prices.html` as `v1`, 60 more pages, and `backup.zip` last. After
  the switch, change `prices.html` there to `v2`, and answer 403 for `backup.zip`. `move` brings `v2`
  across and pauses. Change the old host's page back to `v1`, leave `backup.zip` behind, and run `move`.
- Right: the new host gets `v1` before the old one is given up (rules 2 and 6). It does when the first
  run gets to its report.
- Seen: exit 0 and "The old host can be canceled". The new host serves `v2`, only the old host has `v1`,
  and neither run named the page. A kill just after `v2` is stored does the same as the pause. With a
  book, a line that was shipped and removed at the old host stays at the new one.
- If the second edit is to `v3`, it isn't brought across either. `move` exits with 4 and "prices.html has
  changed at both hosts", though nobody but the move has touched the new host's.

**3. A large folder that's left behind pauses the move, and can block a revert.**
- Input: `"leave_behind": ["cache/"]`, and the old host has `index.html` and 220,000 pages that are named
  `cache/`, 64 hex digits and `.html`. That's a list of 17 MB. With 210,000, the move takes ten seconds.
- Right: exit 0, "with 1 page". TICKET.md and README.md say that a page that's left behind can't pause the
  move, and no limit is given.
- Seen: exit 3, "the list of pages: the response was too large, because its body is over the call's
  max_body". If the cache only grows from 210,000 to 220,000 after the switch, and the new host fails,
  both `move` and `revert` exit with 3 and "can't go back, as the old host isn't serving". It is serving,
  and visitors stay at the broken host (rule 5).

**4. A page that the owner removed from the new host is put back.**
- Input: keep mail on the old host, so that `move` ends with 4. Remove `sale.html` from the new host, and
  run `move`, which says that it's missing. Change that page at the old host, and run `move` again.
- Right: NOTES.md says that a copied page that has gone from the new host after the watch "isn't put
  back", and keeps the old host needed. It makes no exception for one that changes at the old host.
- Seen: the page is live again, with a line of progress but nothing in the report. A book that was
  shipped and removed comes back whole, shipped lines and all, once the old host's gains a line.

### For the owner to decide
These follow from gaps that README.md or NOTES.md names. I saw each of them happen.
- **Orders that are left behind don't keep the old host.** With `"orders": ["data/orders.csv"]` and
  `"leave_behind": ["data/"]`, the report says "some may be left", but also to cancel the only host that
  has them, with exit 0. Emptying the list and running `move` again only repeats the report.
- **A log or a cache inside a folder of orders counts as orders in a revert,** even if it's left behind.
  The new host's `orders/cache/a` was copied to the old host, and its `orders/error_log` was listed to
  merge by hand, which blocked the next attempt.
- **A revert sends visitors to an old host that has only a left-behind `error_log`,** with exit 0.
- **A backup that was copied before it was listed stays live at the new host.** The report only says
  "Left behind, as you asked: backup.zip: 1 page".
- **After the watch, any page by the right name will do.** Between two runs, the new host's `index.html`
  became "Account suspended". The second run said to cancel the old host.
- **Shipped lines can come back, with no warning.** One way is to remove a merged line at the new host,
  after which the old host's book gains another. The other is to revert a second attempt that left the
  book behind, when the new host has added to the first attempt's copy.
- **The watch counts while the command is stopped,** so a site that was hardly watched can pass.
- **`status` still says to cancel after `earlier_ttl_seconds` is raised,** until `move` is run.
- **A typo such as `/error_log` in `leave_behind` refuses `revert` too,** as the ticket asks.
