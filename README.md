# Website Moving Day

`moving-day` moves a small website to a new host without losing orders or mail, and says when the
old host can be canceled. It takes these steps:

1. It shortens the times for which the site's name records are remembered, and waits out the old times.
2. If mail or another name points through the site's names, it gives them records of their own, and
   waits again.
3. It copies the pages, reads each one back, and only then points the site's names at the new host.
4. It watches the new site while it polls several lookup services. If the site fails three checks,
   it reverts, and brings back the orders that the new host took.
5. It restores the times, brings across any late orders from the old host, and reports.

## Try it
This builds the program and moves a pretend shop, in about ten seconds. The stand-ins need Python 3.10.

    stet build
    project=$PWD
    cd "$(mktemp -d)"
    python3 "$project/demo/stand_ins.py" --seconds 60 &
    sleep 2
    "$project/tmp/main" plan
    "$project/tmp/main" move

The report ends like this:

    Moved shop.example, www.shop.example, with 2 pages.
    Records that changed:
      shop.example A: 192.0.2.1 -> 198.51.100.7
    Mail goes to:
      shop.example: mx.post.example
    The old host can be canceled. Every earlier record was forgotten by 2027-01-07 21:02:21 UTC.
    If your mail or your domain is on the same bill, cancel only the web hosting.

If you take a page down at the old host after it's been copied, it stays at the new one. The report
then lists it under "Taken down at the old host, but still at the new one", unless it's been changed
or removed there by the last look for late pages. That doesn't keep the old host needed.

To see the other endings, start the stand-ins with `--mail-on-old-host`, `--break-new-host`,
`--take-pages-down`, `--orders 3` or `--leave-behind img/`.

## Commands
Give each move a folder of its own, with a plan.json, and run these there.

| Command | What it does |
|-|-|
| `plan` | Shows each change and how long the move takes. It changes nothing. |
| `move` | Moves the site. You can stop it at any point, and run it again to carry on. The site is only watched while it runs. |
| `revert` | Puts the original records back, then fetches orders. Stop a running `move` first, with Ctrl-C. |
| `status` | Says how far the move has got, without calling anything. |

The exit code is 0 when it's done, 1 if `move` ended in a revert, 2 if it refused, 3 if it paused and
should be run again, and 4 if the site has moved but the old host is still needed, or if `revert` may
have left orders at the new one.

Keep the folder progress/, which has the original records, and knows what's been copied and what's
still remembered. To change the names or addresses of a move that has begun, revert it and start again
in the same folder. If you find that a finished move forgot a name, point that name at the new host
yourself, and run `move` again. Use a new folder only for another host.

A folder's first attempt at a host is refused if an address record in your zone already has one of that
host's addresses, and both hosts list a page of the same name that isn't left behind. Your shop may be
live there, and the copy would roll it back.

If someone else edits any record during the move, that's waited out too, and a line of progress names
the record. Don't edit the new host's pages until the move is over, since a page that differs counts as
a failure, unless it's left behind, or is a book of orders that has only grown.

If your zone points at an outside name, such as a mail server's, that a lookup service has shown at the
old host, `move` waits before it says to cancel. That's from the first look at which none shows it
there, for the longest time that any has shown for the name by then, plus the margin.

A mail server that's known by a moving name gets a new one. If that mail has an MTA-STS policy, which
is a TXT or CNAME record at `_mta-sts.` plus its name, `plan` refuses, and so does `move` when it begins
an attempt. First give the server a name of its own, in the MX record, the policy and the certificate.
Senders that check the certificate without such a record can't be seen, so if `plan` shows a new name
for your server, add it to the certificate before you move.

## The plan
```json
{
  "zone": "shop.example",
  "names": ["shop.example", "www.shop.example"],
  "name_service": "https://names.example/api",
  "old_host": {"url": "https://old.example/shop", "addresses": ["192.0.2.1"]},
  "new_host": {"url": "https://new.example/shop", "addresses": ["198.51.100.7"]},
  "lookups": ["https://lisbon.example", "https://osaka.example"]
}
```
List all of the old host's addresses, and at least two lookup services. No url may use a name that's
moving, since that would lead to the new host after the switch. These fields are optional:

| Field | Default | Meaning |
|-|-|-|
| `also_gets_mail` | none | Names below the zone that get mail without an MX record |
| `orders` | none | The pages that hold your orders, as described below |
| `leave_behind` | none | The pages that you don't want moved, as described below |
| `earlier_ttl_seconds` | 0 | If you've just changed or shortened a record, the time that it had before |
| `short_ttl_seconds` | 300 | The shortened time |
| `margin_seconds` | 60 | Added to each wait, for name servers that are slow to catch up |
| `watch_seconds` | 1800 | The least time from the switch to the end of the watch |
| `poll_seconds` | 60 | The time between checks |
| `patience_seconds` | 3600 | How long to keep trying a service that's down or behind, before pausing |

If `NAME_SERVICE_TOKEN`, `OLD_HOST_TOKEN` or `NEW_HOST_TOKEN` is set, it's sent to that service as a
bearer token.

## Orders
While the records change, either host may take an order. To keep them all, list where the shop puts
them, as in `"orders": ["orders.csv", "orders/"]`. You can change that list between runs. A page's name
is a *book*, with one order on each line. A name with `/` after it is a *folder*, and each page below
it that isn't a book is one order.

A book has *only grown* if it still begins with what was last copied whole. One that wasn't there to
copy starts empty. One that was copied by a release from before `orders` only counts if it's unchanged.

Merging appends the other host's lines that a book lacks, in their order. Lines are compared byte for
byte, and repeats count. **So the same line at both hosts is one order,** and so is a page with the
same name and contents. Give each order something of its own, such as its time.

At the end of a move, a book that has only grown at both hosts is merged into the new host's. After a
revert, once the records are back and nobody can be sent to the new host, the first of these that fits
is done with each of its books and orders:

1. If it's just as it was copied, already brought back or the same at both hosts, nothing.
2. A book that has only grown at both is merged into the old host's.
3. An order that the old host lacks is copied back.
4. Anything else is listed for you to merge by hand.

Either report then says where your orders are:

    Orders:
      old.csv: at neither host
      orders.csv: all at the old host
      orders/: some may be left at the new host
    Merge these by hand, and remove the new host's:
      orders/7
    Keep both hosts, and run `moving-day revert` again.

A revert doesn't wait for a host that's down or refuses, and gives the reason on standard error. Run
again, `revert` or `move` first tries for whatever is left or newly listed, and no new attempt begins
until nothing is left. If the new host is gone for good, take `orders` out of the plan to go on.

If the watch never passed, a copied book or order that only the old host still has also reads "some may
be left at the new host", and standard error names it. Have it restored there. If it's gone for good, or
you removed it, put the old host's in its place. Once a revert has read a page there, you may remove it.

## Leaving pages behind
List logs, caches and backups that you don't want moved, as in `"leave_behind": ["error_log", "cache/"]`.
An entry is a page's whole name, or a name with `/` after it for every page below it. You can change
that list between runs, until a report says that the old host can be canceled. After that, `move` only
looks again if a page that was left behind could now be an order.

A page that's left behind isn't copied, checked or brought across, and doesn't count in "with N pages".
It can't pause the move or keep the old host needed. But if every page is left behind, the move pauses.
A copy that was made before you listed its page stays at the new host.

A finished move's report counts the old host's pages for each entry, so that you can spot a typo:

    Left behind, as you asked:
      backup.zpi: 0 pages
      cache/: 2 pages
      error_log: 1 page

Where `orders` covers a page too, the longest entry decides, and `orders` wins a tie. So the book
`data/o.csv` moves even if `data/` is left behind. And if `orders/error_log` is left behind, it isn't
one of the orders in `orders/`, even in a revert.

## Limits that could cost you
Each is followed by what to do about it.

**Orders and pages**
- An order that vanishes unseen can't be noticed: one in a page that was never copied, one that a host
  rolls back, or any that goes from the old host. Nor can one that goes from the new host after the
  watch, or after a revert has read its page. Check the books against your payments, and keep backups.
- Two customers' identical lines, one at each host, become one order. Put the time in each.
- An order that reaches a host after the report isn't fetched, and a later move may overwrite it. Look
  there before you cancel or try again, and in progress/replaced/.
- A revert that's refused or stalls after visitors are back fetches no orders, and doesn't mention them.
  Undo your edits to mail's records and to aliases, stop any record that keeps changing, and revert
  again. A mistyped `earlier_ttl_seconds` can't be taken back, so then fetch the orders by hand.
- Shipped lines, or a page that you removed from the new host, come back if the old host's page then
  changes. Lines can also come back in a second attempt's revert. Remove nothing until the last report.
- A page that's sent with no length over plain http, and cut short, counts as whole. Use https urls.
- After the watch, any page by the right name will do, and one that changes twice around an unfinished
  last look can stay outdated. Look over the new site before you cancel. A page that was taken down and
  put up again may falsely have "changed at both hosts", so copy that one yourself.
- A revert after a finished move brings back only orders. Copy your other changes back yourself.
- The refusal for a live shop is only made as an attempt begins. It doesn't see pages that are then left
  behind, or a name that reaches the new host by an outside alias. Never use two folders for one host.
- `status` only shows what was saved, even if the plan has changed or an earlier release left orders
  behind. Run `move` before you cancel.
- Mailboxes, and the databases and programs behind the pages, aren't moved. Move them yourself.

**Mail**
- A lookup service may show less than a record's full time, so the wait for an outside name can be too
  short. The times that an earlier release saw are lost, and a change just before the move or during the
  last look isn't seen. Ask whoever runs that name for its time, and keep the old host for that long
  after its last change. Do the same for a delegated zone, and for a computer that overstays a time.
- An edit that's made and undone between two looks isn't waited out. Wait for its time yourself. For one
  from just before the move, set `earlier_ttl_seconds`.
- A revert diverts mail if, since the switch, you've pointed it at an outside alias of the site. Give
  your mail server a name with an address of its own.
- An SRV record or an alias that you add or edit during the move may follow the site. An unlisted alias
  that you delete or replace during the first wait may get the old host's addresses. Make such edits
  before the move or after it.
- Certificates, SPF records, what an MTA-STS policy says, names behind a DNAME and the servers that an
  outside MX record names aren't checked. See to those before you move.

**Visitors**
- A name that's only for testing or mail can cause the refusal for a live shop. If you're sure that the
  shop isn't live there, remove the new host's pages that the old one has too, or the test name.
- The watch counts while the command is stopped. Keep it running.
- If you edit a site's address after the switch, a revert keeps that edit, even as it says that the names
  lead to the old host. Read its list of edits, and put that record back yourself.
- A record that's added beside a name that used to be an alias, such as a TXT at `www`, refuses the whole
  revert. So does pointing mail at the moved site. Undo that edit, and revert again.
- A revert only checks that the old host lists a page, even one that's left behind. Keep that site whole.
- A list of pages over 16 MiB, which is about 210,000 long names, pauses a move and blocks a revert, even
  if they're left behind. Empty large caches first.

## The services
These are stand-in protocols, so a real provider needs an adapter. demo/stand_ins.py implements them all.

| Service | Request | Reply |
|-|-|-|
| Name service | `GET /zones/ZONE` | `{"version", "time", "negative_ttl", "records"}`. The time is its own, in RFC 3339, and each record is `{"name", "type", "ttl", "values"}`. |
| | `PUT /zones/ZONE` with `{"version", "records"}` | 409 unless the zone is at that version. Otherwise it stores exactly those records, raises the version and replies as for GET. |
| Both hosts | `GET /pages`, `GET /pages/NAME` | A JSON list of every page's name, and a page as visitors get it |
| | `PUT /pages/NAME` | 412 unless `if-match` is the present page's SHA-256 in quotes, or there's no page and `if-none-match` is `*`. The old host only gets this for orders. |
| New host | `GET /addresses` | A JSON list of the addresses that it serves the site at |
| Lookup service | `GET /lookup?name=NAME&type=TYPE` | `{"values", "via", "ttl"}`: the values, the names that aliases led to, and the seconds left |

A page's name is a path such as `index.html` or `jam/café 50%.html`. It's usable unless it has a NUL,
or a part between slashes that's empty, `.` or `..`. Those dots also count before a `;` or between
backslashes. So `blog/`, `/blog` and `a/../b` aren't usable, and the move pauses until the old host
stops listing them, or they're left behind. List such a page by its file's name, as in `blog/index.html`.

## What's proved, and what isn't
The proofs hold for every input. They begin once a service's reply has been read, and end at the call
that sends a request, saves a file or prints a line. They assume that the services keep to the
protocols above. Two jobs that several of the rules rest on are only tested:
- **That the right contents reach the new host.** That's choosing which pages to send, sending the old
  host's version, and comparing the new host's with it, in the copy, the watch and the sweep.
- **That every lookup service is asked,** and that what each one showed is passed on.

Here the *sweep* is the last look for late pages, and the *verdict* is whether the old host can be
canceled. A page *clashes* if it's left for you to merge. The *journal* is the move's saved state, and a
change of records is *in doubt* if it was sent but not confirmed. A *round* is one look at the zone,
the lookup services and the pages.

**Waiting**
- Proved: each answer that's seen to change is waited for, by its full time plus the margin, whether
  it was a name's own record, a wildcard's, or "there's no such record". So is a change whose reply
  was lost, and `earlier_ttl_seconds` as the plan has it when `move` runs. No later change, run or
  attempt shortens a wait, and the saved state can't hold a verdict from before its end.
- Proved: if a lookup service gives values other than the zone's own, the wait is made to outlast the
  time that it shows before the next step is chosen.
- Proved: a record counts as someone else's edit if it's neither as it was last seen nor as a change
  that may have arrived would have it, and never if it's as that change would have it. That each edit
  gets one line of progress, and nothing else does, is only tested.
- Proved: a look that shows an outside name at the old host, or is the first not to, makes that name's
  wait outlast the longest time shown so far. A verdict only says to cancel once the wait that its round
  worked out for the outside names is over.
- Only tested: keeping those names' waits between looks, picking the ones that the zone points at, and
  timing the look; noticing that a lookup service has the right values with too long a time; and pausing
  for one that never catches up.

**Switching, and the verdict**
- Proved: either one needs a round that began after the wait was over, and in which the poll of the
  lookup services raised no objection. Before a switch, that round's copy and its check of the new
  host's addresses have both succeeded. Before a verdict, its sweep has, and the zone was then read
  again and found to be the same.
- Proved: a lookup service objects unless it answers every question, with the published values
  wherever the zone itself has the answer. The questions include each moving name's addresses,
  unless its aliases go round in a circle.
- Proved: the verdict is "can be canceled" only if no address record, outside server, clashing page
  or missing page was found to need the old host. The report has that line exactly when the saved
  verdict says so, and `move` exits with 0 exactly when it has ended with such a report.
- Proved: a copy only overwrites a page that it has saved. Books aside, a sweep only asks to overwrite
  the page that was copied.
- Proved: the sweep's check of a page only passes if the new host serves one by that name, whatever
  is in it. That a missing or clashing page then reaches the verdict is only tested.
- Proved: each page that's copied to the new host is handed to the list of copies before it's sent, and
  each one that the last sweep found to be taken down has a line in the report. Keeping that list, and
  finding those pages from it, are only tested.
- Only tested: comparing addresses; finding outside servers and clashing pages; keeping other names
  where they are; refusing a plan, or a shop that may be live; counting the new site's failures; and the
  lines that show progress.

**Leaving pages behind**
- Proved: a page is covered exactly if an entry is its name, or ends with `/` and begins its name, and is
  longer than each entry for it in `orders`. So a book never is. The copy, the watch and the sweep go by
  the lists that the run was given.
- Proved: the copy and the watch never read a covered page, and the copy and the sweep never send one.
  The sweep never finds one to be clashing or missing, which is how a page keeps the old host needed.
- Every other page is still copied and checked. The proved part is that none is skipped: a copy or a
  sweep only succeeds if it has gone through each one that the old host listed, and there's at least one.
  The watch only passes if it has gone through each one that was copied.
- Only tested: reading the plan's lists and the old host's; that a covered page can't pause the move,
  and isn't brought back by a revert; what happens when the lists change; and the report's section
  and counts.

**Mail** is checked before every change of records, and a change that fails the check isn't made.
- Proved: every change gets that check, against the zone that it replaces. The only exception is
  publishing the same records again, to shut out a change that's in doubt.
- Proved: if the check passes, any two senders try servers with the same preferences and the same
  IPv4 and IPv6 addresses, whatever mix of the records before and after the change each remembers.
  That's for the zone's own name, each name with an MX record, and `also_gets_mail`. A server outside
  the zone is compared by its name, and so is a name whose MX record is in someone else's zone.
- Proved: every version that's seen to be replaced is kept until it's been forgotten. While there's
  one, a change passes only if it makes no difference to a sender that remembers any of them.
- Proved: the steps that are worked out for an attempt rename no server of a name that gets mail and
  has an MTA-STS record at that time. Listing a name's servers, which that claim shares with the code,
  is only tested, and so are the policy of an alias that isn't listed, and that other moves go ahead.
- Only tested: that the check lets a safe move through; noticing an alias or an MX record in someone
  else's zone that points at the site; and one step of a lookup (`Zone.hop`, with delegations and the
  spelling of names and values), which the check shares with its claims. The tests compare it with
  two separate models.

**Reverting**
- Proved: when the journal says that a revert is over, each record that nobody else edited is exactly
  as it was, with its time and its spelling, and each one that the move added is gone. That holds
  through lost replies and edits to other records. It's proved of each of the journal's steps, and
  that they add up across runs relies on the journal reading back as it was saved, which is tested.
- Proved: the report only says "Every record is exactly as it was" if that's so of the zone that was
  last seen. The saved original records are never replaced until a revert is over.
- Only tested: that a revert gets to its end. It's proved to choose a step back whenever its wait is
  over, no change is in doubt and the lookup services agree, but the check on mail can refuse that step.
  After the switch, a revert doesn't begin unless the old host's list of pages can be read, and has one.

**Orders**
- Proved: a merge picks just the lines that a book lacks, so that each line would be there as often as
  in whichever book had it more. A merged book begins with the one that it replaces.
  Splitting a book into lines, their order and writing them out are only tested.
- Proved: a merged book, or an order that's brought back, only adds to the page that it's to replace,
  and is stored on the condition that the host still has that page. Storing it only succeeds if the host
  then serves it.
- Proved: the end of a move only chooses to replace the new host's book if that's empty or just as it
  was sent. The verdict says "some may be left" of an entry exactly if one of its pages was found to
  be clashing or missing, which keeps the old host needed. Telling which pages belong to an entry is
  only tested, and so is taking back a saved verdict that left orders behind.
- Proved: orders are only looked for once the last record is back, and no new attempt begins while the
  saved state has an entry with some left.
- Only tested: that every order is there once when a report says so; that nothing but orders goes to
  the old host; telling when visitors may have reached the new host, or still can; the watch's
  allowance for books; noticing a page that the new host has lost; remembering what's been merged, seen
  or brought back; and the report's lines.

**Stopping:** it's proved that a change is saved before it's sent, and that the lock is taken before
the journal is saved. That a later run then finishes the job is only tested.

**The tests** cover everything else. Whole moves and reverts run against fakes that track what could
still be remembered and where each name's mail could go, with generated zones, kills, power cuts,
lost replies, late changes and two runs at once. The journal also runs through generated stories in
which the owner edits records, and whole moves through ones in which she edits and takes down pages,
or both hosts take orders and she ships them, while she changes what's left behind. In others, outside
names change, the new host loses orders, or she starts a new folder. test/run.sh runs the built
program, with a site of 2,003 pages, and with 4,000 orders in a folder and 600,000 in a book.

**Not covered:** a computer that keeps a record past its time, unless it's one of the lookup
services; records that were replaced before the move, which are waited for but can't be checked for
mail; the times of records in a delegated zone, or hidden by a new delegation; the outside servers
that an outside MX record names; names that reach the site through a DNAME, or through a record other
than MX that's added during the move; databases and programs behind the pages; what certificates
and MTA-STS policies say, a policy that's added during an attempt, and one whose record is in a
delegated zone; and the SPF record for mail that the site sends.
