# Website Moving Day

`moving-day` moves a small shop's website to a new host without losing orders or mail, and tells you
when the old host can be canceled.

Your domain's name records, which together are its *zone*, tell visitors where the site lives. Other
computers remember each record for a stated time, so some visitors still reach the old host after you
change one. The program waits those times out, and asks several outside *lookup services* what they see.

**A real provider needs an adapter.** The program only speaks the small HTTP protocols under
[Writing an adapter](#writing-an-adapter), and comes with stand-ins for trying it out.

## How a move goes
1. It shortens the times of the site's records, and waits until the old times have run out.
2. If your mail or another name points through the site's names, it gives them records of their own,
   so that they stay where they are. Then it waits again.
3. It copies the pages, reads each one back, and points the site's names at the new host. That change
   is the *switch*.
4. It keeps checking that the new host serves the pages as they were copied, by default for at least
   half an hour. That's the *watch*.
5. It restores the times, and waits until nobody can be sent to the old host. Then it takes a *last look*
   at both hosts, to bring across late orders and pages, and reports.

If the new host fails three checks, the program *reverts*: it puts your records back, and then fetches
the orders that the new host took. An *attempt* lasts from step 1 until the site has moved or been
reverted, however often you stop and restart the command on the way.

## Try it
Run this from the top of the project, with Python 3.10 or later. It builds the program, starts the
stand-ins, which write a plan.json, and then moves a pretend shop in about ten seconds.

    stet build
    project=$PWD
    cd "$(mktemp -d)"
    python3 "$project/demo/stand_ins.py" --seconds 60 &
    sleep 2
    "$project/tmp/main" plan
    "$project/tmp/main" move

Apart from the time, the report ends like this:

    Moved shop.example, www.shop.example, with 2 pages.
    Records that changed:
      shop.example A: 192.0.2.1 -> 198.51.100.7
    Mail goes to:
      shop.example: mx.post.example
    The old host can be canceled. Every earlier record was forgotten by 2027-01-07 21:02:21 UTC.
    If your mail or your domain is on the same bill, cancel only the web hosting.

To see other endings, start the stand-ins with `--mail-on-old-host`, `--break-new-host`,
`--take-pages-down`, `--orders 3` or `--leave-behind img/`.

## Moving your own site
First read [the limits](#limits-that-could-cost-you). Then make a folder for the move, with a plan.json
like this one.

```json
{
  "zone": "shop.example",
  "names": ["shop.example", "www.shop.example"],
  "name_service": "https://names.example/api",
  "old_host": {"url": "https://old.example/shop", "addresses": ["192.0.2.1"]},
  "new_host": {"url": "https://new.example/shop", "addresses": ["198.51.100.7"]},
  "lookups": ["https://lisbon.example", "https://osaka.example"]
}
```
List all of the old host's addresses, and at least two lookup services. No url may use a name that's
moving, since that would lead to the new host after the switch. You can also add these fields.

| Field | Default | Meaning |
|-|-|-|
| `also_gets_mail` | none | Names below the zone that get mail without an MX record |
| `orders` | none | The pages that hold your orders, as described below |
| `leave_behind` | none | The pages that you don't want moved, as described below |
| `earlier_ttl_seconds` | 0 | If you've just changed or shortened a record, the time that it had before |
| `short_ttl_seconds` | 300 | The shortened time |
| `margin_seconds` | 60 | Added to each wait, for name servers that are slow to catch up |
| `watch_seconds` | 1800 | The least time from the switch to the end of the watch |
| `poll_seconds` | 60 | The time between checks |
| `patience_seconds` | 3600 | How long to keep trying a service that's down or behind, before pausing |

If a service needs a bearer token, set `NAME_SERVICE_TOKEN`, `OLD_HOST_TOKEN` or `NEW_HOST_TOKEN`. Then
run `plan` in that folder, followed by `move`.

| Command | What it does |
|-|-|
| `plan` | It shows each change and how long the move takes, and changes nothing. |
| `move` | It moves the site. You can stop it at any point, and run it again to carry on. After a revert, it begins a new attempt. |
| `revert` | It puts the original records back, and then fetches orders. Stop a running `move` first, with Ctrl-C. |
| `status` | It says how far the move has got, without calling any service. |

The exit code is 0 when it's done, 1 if `move` ended in a revert, 2 if it refused, and 3 if it paused and
should be run again. It's 4 if the site has moved but the old host is still needed, or if `revert` may
have left orders at the new one.

Don't edit the new host's pages until the move is over, since the watch counts that as a failure. If a
record is edited during the move, the program names it and waits that out too. If you take a page down at
the old host after it's been copied, it stays at the new one, and the report tells you so.

Keep the folder progress/, which has your original records and all that the program knows of the move.
To change the names or addresses of a move that has begun, revert it and start again in the same folder.
If a finished move forgot a name, point that name at the new host yourself, and run `move` again.

Use a new folder only for another host, since its copy could roll back a shop that's already live. As a
precaution, a folder's first attempt at a host is refused if an address record already leads there, and
both hosts have a page of the same name that would be copied.

### Keeping your orders
While the records change, either host may take an order. To keep them all, list where the shop puts
them, as in `"orders": ["orders.csv", "orders/"]`. A page's name is a *book*, with one order on each
line. A name with `/` after it is a folder, in which each page is one order.

The watch lets a book grow. If it has only grown at both hosts, the last look adds the lines that the
new host's book lacks. A revert does the same in the other direction, and copies back the orders that
the old host's folder lacks. Anything that can't be merged safely is listed for you in the report:

    Orders:
      old.csv: at neither host
      orders.csv: all at the old host
      orders/: some may be left at the new host
    Merge these by hand, and remove the new host's:
      orders/7
    Keep both hosts, and run `moving-day revert` again.

Orders may also be left because a host is down or refuses, and standard error then says why. Running
`revert` or `move` tries again, and no new attempt begins until none are left. If the new host is gone
for good, take `orders` out of the plan. If it lost a copied page of orders before the watch passed, have
that restored. If you can't, or you removed it yourself, put the old host's in its place.

### Leaving pages behind
List logs, caches and backups that you don't want moved, as in `"leave_behind": ["error_log", "cache/"]`.
These pages aren't copied or checked, and don't keep the old host needed. The report counts the pages for
each entry, so that you can spot a typo.

You can change both lists between runs. Where both cover a page, the longest entry decides, and `orders`
wins a tie. So the book `data/o.csv` moves even if `data/` is left behind, and you can leave
`orders/error_log` behind without its being taken for an order.

## Limits that could cost you
Each is followed by what to do about it.

**Orders and pages**
- An order that vanishes unseen can't be noticed: one in a page that was never copied, one that a host
  rolls back, or any that goes from the old host. Nor can one that goes from the new host after the
  watch, or after a revert has read its page. Check the books against your payments, and keep backups.
- Two customers' identical lines, one at each host, become one order, and so do two pages with the same
  name and contents. Put the time in each order.
- An order that reaches a host after the report isn't fetched, and a later move may overwrite it. Look
  there before you cancel or try again, and in progress/replaced/, which keeps what a copy overwrote.
- Shipped lines, or a page that you removed from the new host, come back if the old host's page then
  changes. Lines can also come back in a second attempt's revert. Remove nothing until the last report.
- A page that's sent with no length over plain http, and cut short, counts as whole. Use https urls.
- After the watch, any page by the right name will do, and one that changes twice around an unfinished
  last look can stay outdated. Look over the new site before you cancel. Such a page, or one that was
  taken down and put up again, may falsely have "changed at both hosts", so copy that one yourself.
- A page that was copied before you left it behind stays at the new host. Remove it there yourself.
- A revert after a finished move brings back only orders. Copy your other changes back yourself.
- The refusal for a live shop is only made as an attempt begins. It doesn't see pages that are then left
  behind, or a name that reaches the new host by an outside alias. Never use two folders for one host.
- `status` only shows what was saved. It may say to cancel even though the plan has changed, or an earlier
  release left orders behind. Run `move` before you cancel.
- Mailboxes, and the databases and programs behind the pages, aren't moved. Move them yourself.

**Mail and remembered records**
- If your zone points at an outside name that has left the old host, such as a mail server's, the wait
  goes by the longest time that a lookup service showed, which can be too short. The times that an earlier
  release saw are lost, and a change just before the move or during the last look isn't seen. Ask whoever
  runs that name for its time, and keep the old host for that long after its last change.
- The waits don't cover records in a delegated zone, or those that a new delegation hides. Nor do they
  cover a computer that keeps a record past its time, unless it's one of the lookup services. Find out
  those times too, and keep the old host for that long.
- An edit that's made and undone between two readings of the zone isn't seen. Wait for its time yourself.
- Records that you replaced before the move aren't seen either. Set `earlier_ttl_seconds` to wait for them.
  They still can't be checked for mail, so if mail used them, let them run out before you begin.
- A revert diverts mail if, since the switch, you've pointed it at an outside alias of the site. Give
  your mail server a name with an address of its own.
- An alias, an SRV record or any other but an MX record may follow the site, if you add or edit it during
  the move. An unlisted alias that you delete or replace during the first wait may get the old host's
  addresses. Make such edits before the move or after it.
- A mail server that's known by a moving name gets a new name, which `plan` shows. Add that to its
  certificate before you move. If the mail has an MTA-STS policy, the move is refused, so first give the
  server a name of its own, in the MX record, the policy and the certificate.
- Certificates, SPF records, names behind a DNAME and the outside servers that an outside MX record names
  aren't checked. Nor is what an MTA-STS policy says, or a policy that's in a delegated zone or is added
  during an attempt. See to those before you move.

**Visitors and reverts**
- A name that's only for testing or mail can cause the refusal for a live shop. If you're sure that the
  shop isn't live there, remove the new host's pages that the old one has too, or the test name.
- The watch's time counts while the command is stopped, though nothing is checked then. Keep it running.
- If you edit a site's address after the switch, a revert keeps that edit, even as it says that the names
  lead to the old host. Read its list of edits, and put that record back yourself.
- A record that's added beside a name that used to be an alias, such as a TXT at `www`, refuses the whole
  revert. So does pointing mail at the moved site. Undo that edit, and revert again.
- A revert that's refused or stalls after visitors are back fetches no orders, and doesn't mention them.
  Undo your edits to mail's records and to aliases, stop any record that keeps changing, and revert
  again. A mistyped `earlier_ttl_seconds` can't be taken back, so then fetch the orders by hand.
- A revert only checks that the old host lists a page, even one that's left behind. Keep that site whole.
- A list of pages over 16 MiB, which is about 210,000 long names, pauses a move and blocks a revert, even
  if they're left behind. Empty large caches first.

## What's proved, and what's only tested
A proof holds for every input, while a test only tries some. The proofs begin once a service's reply has
been read, and end at the call that sends a request, saves a file or prints a line. They assume that the
services keep to their protocols. Take anything that isn't called proved here as only tested.

### Waiting
It's proved that each answer that the program sees change in your zone is waited out, for its full time
plus the margin. That includes a wildcard's answer, "there's no such record", and a change whose reply
was lost. The wait also covers `earlier_ttl_seconds`, and the time on any outdated answer that a lookup
service gives. No later change, run or attempt shortens it.

It's also proved that an outside name that's shown at the old host, or has just left it, gets a wait of
the longest time shown for it. Keeping those names' waits, timing them and picking the ones that apply
are only tested. So is that every lookup service is asked and has its answers passed on, and noticing a
right answer with too long a time.

### Switching and canceling
It's proved that the switch and a finished move's report only come once the wait for your zone is over,
and no lookup service has objected. A service objects unless it answers every question, with the
published values wherever your zone has the answer. The switch only follows a successful copy and check
of the new host's addresses. The report only follows a successful last look, after which the zone was
read again and hadn't changed.

It's proved that the report only says to cancel once the wait for outside names is over too, and if no
address record, outside server, unmerged page or missing page was found to need the old host. `move`
exits with 0 exactly when it says so. Finding those servers and pages, comparing addresses, counting
failed checks, and refusing a plan or a live shop are only tested.

### Mail
Every change of records is checked for mail, and isn't made if it fails. It's proved that no change
skips that check. It's also proved that if it passes, all senders try servers with the same preferences
and addresses, whatever mix of the records before and after the change they remember. That's for your
domain, each name with an MX record, and `also_gets_mail`. Nor does the change matter to a sender that
still remembers an earlier version that the program saw. A server outside your zone is only compared by
its name, and so is a name whose MX record is in someone else's zone.

It's proved that the steps that are planned for an attempt rename no server whose mail then has an
MTA-STS policy. These proofs rely on the program's own way of following a name and listing its servers,
which is only tested. So are letting a safe move through, and noticing an outside record that points at
the site.

### Pages
It's proved that the copy and the last look go through every page that the old host lists, and the
watch through every one that was copied, except just those that the plan's lists leave behind. Those
are never sent to the new host, read by the copy or the watch, or found to be unmerged or missing.

It's proved that a copy only overwrites a page that it has saved, and that, books aside, the last look
only asks to overwrite the version that was copied. It only passes a page if the new host serves one by
that name. **That the right contents reach the new host is only tested,** and so are reading the lists,
counting the pages that are left behind, and finding the ones that you took down.

### Orders
It's proved that a merge picks just the lines that a book lacks, and that the merged book begins with
the one that it replaces. A merged book, or an order that's brought back, only adds to a host's page,
is stored on the condition that the page hasn't changed, and is read back. The last look only chooses
to replace the new host's book whole if that's empty, or just as it was sent.

It's also proved that the old host stays needed if that look finds that some orders may be left, that a
revert only fetches orders once the last record is back, and that no new attempt begins while some are
saved as left. **That every order is there once when a report says so is only tested.** So are
splitting a book into lines and writing them out, and sending nothing but orders to the old host.

### Reverting and stopping
It's proved that when a revert is over, each record that nobody else edited is exactly as it was, and
each one that the move added is gone, even if replies were lost. The report only says "Every record is
exactly as it was" if that's so of the zone that was last seen.

It's also proved that each change of records is saved before it's sent, that a run takes the folder's
lock before it saves the state of the move, and that your original records stay saved until a revert is
over. That the saved files read back as they were written, that a later run finishes the job and that a
revert gets to its end are only tested.

### The tests
They run whole moves and reverts against fakes that track what could still be remembered, and where
each name's mail could go. They use generated zones and stories, kills, power cuts, lost replies and
two runs at once. test/run.sh runs the built program with a site of 2,003 pages, and with 4,000 orders
in a folder and 600,000 in a book.

## Writing an adapter
An adapter answers these requests for your provider. demo/stand_ins.py implements them all.

| Service | Request | Reply |
|-|-|-|
| Name service | `GET /zones/ZONE` | `{"version", "time", "negative_ttl", "records"}`. The time is its own, in RFC 3339, and each record is `{"name", "type", "ttl", "values"}`. |
| | `PUT /zones/ZONE` with `{"version", "records"}` | 409 unless the zone is at that version. Otherwise it stores exactly those records, raises the version and replies as for GET. |
| Both hosts | `GET /pages`, `GET /pages/NAME` | A JSON list of every page's name, and a page as visitors get it |
| | `PUT /pages/NAME` | 412 unless `if-match` is the present page's SHA-256 in quotes, or there's no page and `if-none-match` is `*`. The old host only gets this for orders. |
| New host | `GET /addresses` | A JSON list of the addresses that it serves the site at |
| Lookup service | `GET /lookup?name=NAME&type=TYPE` | `{"values", "via", "ttl"}`: the values, the names that aliases led to, and the seconds left |

A page's name is a path such as `index.html` or `jam/café 50%.html`. It's usable unless it has a NUL,
or a part between slashes that's empty, `.` or `..`. Those dots also count before a `;` or between
backslashes. So `blog/`, `/blog` and `a/../b` aren't usable, and the move pauses until the old host
stops listing them, or they're left behind. List such a page by its file's name, as in `blog/index.html`.

## Changing the program
Start with src/main.stet, which has the commands. src/worker.stet carries out a move in rounds, and
src/journal.stet is its saved state, with the rules for what it may do next. src/stages.stet works out the
records, src/pages/ has the copy, the watch and the last look, and src/recovery.stet fetches orders after a
revert. The tests of whole commands are in src/main.tests and, by subject, in src/scenes/. NOTES.md has
the rules that must always hold, and the finer ones that this page leaves out.

A change has to pass `stet prove --thorough`, and then `stet test --thorough --scripts`.
