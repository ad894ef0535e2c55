# Website Moving Day

`moving-day` moves a small website to a new host without losing orders or mail, and says when the
old host can be canceled. It takes these steps:

1. It shortens the times for which the site's name records are remembered, and waits out the old times.
2. If mail or another name points through the site's names, it gives them records of their own, and
   waits again.
3. It copies the pages, reads each one back, and only then points the site's names at the new host.
4. It watches the new site while it polls several lookup services. If the site fails three checks,
   it reverts.
5. It restores the times, brings across any late orders from the old host, and reports.

## Try it
This builds the program and moves a pretend shop, in about ten seconds. The stand-ins need Python 3.10.

    stet build
    project=$PWD
    cd "$(mktemp -d)"
    python3 "$project/demo/stand_ins.py" --seconds 60 &
    sleep 2
    "$project/tmp/main" plan
    "$project/tmp/main" move

The report ends like this:

    Moved shop.example, www.shop.example, with 2 pages.
    Records that changed:
      shop.example A: 192.0.2.1 -> 198.51.100.7
    Mail goes to:
      shop.example: mx.post.example
    The old host can be canceled. Every earlier record was forgotten by 2027-01-07 21:02:21 UTC.
    If your mail or your domain is on the same bill, cancel only the web hosting.

To see the other endings, start the stand-ins with `--mail-on-old-host` or `--break-new-host`.

## Commands
Give each move a folder of its own, with a plan.json, and run these there.

| Command | What it does |
|-|-|
| `plan` | Shows each change and how long the move takes. It changes nothing. |
| `move` | Moves the site. You can stop it at any point, and run it again to carry on. The site is only watched while it runs. |
| `revert` | Puts the original records back. Stop a running `move` first, with Ctrl-C. |
| `status` | Says how far the move has got, without calling anything. |

The exit code is 0 when it's done, 1 if `move` ended in a revert, 2 if it refused, 3 if it paused and
should be run again, and 4 if the site has moved but the old host is still needed.

Keep the folder progress/, which has the original records. Don't edit the new host's pages until
the move is over, since a page that differs counts as a failure.

## The plan
```json
{
  "zone": "shop.example",
  "names": ["shop.example", "www.shop.example"],
  "name_service": "https://names.example/api",
  "old_host": {"url": "https://old.example/shop", "addresses": ["192.0.2.1"]},
  "new_host": {"url": "https://new.example/shop", "addresses": ["198.51.100.7"]},
  "lookups": ["https://lisbon.example", "https://osaka.example"]
}
```
List all of the old host's addresses, and at least two lookup services. These fields are optional:

| Field | Default | Meaning |
|-|-|-|
| `also_gets_mail` | none | Names below the zone that get mail without an MX record |
| `earlier_ttl_seconds` | 0 | If you've just changed or shortened a record, the time that it had before |
| `short_ttl_seconds` | 300 | The shortened time |
| `margin_seconds` | 60 | Added to each wait, for name servers that are slow to catch up |
| `watch_seconds` | 1800 | The least time for which the new site is watched |
| `poll_seconds` | 60 | The time between checks |
| `patience_seconds` | 3600 | How long to keep trying a service that's down or behind, before pausing |

If `NAME_SERVICE_TOKEN`, `OLD_HOST_TOKEN` or `NEW_HOST_TOKEN` is set, it's sent to that service as a
bearer token.

## The services
These are stand-in protocols, so a real provider needs an adapter. demo/stand_ins.py implements them all.

| Service | Request | Reply |
|-|-|-|
| Name service | `GET /zones/ZONE` | `{"version", "time", "negative_ttl", "records"}`. The time is its own, in RFC 3339, and each record is `{"name", "type", "ttl", "values"}`. |
| | `PUT /zones/ZONE` with `{"version", "records"}` | 409 unless the zone is at that version. Otherwise it stores exactly those records, raises the version and replies as for GET. |
| Both hosts | `GET /pages`, `GET /pages/NAME` | A JSON list of every page's name, and a page as visitors get it |
| New host | `PUT /pages/NAME` | 412 unless `if-match` is the present page's SHA-256 in quotes, or there's no page and `if-none-match` is `*` |
| | `GET /addresses` | A JSON list of the addresses that it serves the site at |
| Lookup service | `GET /lookup?name=NAME&type=TYPE` | `{"values", "via", "ttl"}`: the values, the names that aliases led to, and the seconds left |

## What's proved, and what isn't
**Proved, for every input:**
- Each record that's seen to change or go is waited for, by its full time plus the margin. A later
  change never shortens that wait, and the saved state can't hold a verdict from before its end.
- A switch or a verdict is only chosen once that wait is over, the lookup services agree and the
  pages are good. Finding out whether they agree, and whether the pages are good, is only tested.
- The verdict is "can be canceled" only if no address record, outside server or clashing page was
  found to need the old host. Comparing addresses, finding those servers and pages, and wording
  the report are only tested.
- A revert's changes, made in order, give exactly the original records if nobody else edited them.
  That the command makes them all is only tested.

**Checked before every change of records:** that mail reaches the same servers from any mix of the
records before and after it. The check itself is tested, and its moves are compared with a separate
model of a sender on generated zones.

**Only tested:** everything else. Whole moves and reverts run against fakes that track what could
still be remembered, with kills, power cuts, lost replies, late changes and two runs at once.
test/run.sh runs the built program, with a site of 2,003 pages.

**Not covered:** a computer that keeps a record past its time, unless it's one of the lookup
services; databases and programs behind the pages; certificates; and the SPF record for mail that
the site sends.
