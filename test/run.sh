#!/bin/sh
# Runs the built program, $PROGRAM, against the demo's stand-ins, in real time.
set -e
stand_ins=$(cd "$(dirname "$0")/../demo" && pwd)/stand_ins.py
export NAME_SERVICE_TOKEN=a OLD_HOST_TOKEN=b NEW_HOST_TOKEN=c

# Runs a command, saves what it prints in the file out, and checks its exit code.
expect_exit() {
  code=0
  "$PROGRAM" "$2" > out 2>&1 || code=$?
  [ "$code" = "$1" ] || { echo "$2: expected exit code $1, but got $code: $(cat out)"; exit 1; }
}

expect_text() {
  grep -qF -- "$1" out || { echo "expected '$1', but got: $(cat out)"; exit 1; }
}

# Runs a case in a folder of its own, beside stand-ins that are started with the other arguments.
with_stand_ins() (
  case_name=$1
  shift
  mkdir "$case_name"
  cd "$case_name"
  python3 "$stand_ins" "$@" &
  server=$!
  trap 'kill $server' EXIT
  until [ -s plan.json ]; do
    kill -0 $server
    sleep 0.1
  done
  "$case_name"
)

large_site() {
  expect_exit 0 move
  expect_text 'with 2,003 pages'
  expect_text 'The old host can be canceled.'
}

large_site_taken_down() {
  expect_exit 0 move
  expect_exit 0 status
  expect_text 'Taken down at the old host, but still at the new one:'
  [ "$(grep -c '^  jams/' out)" = 2000 ] || { echo "expected 2000 pages: $(head -20 out)"; exit 1; }
}

large_folder_left_behind() {
  expect_exit 0 move
  expect_text 'with 2 pages'
  expect_text '  jam/: 0 pages'
  expect_text '  jams/: 2,000 pages'
}

mail_stays_and_revert() {
  expect_exit 0 plan
  expect_text 'shop.example MX: 10 shop.example -> 10 mail-stays.shop.example'
  expect_exit 4 move
  expect_text "Don't cancel the old host yet:"
  expect_exit 0 revert
  expect_text 'Every record is exactly as it was.'
}

# Prints how many pages are in a host's folder of orders, and how many lines its book has.
count_orders() {
  python3 - "$1" <<'END'
import json, sys
from urllib.request import ProxyHandler, build_opener
url = json.load(open("plan.json"))[sys.argv[1]]["url"]
get = build_opener(ProxyHandler({})).open
lines = get(f"{url}/pages/orders.csv").read().splitlines()
assert len(set(lines)) == len(lines)
print(sum(name.startswith("orders/") for name in json.load(get(f"{url}/pages"))), len(lines))
END
}

many_orders() {
  expect_exit 0 move
  expect_text 'orders.csv: all at the new host'
  [ "$(count_orders new_host)" = '4000 600000' ] || { echo 'orders were lost'; exit 1; }
  expect_exit 0 revert
  expect_text 'orders/: all at the old host'
  [ "$(count_orders old_host)" = '4000 600000' ] || { echo "orders didn't come back"; exit 1; }
}

broken_new_host() {
  expect_exit 1 move
  expect_text 'The move was reverted, because the new host failed'
  expect_text 'Every record is exactly as it was.'
}

expect_exit 0 --help
expect_text usage
expect_exit 2 plan
expect_text plan.json

with_stand_ins large_site --more-pages 2000 --video-megabytes 40 &
first=$!
with_stand_ins mail_stays_and_revert --mail-on-old-host &
second=$!
with_stand_ins broken_new_host --break-new-host &
third=$!
with_stand_ins large_site_taken_down --more-pages 2000 --take-pages-down &
fourth=$!
with_stand_ins many_orders --orders 2000 &
fifth=$!
with_stand_ins large_folder_left_behind --more-pages 2000 --leave-behind jams/ jam/ &
sixth=$!

status=0
for job in $first $second $third $fourth $fifth $sixth; do wait "$job" || status=1; done
exit $status
