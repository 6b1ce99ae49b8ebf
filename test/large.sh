#!/bin/sh
# Assesses a cooperative far larger than a real one: 10,000 members who each deliver every week.
set -eu
example=$(cd "$(dirname "$0")/../example" && pwd)
work=$(mktemp -d)
trap 'rm -rf "$work"' EXIT
cd "$work"

# Each of 100 inspectors passes 100 farms. The auditor visits the first 100 farms twice, and finds a
# lapse at two of them, both inspector I0's. That suspends two members, and leaves none unverified,
# since the auditor saw all of I0's farms.
awk 'function comma(i) { return i ? "," : "" }
BEGIN {
  n = 10000
  printf "{\"from\":\"2026-01-01\",\"to\":\"2026-12-31\",\"members\":["
  for (i = 0; i < n; i++)
    printf "%s{\"id\":\"M%d\",\"farms\":[{\"id\":\"F%d\",\"hectares\":0.2}]}", comma(i), i, i
  printf "],\"inspectors\":["
  for (i = 0; i < 100; i++) printf "%s\"I%d\"", comma(i), i
  printf "],\"deliveries\":["
  for (i = 0; i < n * 52; i++)
    printf "%s{\"farm\":\"F%d\",\"date\":\"2026-06-01\",\"kg\":40.01}", comma(i), i % n
  printf "],\"inspections\":["
  for (i = 0; i < n; i++)
    printf "%s{\"farm\":\"F%d\",\"date\":\"2026-05-01\",\"inspector\":\"I%d\",\"lapses\":[]}",
      comma(i), i, int(i / 100)
  printf "],\"audits\":["
  for (i = 0; i < 200; i++)
    printf "%s{\"farm\":\"F%d\",\"date\":\"2026-09-0%d\",\"lapses\":[%s]}",
      comma(i), i % 100, 1 + int(i / 100), (i % 100 < 2 ? "\"river-buffer\"" : "")
  print "]}"
}' > season.json

"$PROGRAM" "$example/scheme.json" season.json > report
tr -s ' ' < report > out
grep -qx 'The group keeps its certificate.' out
grep -qx 'All farms 10000 100 100' out
grep -qx 'I0 100 2 unreliable: repeated misses' out
grep -qx 'Total 20,805,200.00 20,801,038.96 4,161.04' out

"$PROGRAM" --json "$example/scheme.json" season.json > out
[ "$(grep -c '"standing": "good"' out)" = 9998 ]

# With a shorter time limit, nobody is blamed for the two lapses, and they still count. A sample of
# 80% needs 7,900 more farms, which is 80 each for inspectors I1 to I79, and 79 each for the rest.
sed 's/"compare_within_days": 180/"compare_within_days": 30/; s/"square_root": true/"percent": 80/' \
  "$example/scheme.json" > scheme.json
"$PROGRAM" scheme.json season.json > report
tr -s ' ' < report > out
grep -qx 'Audited members with a missed lapse 2 of 100' out
[ "$(grep -cx 'F[01] 2026-05-01 2026-09-01 river-buffer' out)" = 2 ]
awk '/would complete the sample/ { picks[int(substr($1, 2) / 100)]++ }
END { for (i = 1; i < 100; i++) if (picks[i] != (i < 80 ? 80 : 79)) exit 1 }' out

# With ten farms to each member, a sample of 10% needs 900 more farms, all of different members.
sed 's/]},{"id":"M[0-9]*[1-9]","farms":\[/,/g' season.json > estates.json
sed 's/"square_root": true/"percent": 10/' "$example/scheme.json" > scheme.json
"$PROGRAM" scheme.json estates.json > report
awk '/would complete the sample/ { picks++; if (!seen[$2]++) members++ }
END { exit picks != 900 || members != 900 }' report

# The same deliveries spread over 48 days, with dated leaf. The two suspended members lose their
# leaf from 2 August on, which is 20 deliveries each.
tr '}' '\n' < season.json | awk '/"kg"/ {
  day = (51 - int(deliveries / 10000)) % 48
  deliveries++
  sub("06-01", sprintf("%02d-%02d", 1 + int(day / 4), 2 + day % 4 * 7))
}
NF { print $0 "}" }' > spread.json
sed 's/"limits":/"dated_leaf": {"look_back_days": 30}, &/' "$example/scheme.json" > scheme.json
"$PROGRAM" scheme.json spread.json > report
tr -s ' ' < report > out
[ "$(grep -cx 'M[01] 2026-08-02 2026-12-31 river-buffer' out)" = 2 ]
grep -qx 'Total 20,805,200.00 20,803,599.60 1,600.40' out

# The ledger is in order, and has the same totals.
"$PROGRAM" --ledger scheme.json spread.json > ledger
tail -n +2 ledger > rows
LC_ALL=C sort -c -t, -k1,1 -k3.2,3n rows
tr -d . < rows | awk -F, '{ delivered += $4; certified += $5; uncertified += $6 }
END { printf "%d %.0f %.0f %.0f\n", NR, delivered, certified, uncertified }' > out
grep -qx '480000 2080520000 2080359960 160040' out

# Now the inspectors find a lapse at each of the 9,900 unaudited farms. With 14 days' grace, the half
# that they pass on 15 May are forgiven, and those that they pass a day later lose 7 deliveries each.
awk -F'"' '/"inspector":/ && (farm = substr($4, 2) + 0) >= 100 {
  again = $0
  sub("05-01", "05-" (15 + farm % 2), again)
  sub(/\[\]/, "[\"river-buffer\"]")
  $0 = $0 again
} { print }' spread.json > mended.json
sed 's/"river-buffer",/& "grace_days": 14,/' scheme.json > forgiving.json
"$PROGRAM" forgiving.json mended.json > report
tr -s ' ' < report > out
[ "$(grep -c '^M[0-9]* 2026-' out)" = 4952 ]
[ "$(grep -cx 'M[0-9]*[13579] 2026-04-01 2026-05-16 river-buffer' out)" = 4950 ]
grep -qx 'Total 20,805,200.00 19,417,253.10 1,387,946.90' out
[ "$(grep -c ' inspector 2026-' out)" = 4950 ]
[ "$(grep -cx 'M[0-9]*[02468] F[0-9]* river-buffer 2026-05-01 inspector 2026-05-15' out)" = 4950 ]
