#!/bin/sh
# Runs the built program, $PROGRAM, on a cap table far larger than a real one: 100 preferred classes,
# 2,000 strikes and 100,000 holders.
set -eu

scratch=$(mktemp -d)
trap 'rm -rf "$scratch"' EXIT
cd "$scratch"

awk 'BEGIN {
  print "{\"classes\": ["
  for (i = 1; i <= 100; i++) {
    terms = i % 3 == 0 ? "" : ", \"participates\": true"
    if (i % 3 == 1) terms = terms ", \"cap\": " i * 30000
    printf "{\"name\": \"P%d\", \"kind\": \"preferred\", \"preference\": %d, \"rank\": %d%s,", \
      i, i * 10000, 1 + i % 7, terms
    printf " \"holders\": {\"Fund %d\": 70001, \"Fund %d\": 30002}},\n", i, i + 1
  }
  for (i = 1; i <= 2000; i++) {
    printf "{\"name\": \"O%d\", \"kind\": \"options\", \"strike\": %d.%02d,", i, i / 100, i % 100
    printf " \"holders\": {\"H%d\": 1003}},\n", i
  }
  printf "{\"name\": \"Common\", \"kind\": \"common\", \"holders\": {\"H0\": 1"
  for (i = 1; i < 100000; i++) printf ", \"H%d\": %d", i, 1 + i % 97
  print "}}]}"
}' > large.json

# Adds up the holders' own lines, in cents. The shell does the sum, since awk would round it.
printed_cents() {
  total=0
  for cents in $(sed -nE 's/^(H|Fund )[0-9]+ +\$//p' out | tr -d ,. | sed 's/^0*//'); do
    total=$((total + cents))
  done
  echo "$total"
}

# The prices fall among the preferences, among the breakpoints, and at the limit.
for price in 20,000,000.01 180,000,000.07 1,000,000,000,000,000.00; do
  "$PROGRAM" large.json "$(echo "$price" | tr -d ,)" > out
  grep -qx "Total  *\\\$$price" out || { echo "the payouts don't add up to $price"; exit 1; }
  [ "$(printed_cents)" = "$(echo "$price" | tr -d ,.)" ] ||
    { echo "the holders' lines don't add up to $price"; exit 1; }
  grep -q '^Settled' out || { echo "a sale at $price isn't settled"; exit 1; }
done

if [ -w /dev/full ]; then
  code=0
  "$PROGRAM" large.json 1 > /dev/full 2> err || code=$?
  [ "$code" = 3 ] || { echo "lost output should exit with 3, and not $code"; exit 1; }
fi
