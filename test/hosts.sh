#!/bin/sh
# Builds the library for C, and runs its callers. It runs in the package's folder.
set -eu

stet build --lib c taf.stet -o dist/c

link() {
  cc -O2 -Wall -Wextra -Werror -iquote dist/c "hosts/c/$1.c" dist/c/taf_rt.c dist/c/taf_try.c \
    dist/c/libtaf.a -pthread -o "dist/$1"
}

# Expects show_taf to give this exit status and message for this date and bulletin.
refuses() {
  status=0
  message=$(echo "$4" | dist/show_taf "$3" 2>&1) || status=$?
  [ "$status: $message" = "$1: $2" ] || { echo "expected $1: $2, but got $status: $message"; exit 1; }
}

link show_taf
dist/show_taf 2027-01-31 < hosts/c/sample.txt > dist/sample.out
diff hosts/c/sample.expected dist/sample.out
refuses 1 "show_taf: no forecast was issued for EGLL" 2027-01-31 "TAF EGLL 312000Z NIL="
refuses 1 "show_taf: the arrival date isn't a real date" 2027-02-31 "EGLL 3121/0103 CAVOK"
refuses 1 "show_taf: the valid period runs backward, is over 36 hours long, or doesn't fit the arrival date" \
  2027-01-31 "KJFK 3100/1424 CAVOK"
refuses 2 "usage: show_taf YYYY-MM-DD < bulletin" today ""

# 64 KB of sections that each last for all 36 hours would take about 110 MB.
weather=$(yes DZRASNSGICPLGRGSUPBRFGFUVADUSAHZPYPOSQFCSSDS | head -n 8)
sections=$(yes TEMPO 3100/0112 | head -n 4000)
message=$(echo "KJFK 3100/0112 $weather $sections" | dist/show_taf 2027-01-31 2>&1 > /dev/null) ||
  message="$?: $message"
[ "$message" = "1: show_taf: out of memory" ] || { echo "a hostile bulletin wasn't stopped: $message"; exit 1; }

# Expects show_feed to give this exit status and output for the arguments after them.
feed_says() {
  expected="$1: $2"
  shift 2
  status=0
  message=$(dist/show_feed "$@" 2>&1) || status=$?
  [ "$status: $message" = "$expected" ] || { echo "expected $expected, but got $status: $message"; exit 1; }
}

link show_feed
(cd hosts/c && ../../dist/show_feed 2027-01-07 evening.txt 2027-01-07 amendments.txt) > dist/feed.out
diff hosts/c/feed.expected dist/feed.out
feed_says 0 "hosts/c/sample.txt: Problem at byte 0: the arrival date isn't a real date" \
  2027-02-30 hosts/c/sample.txt
feed_says 1 "show_feed: can't read lost.txt: No such file or directory" \
  2027-01-31 hosts/c/sample.txt 2027-01-31 lost.txt
usage="usage: show_feed YYYY-MM-DD FILE [YYYY-MM-DD FILE]..."
feed_says 2 "$usage"
feed_says 2 "$usage" today hosts/c/sample.txt
feed_says 2 "$usage" 2027-01-31 hosts/c/sample.txt hosts/c/evening.txt

link test_taf
dist/test_taf

link test_feed
dist/test_feed
