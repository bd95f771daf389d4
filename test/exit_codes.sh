#!/bin/sh
# Checks the built program's exit codes, with real files and a full disk.
set -eu

cat > articles <<'END'
{"number": 2, "title": "VPN", "body": "help", "archived": false}
{"number": 3, "title": "VPN", "body": "vpn", "archived": true}
END
"$PROGRAM" search articles vpn > out
printf 'rank     score  article  title\n   1  0.395563       #2  VPN\n' | diff - out

code=0
"$PROGRAM" search missing vpn 2> err || code=$?
test "$code" = 2

code=0
"$PROGRAM" search articles vpn > /dev/full 2> err || code=$?
test "$code" = 3

echo '{"query": "vpn"}' > queries
code=0
"$PROGRAM" compare articles queries > /dev/full 2> err || code=$?
test "$code" = 3

# No candidate can win here, but lost output outranks that.
echo '{"query": "vpn", "good": [2]}' > queries
code=0
"$PROGRAM" tune articles queries > out || code=$?
test "$code" = 4

code=0
"$PROGRAM" tune articles queries > /dev/full 2> err || code=$?
test "$code" = 3
