#!/bin/sh
# Runs the example in README.md, on a free port, and checks that it ends in a page.
set -e
demo="$(dirname "$0")/../demo"

export GATEWAY_URL="$URL" PAGER_URL="$URL" PAGER_TOKEN=placeholder
"$PROGRAM" "$demo/etna.json" --threshold 500 --quorum 2 2> log &
python3 "$demo/services.py" "$PORT" > page || true  # The monitor has to be stopped either way.
kill $!
wait $!

grep '^PAGE .*"site":"rim"' page | grep '"site":"flank"'
grep '^paged ' log
