#!/bin/sh
# Tables that couldn't be saved mustn't pass for a success.
set -u

[ -w /dev/full ] || { echo "there's no /dev/full" > "$SKIP_FILE"; exit 0; }

"$PROGRAM" recip 8 8 > /dev/full 2> message
[ $? -eq 1 ] && grep -q '^smalltables: the output is incomplete' message
