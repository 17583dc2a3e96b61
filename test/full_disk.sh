#!/bin/sh
# The built program, $PROGRAM, has to say so when its report can't be written.
[ -c /dev/full ] || { echo "there's no /dev/full" > "$SKIP_FILE"; exit 0; }

echo sender,text > inbox.csv
"$PROGRAM" resend inbox.csv > /dev/full 2> errors
code=$?
cat errors
[ "$code" -eq 3 ] && grep -q "output was lost" errors
