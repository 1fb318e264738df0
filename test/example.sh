#!/bin/sh
# Each example journal gives the report that's kept beside it, from a file or from standard input.
set -e

example=$(dirname "$0")/../example
"$PROGRAM" "$example/journal.jsonl" > from_file
diff "$example/report.txt" from_file
"$PROGRAM" < "$example/journal.jsonl" > from_input
diff "$example/report.txt" from_input
"$PROGRAM" "$example/capped.jsonl" > capped
diff "$example/capped.txt" capped

# A report that can't be written isn't taken for a success.
if [ -w /dev/full ]; then
  status=0
  "$PROGRAM" "$example/journal.jsonl" > /dev/full 2> errors || status=$?
  [ "$status" -eq 3 ]
  grep -q "output was lost" errors
fi
