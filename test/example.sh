#!/bin/sh
# The example journal gives the report that's kept beside it, from a file or from standard input.
set -e

example=$(dirname "$0")/../example
"$PROGRAM" "$example/journal.jsonl" > from_file
diff "$example/report.txt" from_file
"$PROGRAM" < "$example/journal.jsonl" > from_input
diff "$example/report.txt" from_input
