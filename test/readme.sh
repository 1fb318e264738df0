#!/bin/sh
# The journal that README.md begins with is the one in example/, and gives the report that it shows.
set -e

project=$(dirname "$0")/..

# Prints the README's first fenced block in the given language.
first_block() {
  awk -v fence="\`\`\`$1" '
    is_inside && $0 == "```" { exit }
    is_inside { print }
    $0 == fence { is_inside = 1 }
  ' "$project/README.md"
}

first_block json | diff - "$project/example/first.jsonl"
"$PROGRAM" "$project/example/first.jsonl" > report
first_block text | diff - report
