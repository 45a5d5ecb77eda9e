#!/bin/sh
# A copy of a depot takes a whole allowance, so a program that makes one has to say `copy`.
set -e
mkdir -p tmp
program=tmp/misuse.stet
trap 'rm -f $program' EXIT

builds() {
  printf 'import call_stack_depot { Depot }\n\npub fn misuse(%s) {\n  %s\n}\n' "$1" "$2" > $program
  stet check $program
}

# Takes a function's parameters and its body, which has to build with its `copy` and not without.
needs_copy() {
  builds "$1" "$2"
  if builds "$1" "$(echo "$2" | sed 's/copy //')" > /dev/null 2>&1; then
    echo "this builds without its copy: $2"
    failed=1
  fi
}

needs_copy 'edit depots: List<Depot>' 'for i in 1..depots.size { depots[0].merge(copy depots[i]) }'

[ -z "$failed" ]
