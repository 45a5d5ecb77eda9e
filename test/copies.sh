#!/bin/sh
# A copy of a depot takes a whole allowance, so a program that makes one has to say `copy`.
set -e
mkdir -p tmp
program=tmp/misuse.stet
trap 'rm -f $program' EXIT

builds() {
  printf 'import call_stack_depot { Depot }\n\npub fn misuse(%s) {\n  %s\n}\n' "$1" "$2" > $program
  stet check $program
}

# Takes a function's parameters and its body, which has to build with its `copy` and not without.
needs_copy() {
  builds "$1" "$2"
  if builds "$1" "$(echo "$2" | sed 's/copy //')" > /dev/null 2>&1; then
    echo "this builds without its copy: $2"
    failed=1
  fi
}

needs_copy 'edit depots: List<Depot>' 'for i in 1..depots.size { depots[0].merge(copy depots[i]) }'
needs_copy 'edit depots: List<Depot>, i: Int' 'other = copy depots[i]; depots[0].merge(other)'
needs_copy 'edit depots: Map<Int, Depot>, a: Int, b: Int' 'depots[a].merge(copy depots[b])'
needs_copy 'edit runs: List<(Text, Depot)>, i: Int' 'runs[0].1.merge(copy runs[i].1)'
needs_copy 'edit depot: Depot' 'depot.merge(copy depot)'
needs_copy 'edit depots: List<Depot>, depot: Depot' 'depots.push(copy depot)'
needs_copy 'edit depots: List<Depot>, take depot: Depot' 'depots.push(copy depot); depots.push(depot)'

[ -z "$failed" ]
