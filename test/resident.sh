#!/bin/sh
# Depots that are nearly empty have to take little resident memory. Tests and development builds
# have an allocator of their own, so this measures a program as a user would build it.
set -e
mkdir -p tmp
stet build bench/many.stet -o tmp/many

# Takes the depots' allowance, their count, and what they have to stay under. Sizes are in MiB.
stays_under() {
  output=$(tmp/many "$1" "$2")
  if [ "${output%% *}" -ge "$3" ]; then
    echo "$2 depots of $1 MiB took $output"
    failed=1
  fi
}

# What a depot takes mustn't depend on how many there are.
for count in 10 100 200; do
  for allowance in 32 64 128 256 1024; do
    stays_under $allowance $count $((count < 15 ? 15 : count))
  done
  for allowance in 8 16; do stays_under $allowance $count $((count * 5)); done
done

[ -z "$failed" ]
