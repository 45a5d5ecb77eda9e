#!/bin/sh
# Each of README.md's examples has to build without a warning, in a program that adds this package,
# and print what's shown below it.
set -e
package=$PWD
folder=$(mktemp -d)
trap 'rm -rf "$folder"' EXIT
cd "$folder"
stet new app tool empty > /dev/null
cd app
stet add "$package" profiling/call_stack_depot > /dev/null

# Takes a language and a number, and prints that block of the page.
block() {
  awk -v fence="\`\`\`$1" -v wanted="$2" '
    /^```/ { is_inside = $0 == fence && ++count == wanted; next }
    is_inside' "$package/README.md"
}

for example in $(seq "$(grep -c '^```stet$' "$package/README.md")"); do
  block stet "$example" > src/main.stet
  if ! stet build > ../build.txt 2>&1 || grep -qi warning ../build.txt; then
    cat ../build.txt
    exit 1
  fi

  tmp/main > ../printed.txt
  block text "$example" | diff - ../printed.txt
done
