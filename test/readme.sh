#!/bin/sh
# Runs each example in README.md as a user would, in a project that has added this package.
set -eu
package=$PWD
app=$(mktemp -d)
trap 'rm -rf "$app"' EXIT

# Prints the README's block of this kind and number.
block() {
  awk -v fence="\`\`\`$1" -v wanted="$2" '
    $0 == "```" { inside = 0 }
    inside { print }
    $0 == fence && ++seen == wanted { inside = 1 }
  ' "$package/README.md"
}

stet new "$app" tool empty > /dev/null
cd "$app"
stet add "$package" local/realigner > /dev/null

for number in 1 2 3; do
  block stet $number > src/main.stet
  stet run src/main.stet > printed
  block text $number | diff - printed
done
