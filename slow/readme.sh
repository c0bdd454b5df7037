#!/bin/sh
# Follows README.md's first example in a new project, and checks that it prints what's shown there.
# Run it from the top of the project.
set -eu

package=$PWD
work=$(mktemp -d)
trap 'rm -rf "$work"' EXIT

# Usage: first_block LANGUAGE
first_block() {
  awk -v start="\`\`\`$1" 'is_inside && /^```/ { exit } is_inside; $0 == start { is_inside = 1 }' \
    "$package/README.md"
}

stet new "$work/example" tool empty
cd "$work/example"
stet add "$package" acme/verdicthooks
echo '  may use files, Clock, Log, tasks' >>package.stet
first_block stet >src/main.stet
stet needs --fix

stet run src/main.stet >"$work/printed"
first_block text | diff - "$work/printed"

# The second report is a duplicate, so both promotions are allowed and nothing is rolled back.
stet run src/main.stet >"$work/printed"
printf 'promoting api-2.4\npromoting api-2.4\n' | diff - "$work/printed"
