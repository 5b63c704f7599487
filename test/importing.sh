#!/bin/sh
# Runs README.md's example in a new project, and proves that project. An importer proves some of the
# package's claims again, without proofs/found/, so one that passes here could still fail there.
set -eu

package=$PWD
work=$(mktemp -d)
trap 'rm -rf "$work"' EXIT

stet new "$work/user" tool empty
cd "$work/user"
rm -f src/main.tests
stet add "$package" graphs/multicut
sed -n '/^```stet$/,/^```$/p' "$package/README.md" | grep -v '^```' > src/main.stet

# Each line that prints has its output in a comment.
sed -n 's|.*Console.print.*  // ||p' src/main.stet > "$work/expected"
stet run > "$work/printed"
diff "$work/expected" "$work/printed"

stet prove --fresh
