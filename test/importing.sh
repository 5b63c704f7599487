#!/bin/sh
# Runs README.md's examples in a new project, and proves that project. An importer proves some of
# the package's claims again, without proofs/found/, so one that passes here could still fail there.
set -eu

package=$PWD
work=$(mktemp -d)
trap 'rm -rf "$work"' EXIT

stet new "$work/user" tool empty
cd "$work/user"
rm -f src/main.tests
stet add "$package" graphs/multicut

# Each example becomes a module, and main runs them in turn.
examples=$(seq "$(grep -c '^```stet$' "$package/README.md")")
for n in $examples; do
  awk -v wanted="$n" '/^```/ { is_inside = /stet/ && ++seen == wanted; next } is_inside' \
    "$package/README.md" | sed 's/^fn main()/pub fn run()/' > "src/example$n.stet"
done
{
  printf 'import ./example%s\n' $examples
  printf '\nfn main() {\n'
  printf '  example%s.run()\n' $examples
  printf '}\n'
} > src/main.stet

# Each line that prints has its output in a comment.
sed -n 's|.*Console.print.*  // ||p' "$package/README.md" > "$work/expected"
stet run > "$work/printed"
diff "$work/expected" "$work/printed"

stet prove --fresh
