#!/bin/sh
# Adds the package to a new project, and checks what its user is told and can prove. A proof that
# passes here in the package can still fail there.
set -eu
. test/user/project.sh

if grep -q -e guard -e panic -e terminate said.txt; then complain "A new user gets a warning:"; fi

# Prints the README's nth block in the given language.
readme_block() {
  awk -v fence="\`\`\`$1" -v wanted="$2" '
    /^```/ { inside = ($0 == fence && ++count == wanted); next }
    inside
  ' "$package/README.md"
}

for example in $(seq "$(grep -c '^```stet$' "$package/README.md")"); do
  readme_block stet "$example" > src/main.stet
  stet run > printed.txt 2> said.txt || complain "The README's example $example fails:"
  readme_block text "$example" | diff - printed.txt > said.txt ||
    complain "The README's example $example prints something else:"
done

cp "$package/test/user/other_callers.txt" src/main.stet
stet prove > said.txt 2>&1 || complain "A caller can't be proved:"

# This shows that the proof above does look at the caller's indexes.
sed 's/streak\.end - 1/streak.end/' "$package/test/user/other_callers.txt" > src/main.stet
if stet prove > said.txt 2>&1; then complain "An index past the end was accepted:"; fi
grep -q "Can't prove .streak.end < words.size" said.txt || complain "It failed for another reason:"

# Limits.new refuses a negative limit, and there's no way around it that could panic instead.
for statement in '_ = Limits { dip: n, least_total: 1, count: none }' \
  '_ = Limits { ..Limits(), count: n }' 'var limits = Limits(); limits.dip = n'; do
  printf 'import local/streaks { Limits }\nfn main() { n = Env.args().size - 1; %s }\n' \
    "$statement" > src/main.stet
  if stet check > said.txt 2>&1; then complain "A caller can set a limit by: $statement"; fi
  grep -q -e readonly -e private said.txt || complain "It was refused for another reason:"
done
