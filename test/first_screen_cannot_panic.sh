#!/bin/sh
# Plants a panic in a copy of the first screen, and expects the prover to refuse it. Nothing else
# would notice if opening.stet lost its `must not panic`.
set -eu

copy=$(mktemp -d)
trap 'rm -rf "$copy"' EXIT
mkdir "$copy/site"
cp -R package.stet proofs "$copy"
cp -R site/src site/styles site/style.css site/index.html "$copy/site"
cd "$copy"

opening=site/src/essay/opening.stet
is_there='@lineup.candidates.any(it => it.at.x == 3 and it.at.y == 77)'
sed "s/live election = \(.*\)/live election = if $is_there { panic(\"planted\") } else { \1 }/" \
  "$opening" > planted
mv planted "$opening"
line=$(grep -n planted "$opening" | cut -d: -f1)

if stet prove > report 2>&1; then
  echo "The prover accepted a panic on the first screen."
  exit 1
fi

# It has to be refused for that panic, and not for some other mistake.
cat report
grep -q "^$opening:$line:.*unproved" report
