#!/bin/sh
# Checks a program that keeps each of the package's public types in a type of its own, to see that
# it can choose the format. The types come from `stet doc`, so one that's added later is covered.
set -e

# These can't be read from any format, which misuse.sh checks for those that could hold bypass.
unsaved='Counter|Line|Menu|Run'
types=$(
  stet doc prescale.stet -v | sed -nE 's/^pub (data|type) ([A-Za-z]+).*/\2/p' | sort -u \
    | grep -vxE "$unsaved"
)
echo "$types" | grep -qx Record

. test/caller.sh

# A store's rows stand for the formats that the package has never heard of.
{
  printf 'import bytes\nimport json\nimport server/store\nimport physics/prescale\n\n'
  for type in $types; do
    echo "pub data Own$type is json.Json, bytes.Bytes { value: prescale.$type }"

    # A row won't hold a type that has a text of its own, unless that has a line for rows.
    [ "$type" = Problem ] || echo "pub data Row$type is store.Row { value: prescale.$type }"
  done
  printf '\nfn main() {}\n'
} > src/main.stet

stet check
