#!/bin/sh
# Runs README.md's examples. Only the import is changed, since adding the package proves it again.
set -eu

work=tmp/readme
rm -rf "$work"
mkdir -p "$work"
cd "$work"
trap 'rm -f example.stet' EXIT

build_example() {
  awk -v wanted="$1" '/^```/ { inside = /stet/ && ++seen == wanted; next } inside' ../../README.md \
    | sed 's|kiosk/burnguard|burnguard|' > example.stet
  stet build example.stet --dev -o example
}

expect_output() {
  output=$(./example)
  [ "$output" = "$(printf '%s\n' "$@")" ] || { echo "unexpected output: $output"; exit 1; }
}

build_example 1
expect_output "redraw 102 x 42" "red wear 6502500"

build_example 2
expect_output "first start"
expect_output "slot 0: 648000 frames, carried on [true]"

# That run wrote slots 1, 0 and 1. With the last one torn, the hour before it is used.
printf torn > wear1.save
expect_output "slot 1 is damaged" "slot 0: 1080000 frames, carried on [true]"

# Of three saves, the first and the last share a slot. So these show that the first spared the only
# good save, even where its slot isn't its position in the list.
rm wear0.save
expect_output "slot 1: 1728000 frames, carried on [true]"
expect_output "slot 0: 2376000 frames, carried on [true]"

printf torn | tee wear0.save > wear1.save
if ./example; then echo "it started with no usable save"; exit 1; fi
[ "$(cat wear0.save wear1.save)" = torntorn ]

# The first run writes slots 0, 1 and 0, and then the newer file can be neither read nor written.
rm wear0.save wear1.save
expect_output "first start"
cp wear0.save good0
cp wear1.save good1
rm wear0.save
mkdir wear0.save
unread="slot 0 can't be read: \"wear0.save\": it's a folder"
unwritten="slot 0 can't be written: \"wear0.save\": it's a folder"
expect_output "$unread" "slot 1: 432000 frames, carried on [true]" \
  "$unwritten" "$unwritten" "$unwritten"
cmp good1 wear1.save

build_example 3
expect_output "redraw 200 x 80"
