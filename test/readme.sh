#!/bin/sh
# Runs README.md's examples. Only the import is changed, since adding the package proves it again.
set -eu

work=tmp/readme
rm -rf "$work"
mkdir -p "$work"
cd "$work"
trap 'rm -f example.stet' EXIT

build_example() {
  awk -v wanted="$1" '/^```/ { inside = /stet/ && ++seen == wanted; next } inside' ../../README.md \
    | sed 's|kiosk/burnguard|burnguard|' > example.stet
  stet build example.stet --dev -o example
}

expect_output() {
  output=$(./example)
  [ "$output" = "$(printf '%s\n' "$@")" ] || { echo "unexpected output: $output"; exit 1; }
}

build_example 1
expect_output "redraw 102 x 42" "red wear 6502500"

build_example 2
expect_output "first start"
expect_output "slot 0: 648000 frames, carried on [true]"

# That run wrote slots 1, 0 and 1. With the last one torn, the hour before it is used.
printf torn > wear1.save
expect_output "slot 1 is damaged" "slot 0: 1080000 frames, carried on [true]"

# Of three saves, the first and the last share a slot. So these show that the first spared the only
# good save, even where its slot isn't its position in the list.
rm wear0.save
expect_output "slot 1: 1728000 frames, carried on [true]"
expect_output "slot 0: 2376000 frames, carried on [true]"

printf torn | tee wear0.save > wear1.save
if ./example; then echo "it started with no usable save"; exit 1; fi
[ "$(cat wear0.save wear1.save)" = torntorn ]

# The first run writes slots 0, 1 and 0, and then the newer file can be neither read nor written.
rm wear0.save wear1.save
expect_output "first start"
cp wear0.save good0
cp wear1.save good1
rm wear0.save
mkdir wear0.save
unread="slot 0 can't be read: \"./wear0.save\": it's a folder"
unwritten="slot 0 can't be written: \"./wear0.save\": it's a folder"
expect_output "$unread" "slot 1: 432000 frames, carried on [true]" \
  "$unwritten" "$unwritten" "$unwritten"
cmp good1 wear1.save

put_file() {
  case $2 in
    good) cp "../good$1" "wear$1.save" ;;
    torn) printf torn > "wear$1.save" ;;
    folder) mkdir "wear$1.save" ;;
    link) ln -s "unmounted/wear$1.save" "wear$1.save" ;;
  esac
}

# A file that's replaced gets a new inode, even if its bytes are the same.
list_files() { ls -AliR; cksum wear*.save 2> /dev/null || true; }

# Runs the example, and expects so many lines to match each pattern.
expect_lines() {
  output=$(../example) || return 1
  while [ $# -gt 0 ]; do
    [ "$(echo "$output" | grep -c "$2")" = "$1" ] || return 1
    shift 2
  done
}

# Given the good slot, its frames and the state of the other file.
carries_on() {
  case $3 in
    folder | link)
      before=$(list_files)
      expect_lines 1 "^slot $1: $2 frames" 1 "^slot $((1 - $1)) can't be read" \
        3 "^slot $((1 - $1)) can't be written" && [ "$(list_files)" = "$before" ] ;;
    *)
      expect_lines 1 "^slot $1: $2 frames" 0 "can't" \
        && expect_lines 1 "^slot $((1 - $1)): $(($2 + 648000)) frames" ;;
  esac
}

# Whatever state the files are in, one good save is enough, and wear is never silently forgotten.
starts_as_it_should() {
  case $1-$2 in
    missing-missing) expect_lines 1 "first start" ;;
    good-*) carries_on 0 648000 "$2" ;;
    *-good) carries_on 1 432000 "$1" ;;
    *)
      before=$(list_files)
      ! ../example > /dev/null 2>&1 && [ "$(list_files)" = "$before" ] ;;
  esac
}

states="missing good torn folder link"
wrong=
for first in $states; do
  for second in $states; do
    mkdir "$first-$second"
    cd "$first-$second"
    put_file 0 "$first"
    put_file 1 "$second"
    starts_as_it_should "$first" "$second" || wrong="$wrong $first-$second"
    cd ..
  done
done
[ -z "$wrong" ] || { echo "wrong with these files:$wrong"; exit 1; }

build_example 3
expect_output "redraw 200 x 80"
