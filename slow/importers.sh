#!/bin/sh
# Releases programs, libraries and a page that import the package, and the package's own library,
# with no cache. An importer proves those of the package's claims that it relies on again, without
# the package's proofs/, so it can fail when `stet prove` passes here. Run this from the project's
# top, after any change to the package. To run only some checks, give their names.
#
# The checks are listed at the end. To add one, put its files in slow/importers/NAME/, as the
# function for its kind says, and give it a line there. Its Stet files end in .in, so that `stet`
# doesn't take them for part of this package.
set -eu
package=$PWD
chosen=$*
work=$(mktemp -d)
trap 'rm -rf "$work"' EXIT

# Runs a command, and shows what it printed only if it fails.
quietly() {
  "$@" > "$work/log" 2>&1 || { cat "$work/log"; return 1; }
}

# Goes into a new project that has the package. Its arguments are those of `stet new`.
enter_importer() {
  (cd "$work" && quietly stet new "$@") &&
    cd "$work/$1" &&
    quietly stet add "$package" local/hugetrig
}

# Runs the command after $1, which should print what's in that file.
prints() {
  expected=$1
  shift
  "$@" > "$work/printed" && diff "$expected" "$work/printed"
}

# Prints the README's block of code that has this number.
readme_block() {
  awk -v number="$1" '/^```/ { fences++; next } fences == 2 * number - 1' "$package/README.md"
}

# Follows the README's first four blocks from an empty folder, and then releases that program.
example() {
  mkdir "$work/$1" &&
    cd "$work/$1" &&
    quietly sh -ec "$(readme_block 1 | sed "s|PATH/TO/HUGETRIG|'$package'|")" &&
    readme_block 2 > src/main.stet &&
    readme_block 4 > "$work/shown" &&
    prints "$work/shown" sh -ec "$(readme_block 3)" &&
    quietly stet release --fresh -o out/main &&
    prints "$work/shown" out/main
}

# Releases main.stet.in as a program, which should print expected.txt.
program() {
  enter_importer "$1" tool empty &&
    cp "$files/main.stet.in" src/main.stet &&
    quietly stet release --fresh -o out/main &&
    prints "$files/expected.txt" out/main
}

# Releases library.stet.in as JavaScript, for calls.mjs, which should print expected.txt.
library() {
  enter_importer "$1" package empty &&
    cp "$files/library.stet.in" "$1.stet" &&
    quietly stet release "$1.stet" --lib js --fresh -o out/js &&
    cp "$files/calls.mjs" . &&
    prints "$files/expected.txt" node calls.mjs
}

# Releases a page whose site/src/ has the check's files, which also runs their tests.
page() {
  enter_importer "$1" web || return 1
  for file in "$files"/*.in; do cp "$file" "site/src/$(basename "$file" .in)" || return 1; done
  quietly stet release --fresh
}

# Releases a copy of the package itself for $1, by the README's command, and calls it.
own() {
  command=$(grep "^stet release .* --lib $1 " README.md) &&
    cp -R "$package" "$work/$1" &&
    cd "$work/$1" &&
    rm -rf out &&
    quietly $command --fresh &&
    quietly stet build slow/native.stet -o out/native &&
    out/native > out/results &&
    node slow/library.mjs "out/$1" out/results
}

# Runs the check of kind $1 and name $2, unless only others were chosen.
status=0
check() {
  case " ${chosen:-$2} " in *" $2 "*) ;; *) return 0 ;; esac
  files=$package/slow/importers/$2
  if ("$@"); then echo "$2: passed"; else echo "$2: FAILED"; status=1; fi
}

check example readme                     # The first program, just as it's shown.
check program every_call_without_panics  # All 26 calls, under `must not panic`.
check program claims_of_its_own          # Claims that rest on the package's.
check program swapping_beams             # One public lemma, for a path of one leg.
check program reordering_legs            # The other, for a path of two.
check library only_brightness            # One call alone, under `must not panic`.
check library only_sine                  # Another alone, since the code around a proof matters.
check library every_call_as_script       # All 26 calls, under `must not panic`.
check library lemmas_for_any_path        # Both lemmas at any size, from code and from lemmas.
check page fringe_page                   # A brightness, under `must not panic`.
check own js                             # All 26 calls give the native results.
check own wasm                           # The same, as Wasm.

exit $status
