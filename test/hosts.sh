#!/bin/sh
# Builds the library for C, and runs README.md's example and the programs in hosts/c against it.
set -eu

stet build --lib c keystroke.stet -o dist/c

compile() {
  source=$1
  shift
  cc -O2 -Wall -Wextra -Werror -Idist/c "$source" dist/c/libkeystroke.a -pthread "$@" -o "dist/$(basename "$source" .c)"
}

shown_as() {
  awk -v fence="\`\`\`$1" '/^```/ { is_shown = ($0 == fence); next } is_shown' README.md
}

shown_as c | diff - hosts/c/example.c
compile hosts/c/example.c
dist/example > dist/example.txt
shown_as text | diff - dist/example.txt
printf 'wait 40 ms\nEscape\n' | diff - dist/example.txt

# The sanitizer is there to find leaks and double frees.
compile hosts/c/api_test.c -fsanitize=address dist/c/keystroke_rt.c
dist/api_test

compile hosts/c/showkeys.c -ltinfo hosts/c/fake_terminal.c -Wl,--wrap=poll,--wrap=read,--wrap=clock_gettime,--wrap=fflush
mv dist/showkeys dist/showkeys_faked
compile hosts/c/showkeys.c -ltinfo
python3 -B hosts/c/showkeys_test.py dist/showkeys dist/showkeys_faked

# One after another, these would take about a minute.
compile hosts/c/scale_test.c
printf '%s\n' usual enhanced discarding | xargs -n 1 -P 3 dist/scale_test
