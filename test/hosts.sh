#!/bin/sh
# Builds the library for C, and runs the programs in hosts/c against it.
set -eu

stet build --lib c keystroke.stet -o dist/c

compile() {
  name=$1
  shift
  cc -O2 -Wall -Wextra -Werror -Idist/c "hosts/c/$name.c" dist/c/libkeystroke.a -pthread "$@" -o "dist/$name"
}

# The sanitizer is there to find leaks and double frees.
compile api_test -fsanitize=address dist/c/keystroke_rt.c
dist/api_test

compile showkeys -ltinfo hosts/c/fake_terminal.c -Wl,--wrap=poll,--wrap=read,--wrap=clock_gettime,--wrap=fflush
mv dist/showkeys dist/showkeys_faked
compile showkeys -ltinfo
python3 -B hosts/c/showkeys_test.py dist/showkeys dist/showkeys_faked

compile scale_test
dist/scale_test
