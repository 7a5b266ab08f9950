#!/bin/sh
# Builds the library for C, and tests it from there. It runs in the package's folder.
set -eu

stet build --lib c mend.stet -o dist/c

compile() {
  cc -O2 -Wall -Wextra -Werror -iquote dist/c "hosts/c/$1.c" dist/c/mend_rt.c dist/c/libmend.a \
    -pthread -lm -o "dist/$1"
}

compile mend_wav
MEND_WAV=dist/mend_wav python3 -B -m unittest discover -s hosts/c

compile test_library
dist/test_library
