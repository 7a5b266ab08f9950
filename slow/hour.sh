#!/bin/sh
# Times 100,000 keep marks on an hour's recording. Run it in the package's folder.
set -eu

stet build --lib c mend.stet -o dist/c
cc -O2 -iquote dist/c hosts/c/test_library.c dist/c/mend_rt.c dist/c/libmend.a -pthread -lm \
  -o dist/test_library
dist/test_library hour
