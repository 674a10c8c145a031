#!/bin/sh
set -e
# Builds the library, and times it under hosts/c/loads.c. It starts in the project's folder.

stet build --lib c burst.stet -o dist/timed
cc -O2 -Wall -Wextra -iquote dist/timed hosts/c/loads.c hosts/c/daemon.c dist/timed/burst_rt.c \
  dist/timed/libburst.a -pthread -o dist/loads
dist/loads "$@"
