#!/bin/sh
set -e
# Times the library under hosts/c/loads.c. It starts in the project's folder.

sh hosts/c/build.sh loads timed_daemon
dist/loads/loads "$@"
