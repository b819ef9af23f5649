#!/bin/sh
# Builds and runs checks/whole_searches.stet. As a test or a script of its own it wouldn't be
# optimized, and would take minutes.
set -e

stet build "$(dirname "$0")/../checks/whole_searches.stet" -o whole_searches
STET_CORES=8 ./whole_searches
