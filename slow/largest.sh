#!/bin/sh
# Crops the largest wall that's allowed. Run it in an empty folder, with PROGRAM set to the build.
set -eu
SIDE=256 sh "$(dirname "$0")/../test/large.sh"
