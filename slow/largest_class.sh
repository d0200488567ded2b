#!/bin/sh
# Merges classes that hold all 10,000 glyphs of a font. After a build, from the project's top:
#   DATA=$(mktemp -d) kit/bin/with-database slow/largest_class.sh
set -e
export PROGRAM="${PROGRAM:-tmp/main}" PORT="${PORT:-8123}"
exec "$(dirname "$0")/../test/largest_fonts.py" 10000
