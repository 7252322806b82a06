#!/bin/sh
# Closes and opens one gate, twenty and all 200 together, on the largest festival.
exec "$(dirname "$0")/largest.py" --together ring tangle
