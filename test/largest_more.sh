#!/bin/sh
# The layouts that largest.py leaves out.
exec "$(dirname "$0")/largest.py" corridor tangle
