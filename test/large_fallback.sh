#!/bin/sh
# The audit of a large report again, with dates and a fallback.
exec python3 "$(dirname "$0")/large.py" --dated --fallback
