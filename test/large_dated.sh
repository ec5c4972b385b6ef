#!/bin/sh
# The audit of a large report again, with periods and dates.
exec python3 "$(dirname "$0")/large.py" --dated
