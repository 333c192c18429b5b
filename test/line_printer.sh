#!/bin/sh
# Runs large.py on 2,500 pages of 132 by 60, the largest input that README.md gives a time for.
exec python3 "$(dirname "$0")/large.py" 132 60 110 50
