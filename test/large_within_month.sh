#!/bin/sh
# Checks the trading house of large.py again, with terms that pay later within the month.
exec python3 "$(dirname "$0")/large.py" later-within-month
