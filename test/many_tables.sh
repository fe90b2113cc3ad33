#!/bin/sh
# Someone who wants the least memory allows as many tables as there could be. That has to take
# seconds, even where the low bits hardly matter and can be cut up in a great many ways.
set -eu

timeout 120 "$PROGRAM" recip 20 12 --tables 21 > listing
[ "$(tail -n 1 listing)" = "total size=1982" ]
