#!/bin/sh
# Edits and lookups still take logarithmic time when lone headers are dropped.
#
# This is a script of its own because `stet test --scripts` passes no arguments, and runs scripts side
# by side. growth.py is the slowest of them, and would take twice as long if it tried both settings.
exec python3 test/growth.py drop
