#!/bin/sh
# Edits and lookups still take logarithmic time when lone headers are dropped.
exec python3 test/growth.py drop
