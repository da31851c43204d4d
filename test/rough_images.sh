#!/bin/sh
# Checks the full images that have to be followed roughly.
exec "$(dirname "$0")/full_images.py" structure settings
