#!/bin/sh
# Starts $REAL_CHROME for test/play.sh, with the network service in the browser's own process.
# As a process apart, it can outlive the browser on a busy machine, and write to the profile while
# that's being removed. The script then fails with ENOTEMPTY, though the page is fine.
exec "$REAL_CHROME" --enable-features=NetworkServiceInProcess2 "$@"
