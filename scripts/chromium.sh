#!/bin/sh
# Starts Chromium for test/play.sh, with its network service in the browser's own process.
# As a separate process, that service outlives the browser and saves a file in the profile just as
# the profile is being removed, which fails the script with ENOTEMPTY on a busy machine.
exec chromium --enable-features=NetworkServiceInProcess2 "$@"
