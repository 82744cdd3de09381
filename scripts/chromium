#!/bin/sh
# Starts Chromium for test/play.sh, with its network service in the main process. As a process of
# its own, that outlives the browser and saves a file in the profile just as it's being deleted,
# which fails the test with ENOTEMPTY.
exec chromium "$@" --enable-features=NetworkServiceInProcess2
