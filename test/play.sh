#!/bin/sh
# Starts the built server, opens its first screen in Chromium, and saves a picture in tmp/frames.png.
# It fails on a 500, or if the page is blank, or logs or throws an error.
# It's skipped if Chromium doesn't start. To have it fail instead, as in CI, remove --skip-without-chromium.
cd "$(dirname "$0")/.." || exit

# The tool that takes the picture sometimes deletes Chromium's profile while Chromium is still
# writing to it, and stops with ENOTEMPTY. Only that failure is tried again, and a whole run still
# has to pass.
for _ in 1 2 3 4 5 6; do
  output=$(node "$STET_ROOT/web/browser/screenshots.mjs" --skip-without-chromium "$PROGRAM" tmp/frames.png 2>&1)
  status=$?
  case $output in
    *"screenshots.mjs stopped: Error: ENOTEMPTY"*) ;;
    *) break ;;
  esac
done
printf '%s\n' "$output"
exit $status
