#!/bin/sh
# Starts the built server, opens its first screen in Chromium, and saves a picture in tmp/frames.png.
# It fails on a 500, or if the page is blank, or logs or throws an error.
# It's skipped if Chromium doesn't start. To have it fail instead, as in CI, remove --skip-without-chromium.
cd "$(dirname "$0")/.." || exit

# On a busy machine, Chromium can still be saving its profile while the tool deletes it, and the tool
# then stops. Only that is tried again, and only a run that passes from start to end counts.
for _ in 1 2 3 4 5; do
  output=$(node "$STET_ROOT/web/browser/screenshots.mjs" --skip-without-chromium "$PROGRAM" tmp/frames.png 2>&1)
  status=$?
  printf '%s\n' "$output"
  case $status:$output in
    2:*"stopped: Error: ENOTEMPTY: directory not empty, rmdir "*/browser-*) ;;
    *) break ;;
  esac
done
exit "$status"
