#!/bin/sh
# Starts the built server, opens its first screen in Chromium, and saves a picture in tmp/frames.png.
# It fails on a 500, or if the page is blank, or logs or throws an error.
# It's skipped if Chromium doesn't start. To have it fail instead, as in CI, remove --skip-without-chromium.
cd "$(dirname "$0")/.." || exit

# On a busy machine, Chromium can still be writing its profile as that's removed, which fails this
# script. So it takes turns with the others, which share this lock (built_server.py).
if command -v flock >/dev/null; then exec 9<test && flock 9; fi

# That can still happen, though seldom. The whole check is then run again, but not after any other failure.
for _ in 1 2 3; do
  output=$(node "$STET_ROOT/web/browser/screenshots.mjs" --skip-without-chromium "$PROGRAM" tmp/frames.png 2>&1)
  status=$?
  printf '%s\n' "$output"
  case $output in *"ENOTEMPTY: directory not empty, rmdir"*) ;; *) break ;; esac
done
exit $status
