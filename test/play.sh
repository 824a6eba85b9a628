#!/bin/sh
# Starts the built server, opens its first screen in Chromium, and saves a picture in tmp/frames.png.
# It fails on a 500, or if the page is blank, or logs or throws an error.
# It's skipped if Chromium doesn't start. To have it fail instead, as in CI, remove --skip-without-chromium.
cd "$(dirname "$0")/.." || exit

# screenshots.mjs ends by killing Chromium and removing its profile. A separate network service outlives
# the kill and saves its state there, so the removal can fail with ENOTEMPTY. Keep it in the main process.
if REAL_CHROME=$(command -v "${CHROME:-${CHROME_PATH:-chromium}}"); then
  export REAL_CHROME CHROME="$PWD/tmp/chromium.sh"
  mkdir -p tmp || exit
  printf '%s\n' '#!/bin/sh' 'exec "$REAL_CHROME" --enable-features=NetworkServiceInProcess2 "$@"' > "$CHROME"
  chmod +x "$CHROME" || exit
fi

exec node "$STET_ROOT/web/browser/screenshots.mjs" --skip-without-chromium "$PROGRAM" tmp/frames.png
