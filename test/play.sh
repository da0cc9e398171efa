#!/bin/sh
# Starts the built server, opens its first screen in Chromium, and saves a picture in tmp/frames.png.
# It fails on a 500, or if the page is blank, or logs or throws an error.
# It's skipped if Chromium doesn't start. To have it fail instead, as in CI, remove --skip-without-chromium.
cd "$(dirname "$0")/.." || exit

# Chromium's network process outlives the browser, and saves a file in the profile while that's being
# removed, which now and then fails the run with ENOTEMPTY. So keep that work in the main process.
if chromium=$(command -v "${CHROME:-chromium}"); then
  export CHROME="$PWD/tmp/chromium.sh"
  mkdir -p tmp || exit
  printf '#!/bin/sh\nexec "%s" --enable-features=NetworkServiceInProcess2 "$@"\n' "$chromium" > "$CHROME" || exit
  chmod +x "$CHROME" || exit
fi

exec node "$STET_ROOT/web/browser/screenshots.mjs" --skip-without-chromium "$PROGRAM" tmp/frames.png
