#!/bin/sh
# Releases a library that uses the package for Python and for JavaScript, and calls it from each.
. test/user/project.sh

if ! command -v python3 > /dev/null || ! command -v node > /dev/null; then
  echo "it needs python3 and node" > "$SKIP_FILE"
  exit 0
fi

new_project bearings package
cat > bearings.stet <<'END'
pub module

import local/circle_map { CircleMap }

export fn widest_gap(bearings: [Int]) -> Int? {
  var map = CircleMap<()>.new(360)
  for bearing in bearings { _ = map.put(bearing, ()) }
  map.widest_gap()?.length
}
END

quietly stet release bearings.stet --lib python -o dist/python
python3 -m zipfile -e dist/python/*.whl dist/site-packages
expect_output 260 env PYTHONPATH=dist/site-packages python3 -c \
  'from stet_bearings import widest_gap; print(widest_gap([350, 10, 90]))'

quietly stet release bearings.stet --lib js -o dist/js
expect_output 260 node --input-type=module -e \
  'import { widestGap } from "./dist/js/index.js"; console.log(String(widestGap([350, 10, 90])));'
