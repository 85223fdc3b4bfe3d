#!/bin/sh
# Has a level with hardly any plain floor use all of the default effort, which should take about a
# minute. Run it from the project's top, after `stet build`.
set -eu

code=0
timeout 120 "${PROGRAM:-tmp/main}" solve - <<'END' || code=$?
steps 37
door A = c d
door B = !a !b c
door C = a !b c !d
door D = a
c.#AabC
#@BdDC*
END
[ "$code" = 4 ] || { echo "it ended with $code, or took two minutes"; exit 1; }
