#!/bin/sh
# Has a level with no plain floor use all of the default effort, which should take under a minute.
# Run it from the project's top, after `stet build`.
set -eu

timeout 120 "${PROGRAM:-tmp/main}" solve - <<'END' || { echo "it failed, or took two minutes"; exit 1; }
steps 50
door A = a e !b !d !f
door B = e !b !c !f
door C = a !e !f
door D = !a !b !c !d !f !g
door F = c !a !b !f
af@gbe
ge#b#dcBeAFgaCdD*
#fdgda
END
