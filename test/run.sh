#!/bin/sh
# Tests the output and exit codes of the built program, $PROGRAM. It runs in an empty folder.
set -eu
. "$(dirname "$0")/helpers.sh"

printf 'replace A -> 2 x K\nkit K = 3 x B\nstock B 6\n' > catalog
expect_exit 0 "$PROGRAM" show catalog
expect_text out 'Pick 6 x B'

expect_exit 0 "$PROGRAM" save catalog -o cards
expect_text cards/A.svg 'Pick 6 × B'
expect_exit 0 "$PROGRAM" draw catalog a
cmp out cards/A.svg

expect_exit 2 "$PROGRAM" save catalog -o refused --serial 9..5
expect_text err "'9..5'"
[ ! -e refused ]

expect_exit 0 "$PROGRAM" job catalog A:2 --serial 1 --out job.svg
expect_text out 'Order 6 x B'
expect_text job.svg 'Order 6 × B'

ln -s catalog link
expect_exit 2 "$PROGRAM" job catalog A --serial 1 --out link
expect_text err 'would overwrite the catalog'
expect_exit 2 "$PROGRAM" job catalog A --serial 1 --out cards
[ ! -s out ]

echo 'replace A' > broken
expect_exit 1 "$PROGRAM" show broken
expect_text err 'line 1'

expect_exit 2 "$PROGRAM" show missing
expect_text err 'no such file or folder'

expect_exit 0 "$PROGRAM" --help
expect_text out usage
expect_text out 40000..49999
