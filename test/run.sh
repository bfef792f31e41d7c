#!/bin/sh
# Tests the output and exit codes of the built program, $PROGRAM. It runs in an empty folder.
set -eu

# Runs a command, saves what it prints in the files out and err, and checks its exit code.
expect_exit() {
  expected_code=$1
  shift
  code=0
  "$@" > out 2> err || code=$?
  if [ "$code" != "$expected_code" ]; then
    echo "$*: expected exit code $expected_code, but got $code: $(cat err)"
    exit 1
  fi
}

expect_text() {
  grep -qF -- "$2" "$1" || { echo "expected '$2' in $1, but got: $(cat "$1")"; exit 1; }
}

echo '{"nbformat": 4, "cells": []}' > empty.ipynb
expect_exit 0 "$PROGRAM" empty.ipynb

cp "$(dirname "$0")/../examples/wheat.ipynb" .
expect_exit 1 "$PROGRAM" --list wheat.ipynb
printf '3\n5\n6\n7\n' | diff - out
expect_text err 'sown_acres is defined nowhere'

# A cell's code is only read. If this one ran, the program would crash or leave a file.
cat > trap.ipynb <<'END'
{"nbformat": 4, "cells": [{"cell_type": "code", "execution_count": 1,
  "source": "!touch ran\nimport os\nopen('ran', 'w')\nos._exit(9)"}]}
END
expect_exit 0 "$PROGRAM" trap.ipynb
test ! -e ran

# Nor are the files that it names opened. Opening this pipe would wait for ever.
mkfifo cuts.csv
cat > pipe.ipynb <<'END'
{"nbformat": 4, "cells": [{"cell_type": "code", "execution_count": 1,
  "source": "text = open('cuts.csv').read()\nopen('cuts.csv', 'w').write(text)"}]}
END
expect_exit 0 timeout 60 "$PROGRAM" pipe.ipynb

expect_exit 2 "$PROGRAM" missing
expect_text err 'no such file or folder'

expect_exit 0 "$PROGRAM" --help
expect_text out usage
