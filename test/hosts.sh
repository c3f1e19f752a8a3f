#!/bin/sh
# Builds the library as a firmware would, and runs its C callers. It runs in the package's folder.
set -eu

stet build --lib c archery.stet --freestanding -o dist/c
compile() {
  cc -O2 -Wall -Wextra -Werror -iquote dist/c "hosts/c/$1.c" dist/c/archery_rt.c dist/c/libarchery.a \
    -lm -o "dist/$1"
}

compile scoreboard
dist/scoreboard > dist/scoreboard.txt
diff hosts/c/scoreboard.txt dist/scoreboard.txt

compile trials
dist/trials
