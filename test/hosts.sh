#!/bin/sh
# Builds the library as a firmware would, and runs its C callers. It runs in the package's folder.
set -eu

stet build --lib c archery.stet --freestanding -o dist/c
compile() {
  cc -O2 -Wall -Wextra -Werror -iquote dist/c "$1" dist/c/archery_rt.c dist/c/libarchery.a \
    -lm -o "dist/$(basename "$1" .c)"
}

compile hosts/c/scoreboard.c
dist/scoreboard > dist/scoreboard.txt
diff hosts/c/scoreboard.txt dist/scoreboard.txt

# Every program in hosts/c/trials is a trial, and they run side by side.
pids=""
for source in hosts/c/trials/*.c; do
  trial="dist/$(basename "$source" .c)"
  (compile "$source" && "$trial") > "$trial.txt" &
  pids="$pids $!"
done
status=0
for pid in $pids; do wait "$pid" || status=1; done
for source in hosts/c/trials/*.c; do cat "dist/$(basename "$source" .c).txt"; done
test "$status" = 0

# README.md gives the stack that the header asks for, and an example that works.
stack=$(sed -n 's/^#define archery_stet_stack //p' dist/c/archery.h)
if ! tr -d , < README.md | grep -qF "Leave $stack bytes of stack"; then
  echo "README.md should say to leave $stack bytes of stack"
  exit 1
fi

sed -n '/^```c$/,/^```$/p' README.md | grep -v '^```' > dist/example.c
compile dist/example.c
test "$(dist/example)" = "9 points
10 points, X"
