#!/bin/sh
# Builds the library as a firmware would, and runs its C callers. It runs in the package's folder.
set -eu

stet build --lib c archery.stet --freestanding -o dist/c
compile() {
  cc -O2 -Wall -Wextra -Werror -iquote dist/c "$1" dist/c/archery_rt.c dist/c/libarchery.a \
    -lm -o "dist/$(basename "$1" .c)"
}

compile hosts/c/scoreboard.c
dist/scoreboard > dist/scoreboard.txt
diff hosts/c/scoreboard.txt dist/scoreboard.txt

# Every program in hosts/c/trials is a trial, and they run side by side.
pids=""
for source in hosts/c/trials/*.c; do
  trial="dist/$(basename "$source" .c)"
  (compile "$source" && "$trial") > "$trial.txt" &
  pids="$pids $!"
done
status=0
for pid in $pids; do wait "$pid" || status=1; done
for source in hosts/c/trials/*.c; do cat "dist/$(basename "$source" .c).txt"; done
test "$status" = 0

# README.md gives the stack that the header asks for.
stack=$(sed -n 's/^#define archery_stet_stack //p' dist/c/archery.h)
if ! tr -d , < README.md | grep -qF "Leave $stack bytes of stack"; then
  echo "README.md should say to leave $stack bytes of stack"
  exit 1
fi

# Its examples run as shown. A block of C begins with its file's name, and the next block of text is
# what it prints.
rm -rf dist/examples
mkdir dist/examples
awk '
  /^```c$/ { getline; name = "dist/examples/" $2; file = name }
  /^```text$/ { file = name ".txt"; next }
  /^```$/ { file = "" }
  file { print > file }
' README.md
for source in dist/examples/*.c; do
  compile "$source"
  "dist/$(basename "$source" .c)" > "$source.printed"
  diff "$source.txt" "$source.printed"
done
