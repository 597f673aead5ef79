#!/bin/sh
# Runs the built program, $PROGRAM, on far more than a tutorial holds.
set -eu

# Prints a page of $1 samples. Each has $2 calls to $3, with a highlight and a mention on line $4.
# If $5 is given, it's a line above the calls.
page() {
  awk -v samples="$1" -v size="$2" -v name="$3" -v line="$4" -v top="${5:-}" 'BEGIN {
    for (s = 0; s < samples; s++) {
      printf "<!-- sample: app.js#r%d -->\n```js {%d}\n", s, line
      if (top) print top
      for (i = 0; i < size; i++) printf "%s_%d(value)\n", name, i
      printf "```\n\nSee line %d.\n\n", line
    }
  }'
}

# Prints a source file of $1 regions, each with start() and then $2 calls to $3.
program() {
  awk -v regions="$1" -v size="$2" -v name="$3" 'BEGIN {
    for (r = 0; r < regions; r++) {
      printf "// sample-begin r%d\n  start()\n", r
      for (i = 0; i < size; i++) printf "  %s_%d(value)\n", name, i
      printf "// sample-end r%d\n", r
    }
  }'
}

expect_followed() {
  program "$1" "$2" call > app.js
  page "$1" "$2" call 3 > page.md
  "$PROGRAM" page.md > report
  page "$1" "$2" call 4 'start()' | cmp - page.md
  "$PROGRAM" --check page.md
}

expect_followed 2000 20
expect_followed 1 200000

# The slowest case is a long sample in which every line has changed.
program 1 3000 renamed > app.js
page 1 3000 call 3 > page.md
code=0
"$PROGRAM" page.md > report || code=$?
test "$code" = 1
grep -qF 'page.md:2: lost the highlight on line 3, `call_2(value)`' report

# Expects the target $1 to give a sample of $2 lines.
expect_size() {
  printf '<!-- sample: %s -->\n```js\nold()\n```\n' "$1" > page.md
  "$PROGRAM" page.md > report
  test "$(wc -l < page.md)" -eq $(($2 + 3))
  "$PROGRAM" --check page.md
}

# The whole file, and then every second one of its regions, shown or folded.
program 2000 20 call > app.js
names=$(awk 'BEGIN { for (r = 0; r < 2000; r += 2) printf " r%d", r }')
expect_size app.js 42000
expect_size "app.js#r0$names" 21999
expect_size "app.js without$names" 22000

# A long sample's code is now left out between two short regions.
{
  printf '// sample-begin top\nopen()\n// sample-end top\n'
  program 1 100000 call
  printf '// sample-begin end\nclose()\n// sample-end end\n'
} > app.js
page 1 100000 call 3 | sed 's/#r0/#top end/' > page.md
code=0
"$PROGRAM" page.md > report || code=$?
test "$code" = 1
grep -qF 'page.md:2: lost the highlight on line 3, `call_2(value)`' report

# A long sample's code is now above its one region, which has a line like one of its own.
{
  program 1 100000 call
  printf '// sample-begin end\ncall_1(value)\ncall_2(value, 1)\n// sample-end end\n'
} > app.js
page 1 100000 call 3 | sed 's/#r0/#end/' > page.md
code=0
"$PROGRAM" page.md > report || code=$?
test "$code" = 1
grep -qF 'page.md:2: lost the highlight on line 3, `call_2(value)`' report

# 500 samples of a folder and its subfolders, which hold 5,000 files of 200 lines and a large video.
awk 'BEGIN { for (d = 0; d < 50; d++) printf "src/part%d/lib\n", d }' | xargs mkdir -p
awk 'BEGIN {
  for (f = 0; f < 5000; f++) {
    file = sprintf("src/part%d/lib/%d.js", f % 50, f)
    for (i = 0; i < 200; i++) printf "call_%d(value)\n", i > file
    printf "// sample-begin f%d\nrun(%d)\n// sample-end f%d\n", f, f, f > file
    close(file)
  }
}'
printf '\377' > src/video.mp4
dd if=/dev/null of=src/video.mp4 bs=1048576 seek=1024 2> errors

# Prints the samples, each with a call to $1.
folder_page() {
  awk -v name="$1" 'BEGIN {
    for (f = 0; f < 4500; f += 9) {
      folder = f % 4 == 0 ? "./" : f % 4 == 1 ? "src/" : sprintf("src/part%d/", f % 50)
      printf "<!-- sample: %s#f%d -->\n```js\n%s(%d)\n```\n", folder, f, name, f
    }
  }'
}

folder_page old > page.md
"$PROGRAM" page.md > report
folder_page run | cmp - page.md
"$PROGRAM" --check page.md
