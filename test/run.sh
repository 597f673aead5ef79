#!/bin/sh
# Refreshes a real page with the built program, $PROGRAM. It runs in an empty folder.
set -eu

printf '  // sample-begin a\n  run()\n  // sample-end a\n' > app.js
printf '<!-- sample: app.js#a -->\n```js\n```\n' > page.md
printf '<!-- sample: app.js#a -->\n```js\nrun()\n```\n' > expected.md
chmod 640 page.md
"$PROGRAM" page.md
diff expected.md page.md
test -n "$(find page.md -perm 640)"

# A link can't bring in a file from outside the root.
mkdir project
ln -s ../app.js project/app.js
printf '<!-- sample: app.js#a -->\n```js\n```\n' > page.md
code=0
"$PROGRAM" --root project page.md || code=$?
test "$code" = 1
if grep -q run page.md; then exit 1; fi

# Nor can a search, which passes over links and pipes below its folder, wherever they lead.
mkdir project/src elsewhere
cp app.js elsewhere/app.js
ln -s ../elsewhere project/out
mkfifo project/src/pipe
for target in './#a' 'out/#a'; do
  printf '<!-- sample: %s -->\n```js\n```\n' "$target" > page.md
  code=0
  "$PROGRAM" --root project page.md >> refusals || code=$?
  test "$code" = 1
  if grep -q run page.md; then exit 1; fi
done
grep -qF './#a: not refreshed: not found in the folder' refusals
grep -qF 'out/#a: not refreshed: project/out: access is denied' refusals

# The folder itself may be a link, if it stays inside the root.
cp app.js project/src/app.js
ln -s src project/lib
ln -s app.js project/src/again.js
printf '<!-- sample: %s -->\n```js\nrun()\n```\n' './#a' 'lib/#a' > page.md
"$PROGRAM" --check --root project page.md

# A symbolic link to a page is that page, whether it's named as the page or as the source.
printf '<!-- sample-begin a -->\n<!-- sample: %s#a -->\n```\n```\n<!-- sample-end a -->\n' link.md > own.md
ln -s own.md link.md
ln -s . here
cp own.md expected.md
for name in own.md link.md here/own.md; do
  code=0
  "$PROGRAM" --root here "$name" > report || code=$?
  test "$code" = 1
  grep -q 'the source is a page that this run refreshes' report
  diff expected.md own.md
done

# A hard link isn't, since it keeps the old text when the page is saved.
rm link.md
ln own.md link.md
"$PROGRAM" own.md
diff expected.md link.md
"$PROGRAM" --check own.md

# A lost highlight is reported before it's dropped, so nothing is saved if nobody is reading.
printf '<!-- sample: app.js#a -->\n```js {1}\ngone()\n```\n' > page.md
cp page.md expected.md
mkfifo pipe
exec 3<> pipe 4> pipe 3<&-
code=0
"$PROGRAM" page.md >&4 || code=$?
test "$code" = 141
diff expected.md page.md

# Nor is it saved if the report goes to a disk that's full.
if test -c /dev/full; then
  code=0
  "$PROGRAM" page.md > /dev/full 2> errors || code=$?
  diff expected.md page.md
  test "$code" = 2
  grep -q 'standard output' errors
fi
