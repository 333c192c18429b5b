#!/bin/sh
# Tests the output and exit codes of the built program, $PROGRAM. It runs in an empty folder.
set -eu

# Runs a command, saves what it prints in the files out and err, and checks its exit code.
expect_exit() {
  expected_code=$1
  shift
  code=0
  "$@" > out 2> err || code=$?
  if [ "$code" != "$expected_code" ]; then
    echo "$*: expected exit code $expected_code, but got $code: $(cat err)"
    exit 1
  fi
}

expect_text() {
  grep -qF -- "$2" "$1" || { echo "expected '$2' in $1, but got: $(cat "$1")"; exit 1; }
}

printf '| 101 | 102 | 103 |\n' > west
printf '| 102 | 103 |  104  |\n' > east
printf '| 101 | 102 | 103 |  104  |\n' > expected
expect_exit 0 "$PROGRAM" east west -o joined
diff expected joined/map.txt

expect_exit 3 "$PROGRAM" east -o joined
diff expected joined/map.txt

expect_exit 2 "$PROGRAM" missing --out other
expect_text err 'no such file or folder'

expect_exit 0 "$PROGRAM" --help
expect_text out usage
expect_text out --replace

# Only the real runtime adds advice of its own when it refuses a link.
mkdir -p pages/old
cp west pages/old/west
ln -s .. pages/old/top
ln -s ../../east pages/old/east
for target in ../east "$PWD/east" .. ../nothing ../pages/old/west old/../../east old/east old/top/../east; do
  ln -sfn "$target" pages/link
  expect_exit 2 "$PROGRAM" pages --out refused
  echo "mapjoin: pages/link: this link leads out of its folder, but you can name it on the command line" | diff - err
  test ! -e refused
done

ln -sfn ../east pages/link
expect_exit 0 "$PROGRAM" pages/link west --out named
diff expected named/map.txt

for target in old/west ./old//west "$(pwd -P)/pages/old/west" old/top/old/west old/../old/west; do
  ln -sfn "$target" pages/link
  expect_exit 0 "$PROGRAM" pages east --out followed
  diff expected followed/map.txt
  rm -r followed
done

# A folder that's named through a link has a second path, which only the runtime can check.
ln -s pages alias
ln -sfn "$(pwd -P)/alias/old/west" pages/link
expect_exit 0 "$PROGRAM" alias east --out aliased
ln -sfn "$(pwd -P)/archive/alias/west" pages/link
expect_exit 2 "$PROGRAM" alias --out refused
tail -n 1 err > last
expect_text last 'alias/link: this link leads out of its folder, but'

ln -sfn nothing pages/link
expect_exit 2 "$PROGRAM" pages --out refused
expect_text err 'pages/link: no such file or folder'

ln -sfn link pages/link
expect_exit 2 "$PROGRAM" pages --out refused
expect_text err 'pages/link: the path or the operation is invalid'

# --replace takes an empty folder, and then its own results, even with pages from a pipe.
mkdir again
expect_exit 1 "$PROGRAM" east west -o again --replace --min-evidence 99
test -e again/separate-1.txt
cat west | expect_exit 0 "$PROGRAM" east /dev/fd/3 -o again/ --replace 3<&0 < /dev/null
expect_exit 0 "$PROGRAM" east west -o again --replace
diff -r joined again

# A link is never a result, and is no way to hide that an input is one.
ln -s again/map.txt latest
expect_exit 3 "$PROGRAM" latest -o again --replace
expect_text err 'latest is an input'
ln -s again current
expect_exit 3 "$PROGRAM" east -o current --replace
expect_exit 3 "$PROGRAM" east -o current/ --replace
test -L current
diff -r joined again
ln -sf ../expected again/map.txt
expect_exit 3 "$PROGRAM" east -o again --replace
expect_text err "again/map.txt isn't an earlier result"
test -L again/map.txt
