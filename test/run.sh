#!/bin/sh
# Tries the built program, $PROGRAM, on what only a real system shows. It runs in an empty folder.
set -eu

# Makes a visit, saves what it prints in the file out, and checks its exit code.
visit() {
  code=0
  "$PROGRAM" visit "$1" bag > out 2>&1 || code=$?
  [ "$code" = "${2:-0}" ] || { echo "the visit to $1 exited with $code:"; cat out; exit 1; }
}

expect_report() {
  grep -qF -- "$1" out || { echo "expected '$1' in:"; cat out; exit 1; }
}

"$PROGRAM" init office office chaska
"$PROGRAM" init school chaska office
mkdir bag

echo "Odd names travel."
mkdir office/chaska/matemáticas
long=$(printf '%0255d' 0)
for name in "matemáticas/año 1: ¿qué?" "$(printf 'latin-\361')" "$(printf 'two\nlines')" "$long"; do
  echo lesson > "office/chaska/$name"
done
visit office
visit school
diff -r office/chaska school/office

echo "An edit is found, and is newer, whatever the file times say."
echo first > office/chaska/plan
touch -d 2035-01-01 office/chaska/plan
visit office
visit school
echo later > office/chaska/plan
touch -d 2035-01-01 office/chaska/plan
visit office
find bag -exec touch -d 1980-01-02 {} +
touch -d 2037-01-01 school/office/plan
visit school
[ "$(cat school/office/plan)" = later ]

echo "A conflict over the longest name keeps both copies."
echo office > "office/chaska/$long"
echo school > "school/office/$long"
visit office
visit school
[ "$(cat "school/office/$long")" = school ]
[ "$(cat school/office/0*'(from office'*)" = office ]

echo "A file that's open for writing isn't replaced until it's closed."
echo third > office/chaska/plan
visit office
exec 3>> school/office/plan
visit school 1
expect_report "Close it and visit again"
exec 3>&-
visit school
[ "$(cat school/office/plan)" = third ]

echo "Nor is it queued, though that's no problem if it's unchanged."
exec 3> office/chaska/video.mp4
echo half >&3
visit office 1
expect_report "Couldn't queue chaska/video.mp4: it's open for writing. Close it, and visit again."
exec 3>&-
visit office
exec 3>> office/chaska/video.mp4
visit office
exec 3>&-
visit school
cmp office/chaska/video.mp4 school/office/video.mp4

echo "Links and pipes are neither followed nor waited for."
mkdir outside
ln -s ../../outside school/office/art
mkfifo school/office/pipe bag/to-chaska/from-office/pipe.parcel
mkdir office/chaska/art
echo llama > office/chaska/art/drawing
visit office
mkfifo bag/to-chaska/from-office/another.parcel
visit school 1
expect_report "office/art: only ordinary files travel"
[ -z "$(ls outside)" ]
[ "$(cat school/office/drawing*)" = llama ]
rm school/office/art school/office/pipe

# Even a shared lock stops a visit, so two visits can't both have the folder.
echo "A folder that's locked is left alone."
exec 4< bag
flock --shared 4
visit school 2
expect_report "in use"
exec 4<&-
visit school

echo "A status waits for a home that's locked, and then gives up."
exec 4< school
flock --shared 4
code=0
"$PROGRAM" status school > out 2>&1 || code=$?
[ "$code" = 2 ]
expect_report "in use"
(sleep 1; flock --unlock 4) &
"$PROGRAM" status school > out
expect_report "still to come"
wait
