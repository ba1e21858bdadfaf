#!/bin/sh
# However the index is named, and whichever streams lead to its file, `index` either leaves the new
# index and exits with 0, or leaves the file alone and exits with 2.
set -eu
export LC_ALL=C

printf 'turtle,tag,last_nested\nDrift,KA5018,\n' > new.csv
printf 'turtle,tag,last_nested\nLuna,KA2418,2026-07-14\nCoral,WB0551,\n' > longer.csv
"$PROGRAM" index new.csv new.idx
"$PROGRAM" index longer.csv longer.idx
"$PROGRAM" find new.idx KA5018
: > empty.idx
ln -s out.idx link
ln -s /dev/stdout stdout
ln -s /dev devices

# Takes what out.idx holds at first, the name to give for the index, and the redirections.
check() {
  cp "$1" out.idx
  eval "true $3"
  cp out.idx before

  code=0
  eval '"$PROGRAM" index new.csv "$2"' "$3" < /dev/null > summary 2> message 3< . || code=$?
  # A refusal's message goes to standard error, even if that's out.idx.
  case $code,$3 in
    0,*) cmp -s out.idx new.idx ;;
    2,*2\>*) sed 's/flipper: .*//' out.idx | head -c -1 | cmp -s - before ;;
    2,*) [ -s message ] && cmp -s out.idx before ;;
    *) false ;;
  esac || { echo "index new.csv $2 $3, over $1: exit code $code, and out.idx is wrong"; exit 1; }

  [ "$2" != out.idx ] || [ "$code" = 0 ] || { echo "its own name was refused, with $3"; exit 1; }
}

for old in empty.idx longer.idx; do
  for to in '>' '>>' '<>'; do
    for name in /dev/stdout /dev/fd/1 //dev/stdout /./dev/./stdout /dev/shm/../stdout \
        /proc/self/fd/1 stdout devices/stdout /dev/fd/3/out.idx link out.idx; do
      check $old $name "1$to out.idx"
    done
    check $old /dev/fd/3 "3$to out.idx"
    check $old /dev/fd/3 "3$to out.idx >&3"
    check $old /dev/stdin "< out.idx 1$to out.idx"
  done
  for streams in '2> out.idx' '2>> out.idx' '>> out.idx 2>&1'; do
    check $old /dev/stderr "$streams"
    check $old out.idx "$streams"
  done
done
