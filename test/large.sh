#!/bin/sh
# Indexes 250,000 turtles with two tags each, or $TURTLES of them, and compares lookups with awk's.
set -eu
export LC_ALL=C

awk -v turtles="${TURTLES:-250000}" 'BEGIN {
  srand(1)
  series_count = split("K KA KB QQA WB WE R T8 PPS X", series)
  print "turtle,tag,last_nested"
  for (i = 0; i < 2 * turtles; i++)
    printf "CM-%07d,%s%05d,%d-07-%02d\n", i / 2, series[1 + int(rand() * series_count)],
      rand() * 100000, 1990 + rand() * 36, 1 + rand() * 31
}' > turtles.csv
"$PROGRAM" index turtles.csv turtles.idx

if [ $((3 * $(wc -c < turtles.idx))) -gt "$(wc -c < turtles.csv)" ]; then
  echo "the index is more than a third of the register's size"
  exit 1
fi

names_listed() { sed -n 's/^  \([^,]*\),.*/\1/p' | sort; }

# Takes a regular expression for each reading, or else "" for the second, and then the readings.
compare() {
  awk -F, -v first="^$1\$" -v second="^$2\$" 'NR > 1 {
    if ($2 ~ first && second == "^$") print $1
    if ($1 == name && $2 != tag && (($2 ~ first && tag ~ second) || (tag ~ first && $2 ~ second)))
      print $1
    name = $1
    tag = $2
  }' turtles.csv | uniq > expected
  shift 2

  "$PROGRAM" find turtles.idx "$@" > out
  names_listed < out | cmp - expected
  echo "$*: $(wc -l < expected) turtles"
}

compare 'KA.*[17I][38B]' '' 'KA*18'
compare '.*4[2Z]9.*' '' '*429*'
compare 'W..4.9.' '' 'W??4?9?'
compare 'K.*4' '.*[5S]9' 'K*4' '*S9'
compare '.*' '' '*'
compare 'KA.*18' '' '[KA*18]'
compare '.*4[2Z]9.*' '' '[*]429*,1:4=?'
compare '.*' '' '*,3=?,-2=?'

owners_of() { awk -F, -v tag="^$1\$" 'NR > 1 && $2 ~ tag { print $1 }' turtles.csv | uniq; }

# Like compare, for two readings that no turtle fits together.
compare_apart() {
  owners_of "$1" > first
  owners_of "$2" | comm -13 first - > second
  shift 2

  code=0
  "$PROGRAM" find turtles.idx "$@" > out || code=$?
  [ "$code" = 1 ]
  sed '/^The second reading alone:/,$d' out | names_listed | cmp - first
  sed '1,/^The second reading alone:/d' out | names_listed | cmp - second
  echo "$*: $(wc -l < first) and $(wc -l < second) turtles"
}

compare_apart '.*' 'NN.*' '*' 'NN*'
compare_apart 'KA.*418' 'WB.*429' '[KA*418]' '[WB*429]'

# The suggested answer leaves no more turtles than was promised.
"$PROGRAM" find turtles.idx 'K*49' > out
promised=$(sed -n 's/.*leaves at most \(.*\) turtles\./\1/p' out | tr -d ,)
"$PROGRAM" find turtles.idx "$(sed -n "s/^If it's .*look up '\(.*\)'/\1/p" out)" > out
[ "$(grep -c '^  ' out)" -le "$promised" ]

# The slowest tags to search are the longest that are allowed, with one letter repeated.
awk 'BEGIN {
  print "turtle,tag,last_nested"
  for (i = 0; i < 20000; i++) printf "CM-%07d,AAAAAAAAAAAAAAAAAAAAAAAAAAA%05d,\n", i, i
}' > turtles.csv
"$PROGRAM" index turtles.csv turtles.idx
compare '.*A.*' '' '*A*'
compare '.*AAA.*' '' '[*A*?*A*],1:9=?'

# Each of these turtles has one tag, so none fits two readings, and many fit each alone.
compare_apart '.*4' '.*A.*' '*4' '*A*'
[ "$(tail -n 1 out)" = '20,000 turtles fit (2,000 already listed above).' ]
