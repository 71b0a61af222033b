#!/bin/sh
# Converts 200,000 points: 1,000 interleaved cables, which each lose their signal once, and a
# branch from every point of the first 20 rounds.
set -e

printf 'line EL electric\nline SV electric\nstart ST\nbranch BR:\nlost LS\ndepth D m\n' > codes
awk 'BEGIN {
  print "id,lon,lat,code"
  for (n = 0; n < 180000; n++) {
    round = int(n / 1000)
    mark = round == 0 ? "ST" : round == 90 ? "LS" : round % 2 ? "D0.75" : ""
    printf "%d,%.7f,%.7f,EL%d %s\n", n, round / 1e5, 51 + n % 1000 / 1e5, n % 1000, mark
  }
  for (n = 0; n < 20000; n++) printf "S%d,0.001,50.999,SV%d BR:%d\n", n, n, n
}' > points

"$PROGRAM" codes points --out map

expect_count() {
  count=$(grep -cF -- "$2" map)
  [ "$count" = "$1" ] || { echo "expected $1 features with $2, but got $count"; exit 1; }
}

expect_count 200000 '"type":"Point"'
expect_count 22000 '"type":"LineString"'
expect_count 1000 '"begins":"start","ends":"signal_lost"'
expect_count 1000 '"begins":"after_gap","ends":"open"'
expect_count 20000 '"begins":"branch"'

# A million points with one id are told apart by their positions, and the one repeat is found.
awk 'BEGIN {
  print "id,lon,lat,code"
  for (n = 0; n < 1000000; n++) printf "7,%.3f,%.3f,EL\n", n % 1000 / 8, 1 + int(n / 1000) / 16
  print "7,0.1250,1,EL"
}' > points

code=0
"$PROGRAM" codes points > map 2> errors || code=$?
printf 'locator: row 1000002: this repeats row 3\nlocator: 1 problem, so no map was written\n' \
  | diff - errors
test "$code" = 1
test ! -s map

# Half of a million rows are assets, and each of the rest branches from one, by its name or its id.
echo 'asset MH manhole' >> codes
awk 'BEGIN {
  print "id,lon,lat,code"
  for (n = 0; n < 500000; n++) printf "%d,%.5f,51,MH%d D2\n", n, n / 1e5, n
  for (n = 0; n < 500000; n++) {
    printf "S%d,%.5f,52,SV%d BR:%s%d\n", n, n / 1e5, n, n % 2 ? "MH" : "", n
  }
}' > points

"$PROGRAM" codes points --out map
expect_count 1000000 '"type":"Point"'
expect_count 500000 '"object_type":"manhole"'
expect_count 500000 '"depths":[null,null]'
expect_count 1 '"branches_from":"MH0","rows":[2,500002]'
expect_count 1 '"branches_from":"MH499999","rows":[500001,1000001]'

# Two cables share a million rows, and each has just three good points. EL2 loses its signal at one
# of the poor fixes before its last.
echo 'poor PF' >> codes
awk 'BEGIN {
  print "id,lon,lat,code"
  for (n = 0; n < 1000000; n++) {
    words = n < 2 ? "ST" : n < 4 || n >= 999998 ? "" : n == 500001 ? "PF LS" : "PF D1"
    printf "%d,%.6f,51,EL%d %s\n", n, n / 1e6, 1 + n % 2, words
  }
}' > points

"$PROGRAM" codes points --out map
expect_count 1000000 '"type":"Point"'
expect_count 999994 '"poor_fix":true'
expect_count 2 '"type":"LineString"'
expect_count 1 '"ends":"open","branches_from":null,"rows":[2,4,1000000],"depths":[null,null,null]'
expect_count 1 '"ends":"signal_lost","branches_from":null,"rows":[3,5],"depths":[null,null]'

# Those million rows are still recognized in --out when they come through a pipe.
before=$(cksum < points)
code=0
cat points | "$PROGRAM" codes --out points 2> errors || code=$?
echo 'locator: --out would overwrite an input' | diff - errors
test "$code" = 2
test "$(cksum < points)" = "$before"
