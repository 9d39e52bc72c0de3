#!/bin/sh
# Runs programs far larger than a breeding group's through the built program, $PROGRAM.
set -eu

# 2,000 wanted lines, from 10 varieties, 200 wild accessions and 50 genes.
awk 'BEGIN {
  for (gene = 0; gene < 50; gene++) print "genes G" gene
  for (farm = 0; farm < 10; farm++) print "line V" farm
  for (wild = 0; wild < 200; wild++) {
    good = "G" wild % 50
    bad = "G" (wild + 7) % 50
    print "line W" wild " has " good ", " bad
    for (farm = 0; farm < 10; farm++) {
      print "want 5 plants of V" farm " x W" wild
      print "  then backcross to V" farm " 4 times selecting " good ", no " bad
      print "  then self selecting fixed " good
    }
  }
}' > wide.cross
"$PROGRAM" wide.cross > wide.plan
test "$(grep -c '^  Done: 5 plants' wide.plan)" = 2000
test "$(grep -c '^Season' wide.plan)" = 7

founders='genes G  line Farm  line Wild has G'

awk -v founders="$founders" 'BEGIN {
  print founders "  want 1 plant of Farm x Wild"
  for (step = 0; step < 20; step++) print "  then backcross to Farm 100 times selecting G"
}' > deep.cross
"$PROGRAM" deep.cross > deep.plan
test "$(grep -c '^Season' deep.plan)" = 2002

awk -v founders="$founders" 'BEGIN {
  expression = "Wild"
  for (depth = 0; depth < 990; depth++) expression = "Farm x (" expression ")"
  print founders "  want 1 plant of " expression
}' > nested.cross
"$PROGRAM" nested.cross > nested.plan
test "$(grep -c '^Season' nested.plan)" = 991

# The normal approximation gives about 4,000,180,189.
echo "$founders  want 1000000000 plants of Farm x Wild then self selecting fixed G" > many.cross
"$PROGRAM" many.cross > many.plan
grep -q 'Sow 4,000,180,187 seeds' many.plan

# A recurrent parent that was doubled 20 times takes 20 batches for each of its 2,001 crosses.
awk -v founders="$founders" 'BEGIN {
  print founders "  Pure = Farm"
  for (step = 0; step < 20; step++) print "  then double"
  print "want 1 plant of Pure x Wild"
  for (step = 0; step < 20; step++) print "  then backcross to Pure 100 times selecting G"
}' > batches.cross
"$PROGRAM" batches.cross > batches.plan
test "$(grep -c '^  Plant ' batches.plan)" = 40020

# Every batch is planted just as it was ordered.
awk '$1 == "Culture" { print $(NF - 6), $(NF - 3) ".", $NF }' batches.plan | sort > ordered
awk '$1 == "Season" { season = $2 } $1 == "Plant" { print $2, $5, season "." }' batches.plan |
  sort > planted
cmp ordered planted

# The 2,000 wanted lines all wait out 100,000 closed seasons, and then have the same jobs.
awk 'BEGIN { for (season = 100002; season > 2; season--) print "closed in season " season }' |
  cat wide.cross - > closed.cross
"$PROGRAM" closed.cross > closed.plan
test "$(grep -c '^  Closed' closed.plan)" = 100000
test "$(grep '^Season' closed.plan | tail -n 1)" = 'Season 100007'
grep -v -e '^Season' -e '^$' wide.plan > open.jobs
grep -v -e '^Season' -e '^$' -e '^  Closed' closed.plan | cmp open.jobs -

# 20,000 doublings in a row fit between closed summers, but only after the repairs in season 39,999.
awk 'BEGIN {
  print "line Farm  want 1 plant of Farm"
  for (step = 0; step < 20000; step++) print "  then double"
  for (season = 2; season <= 100000; season += 2) print "closed in season " season
  print "closed in season 39999"
}' > summers.cross
"$PROGRAM" summers.cross > summers.plan
test "$(awk '$1 == "Season" { season = $2 } $1 == "Sow" { print season }' summers.plan)" = 40001
test "$(grep '^Season' summers.plan | tail -n 1)" = 'Season 80001'

# Each gap between closures is one longer than the last, and all are too short for the doublings.
awk 'BEGIN {
  print "culture takes 1 season  line Farm  want 1 plant of Farm"
  for (step = 0; step < 40000; step++) print "  then double"
  for (gap = 0; gap <= 40000; gap++) print "closed in season " (season += gap + 1)
}' > gaps.cross
"$PROGRAM" gaps.cross > gaps.plan
test "$(awk '$1 == "Season" { season = $2 } $1 == "Sow" { print season }' gaps.plan)" = 800060002

# One line gathers 10,000 families. Only the second cross with each has related parents.
awk -v founders="$founders" 'BEGIN {
  print founders "  C0 = Farm"
  for (family = 1; family <= 10000; family++) {
    print "line W" family " has G  P" family " = Farm x W" family " then self 2 times"
    print "C" family " = C" (family - 1) " x P" family " x P" family
  }
  print "want 1 plant of C10000"
}' > families.cross
"$PROGRAM" families.cross > families.plan
test "$(grep -c 'related parents' families.plan)" = 10000
test "$(grep -c '^C[0-9]* .*related parents' families.plan)" = 10000
