#!/bin/sh
# Plans huge arrays with the built program, which has to take no time to speak of.
set -eu

timeout 10 "$PROGRAM" plan --shape t=8761,z=37,y=721,x=1441,m=51 --value-size 4 \
  --from m=1,t=1,z,y,x --to y=3,x=3,z=1,m,t --memory 1G --request-cost 256K > out
grep -qF 'Pass 2 of 2' out
grep -qF 'Temporary space: 68,704,442,098,908 bytes' out

# The largest that's allowed.
timeout 10 "$PROGRAM" plan --shape t=268435456,x=268435456 --value-size 1 \
  --from t=1,x --to x=1,t --memory 1M > out
grep -qF 'Temporary space: 72,057,594,037,927,936 bytes' out

# The same as nearly a million files, and a series in which 20,000 lengths take turns.
timeout 10 "$PROGRAM" plan --shape t=268435456,x=268435456 --value-size 1 \
  --from t=1,x --to x=1,t --memory 1M --split x=268+269 > out
grep -qF 'Input: 999,760 files' out
timeout 10 "$PROGRAM" plan --shape t=268435456,x=268435456 --value-size 1 \
  --from t=1,x --to x=1,t --memory 1G --split "x=$(seq -s+ 20000)" > out
grep -qF 'Input: 31,698 files' out
