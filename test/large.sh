#!/bin/sh
# Follows a change up a chain of 5,000 calls, in 25,000 lines, and checks that they aren't run.
set -e
awk 'BEGIN {
  print "open(\"was-run\", \"w\")"
  for (n = 0; n < 5000; n++) {
    printf "def f%d(stock, routes):\n  trial = dict(stock)\n", n
    printf "  far = [r for r in routes if r[\"km\"] > 3]\n  if far:\n    f%d(trial, far)\n", n + 1
  }
  print "def f5000(stock, routes): stock[\"water\"].pop()"
  print "stock = {\"water\": [1]}\nf0(stock, [])\nprint(stock)"
}' > plan.py

status=0
"$PROGRAM" . > report || status=$?
test "$status" = 1
test ! -e was-run
tail -n 6 report > ending
diff - ending <<'END'
plan.py:25004: f0 alters stock, which is used again
  changes stock["water"] at plan.py:25002: def f5000(stock, routes): stock["water"].pop()
  used again at plan.py:25005: print(stock)
  needs a copy of depth 2

Inputs that are used again: 1 altered, 0 possibly altered.
END

"$PROGRAM" --suggest . > suggested || test $? = 1
awk '{ print } /^  needs / { print "  use copy.deepcopy(stock) in this call" }' report | diff - suggested

# The change gets through those copies, so only `shared` accepts it.
sed 's/^f0(stock, \[\])$/&  # who-changed: meant stock/' plan.py > marked
mv marked plan.py
"$PROGRAM" . > report 2> errors || true
tail -n 1 report | grep -qx 'Inputs that are used again: 1 altered, 0 possibly altered.'
echo 'who-changed: plan.py:25004: this mark accepts no report' | diff - errors

sed 's/meant/shared/' plan.py > marked
mv marked plan.py
"$PROGRAM" . > report
tail -n 2 report > ending
diff - ending <<'END'
Reports accepted by marks: 1.
No other altered input is used again.
END
