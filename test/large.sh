#!/bin/sh
# Runs the built program, $PROGRAM, on diagrams and scripts far larger than real ones.
set -eu

heading() {
  echo 'field weight'
  for i in $(seq 0 49); do echo "desks d$i"; done
}

# A chain of 2,000 steps.
{
  heading
  echo 'step s0 at d0'
  echo 'uses weight'
  for i in $(seq 1 1999); do printf 'step s%d at d%d\nafter s%d\n' "$i" $((i % 50)) $((i - 1)); done
} > chain

# A join of 2,000 branches.
{
  heading
  for i in $(seq 1 2000); do printf 'step s%d at d%d\nuses weight\n' "$i" $((i % 50)); done
  echo 'step release at d0'
  for i in $(seq 1 2000); do echo "after s$i"; done
} > wide

{
  echo 'shipment weight=0'
  for i in $(seq 1 100); do
    echo "at $((i * 7)) amend weight=$i"
    echo "at $((i * 7)) lose 5 messages"
    echo "at $((i * 7)) replace d$((i % 50)) with d$(((i + 7) % 50))"
  done
  echo 'at 0 delay 50000 messages by 1000000000'
  echo 'at 1000000000 amend weight=last'
} > script

for diagram in chain wide; do
  "$PROGRAM" "$diagram" script > out
  test "$(tail -n 1 out)" = 'RELEASED: r102.'
done

# All but one of the desks are written off in turn. Some have only just been given new folders.
{
  echo 'shipment weight=0'
  for i in $(seq 0 48); do
    echo "at $((i * 7)) lose 5 messages"
    echo "at $((i * 7)) crash d$i"
    echo "at $((i * 7)) write off d$i for d$((i + 1))"
  done
} > script

for diagram in chain wide; do
  "$PROGRAM" "$diagram" script > out
  test "$(tail -n 1 out)" = "RELEASED: r$(($(grep -c REBUILDS out) + 1))."
  grep -q 'd49  *RELEASES the shipment$' out
done

# Each of 20,000 faults that never strike gets its warning, in the file's order.
{
  echo 'shipment weight=0'
  seq 20000 -1 1 | sed 's/.*/at & lose 1 handover/'
} > script

"$PROGRAM" wide script > out 2> warnings
test "$(tail -n 1 out)" = 'RELEASED: r1.'
seq 2 20001 | sed 's/.*/papers: script:&: warning: this line lost or delayed no message/' |
  cmp - warnings

# A chain of 20,000 defaults, written backward. The field in the middle is then given its own value.
{
  echo 'desks d'
  seq 0 20000 | sed 's/.*/field f&/'
  seq 20000 -1 1 | awk '{ print "default f" $1 " to f" $1 - 1 }'
  echo 'step release at d'
  echo 'uses f9999 f20000'
} > defaults

{
  echo 'shipment f0=0'
  for i in $(seq 1 100); do echo "at $((i * 7)) amend f0=$i"; done
  echo 'at 351 amend f10000=50'
} > script

"$PROGRAM" defaults script > out
test "$(tail -n 1 out)" = 'RELEASED: r101.'
grep -qF 'release r101 RELEASES the shipment [used: f9999=100, f20000=50]' out

# A when of 100,000 values between wide spaces, and an amendment that waits behind 20,000 orders.
{
  printf 'desks d\nfield weight\nstep permit at d\nwhen weight is 0'
  seq 1 100000 | awk '{ printf "\343\200\200or\302\240%d,000", $1 }'
  printf '\nstep release at d\nafter permit\n'
} > listed

{
  echo 'shipment weight=100000,000'
  echo 'at 0 crash office'
  seq 1 20000 | sed 's/.*/at 1 reassign permit to d/'
  echo 'at 1 amend weight=1'
  echo 'at 9 restart office'
} > script

"$PROGRAM" listed script > out
test "$(tail -n 1 out)" = 'RELEASED: r2.'
grep -qF 'permit r1 is finished' out
grep -qF 'permit r2 is skipped, since weight is 1' out
test "$(grep -c 'that release of r1 may be OUT OF DATE' out)" = 1
