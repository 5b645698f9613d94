#!/bin/sh
# A toy simulator: a queue of eight slots, driven by one letter for each cycle of its input.
# w writes, r reads, b does both, f flushes, and anything else idles. It prints its checkpoints.
LC_ALL=C exec awk '
BEGIN { level = 0; head = 0; print "reset" }
{
  for (i = 1; i <= length($0); i++) {
    op = substr($0, i, 1)
    if (op == "w" && level == 8) { overflowed = 1; print "overflow" }
    else if (op == "w") print "level/" ++level
    else if (op == "r" && level == 0) print (overflowed ? "underflow-after-overflow" : "underflow")
    else if (op == "r" || (op == "b" && level > 0)) {
      if (op == "r") level--; else print (level == 8 ? "both/full" : "both")
      if (++head == 8) { head = 0; print "wraparound" }
    }
    else if (op == "f") { print (level == 8 ? "flush/full" : "flush"); level = 0 }
  }
}' "$@"
