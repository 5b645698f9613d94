# Notes

## Open questions about the spec
The spec is a short brief. These are the readings that the program takes.

- **How does the supplied command list checkpoints?** It prints one name on each line, and exits
  with 0. All the testers of one shelf are assumed to run the same simulator.
- **What if the simulator crashes, hangs or exits with an error?** Its list may be cut short, so the
  input isn't admitted.
- **What if the simulator doesn't repeat itself?** A lucky small input could push out a reliable
  one. So a promising input is run twice, and only what both runs list counts. That makes the
  loss less likely, and can't rule it out.
- **What is "rarely reached"?** Reached by few runs, counting every run of every tester.
- **Is a claim exclusive?** Only while there's something else to claim. With more testers than
  inputs, they share, and nobody waits.
- **How compact is the collection?** It keeps the smallest known input for each checkpoint. That
  isn't always the fewest inputs that would cover them all.

## Rules that must always hold
1. A checkpoint that the shelf has covered stays covered by an input that's there, even if testers
   replace inputs at the same time, or are killed, or the power fails.
2. Exactly one input has the credit for first reaching each checkpoint, and it never loses it.
3. An input is admitted if, and only if, it reaches a new checkpoint, or reaches a known one with
   fewer bytes than any input before it.
4. An input stays in the collection only while it's the smallest for some checkpoint.
5. The record of which input led to which is never rewritten, and goes back to a starting input
   even through inputs that have been replaced.
6. A tester is never sent to a checkpoint that somebody is exploring while another is free, and
   a tester that dies doesn't keep its claim.
