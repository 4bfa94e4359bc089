# Notes

## Open questions
- **May a step be taken from a desk that has crashed?** Here its folder moves only once that desk
  restarts. Nobody else can tell whether it fired just before the crash, so starting afresh
  elsewhere could release a shipment twice. The price is that a desk that never restarts holds up
  its steps for good.
- **Does a join fire when all of its branches were skipped?** Here it does, so that no paper is
  dropped unless the diagram says so. A step that belongs to a conditional branch says `needs`.
- **Which fields did a skipped step use?** Here, only those that decided the skip. Changing the
  weight doesn't reopen a declaration that was never written.
- **May the final desk release a revision that has just been amended?** Here it may, if word hasn't
  reached it yet. The report says so, and the run counts as released only once the amended papers
  are released too.

## Rules that must always hold
1. No step fires until each of its incoming branches is finished or explicitly skipped, for the
   revision that it fires for. Silence never counts as a skip.
2. No step fires twice for one revision, whatever is lost, repeated, crashed or reassigned.
3. An amendment reopens the steps that used a changed field and those that depend on them, and no
   others. No paper that it leaves standing is out of date.
4. A reassigned step keeps every input that was acknowledged, and only one desk holds it at a time.
5. If every desk is running in the end, the latest revision is released.
6. The report gives the reason for every release and every wait.
