# Notes

## Open questions
None.

## Rules that must always hold
1. No step fires until each of its incoming branches is finished or explicitly skipped, for the
   revision that it fires for. Silence never counts as a skip.
2. No step fires twice for one revision, whatever is lost, repeated, crashed, reassigned or rebuilt.
3. An amendment reopens the steps that used a changed field and those that depend on them, and no
   others. No paper that it leaves standing is out of date.
4. A reassigned step keeps every input that was acknowledged, unless its folder is lost. Of the
   desks that aren't written off, only one holds it at a time.
5. Exactly the lost folders are rebuilt, and a rebuild redoes no paper but theirs and those that
   depend on them. A folder is lost if it's at a written-off desk, is being handed to one, or was
   sent by one and not taken before its receiver heard of the write-off.
6. The office sends nothing to a written-off desk. Nor does a desk that has heard of the write-off,
   which also takes nothing from it.
7. If every node is running or written off in the end, the latest revision is released.
8. The report gives the reason for every release and every wait.
9. Every release is flagged if the office has reopened it or has an amendment waiting.
10. If the timeline has a release, the verdict names the last one's revision. It calls no other
    revision released.
11. Every `lose` or `delay` line either strikes a message in the timeline or gets a warning, and
    never both.
12. A default never overrides a value that the script gave. A field with no value of its own always
    has the value of the field that it defaults to.
13. A file means the same, whichever of the three line ends and whichever spaces it has.
14. No value hides a second `FIELD=VALUE`. Only the ASCII `=` and comma count for this.

## Other rules
These are the ones that neither SPEC.md nor README.md gives.

### The files
- Outside a comment, a tab or a form feed separates words. U+000B, U+0085, U+2028 and U+2029 are
  mistakes there, like any other control character.
- Ticks, durations and counts go up to 1,000,000,000.
- A script may crash only a node that's running, and restart only one that's down. A write-off is
  checked at its own line's tick, and rules out later lines from then on, even if it has to wait.

### Time and messages
- Every desk knows the shipment's first revision at tick 0.
- In each tick, the script's lines come first, in the file's order, though they needn't be in order
  of time. Then messages arrive, the delayed ones last, and otherwise in the order that they were
  sent in. Then the nodes work.
- A message takes one tick, and is repeated every four. Notices between two steps at the same desk
  go by the network too. If several `lose` or `delay` lines match a message, the earliest applies.
- The run ends when nothing more can change. If a node stays down, it doesn't wait for repeats that
  nobody will take in, even if the script would lose or delay more of them. It does wait for a late
  message from a written-off desk, though that will be ignored.

### Steps and orders
- A desk works on all of its steps at once. A skip takes no time, but waits for its branches as a
  paper does, so a release means that every step is finished or skipped.
- A join fires even when all of its branches were skipped.
- A crash, a handover or a reopening loses a paper that's under way, and it's started again.
- A step that its own `when` skips has used all of its `when` fields, even one that held, and none
  of those for its paper. One that's skipped along with a step that it `needs` has used none.
- An amendment that changes no value makes no revision. One that reopens nothing leaves the release
  standing, and the verdict then names the released revision and the latest, which it stands for.
- A desk that has left still answers messages and passes on any folder that reaches it, and can be
  given steps again.

### Write-offs
- The office keeps a roll call's answers through a crash.
- A new folder is opened by the desk that had the step at the rebuild, even if the step has been
  reassigned since. If that desk is written off before it hears, the folder is lost again.
- A notice that's sent again for a new folder counts as a first attempt. An acknowledgment of an
  earlier attempt doesn't stop its repeats.
- Until a lost folder is rebuilt, a release that it made still counts. So a run can end as released
  while a rebuild is still to come, and only the closing table says so.

### The report
- If a skip or a reopening has several reasons, the report gives one. For a skip, that's the first
  skipped step that it `needs`, or else its first `when` that fails. For a reopening, it's the first
  changed field that the step used, in the `AMENDS` line's order, or else its first reopened branch.
  A lost step's is always that it's lost.
- An `AMENDS` line lists the changed fields that the amendment names, in its order, and then those
  that changed by their defaults, in the order of their `field` lines.
- Of the messages that reach a node that's down, or a desk without the folder, the timeline shows
  only the first attempt. It shows every one that a desk ignores.
- If a notice is held up at both ends, the closing table names its sender's obstacle. A bulletin
  that the sender has missed counts only if the notice is going to the wrong desk because of it, or
  isn't being sent again for a new folder.
- The closing table shows a lost folder where it last was. If it's between two written-off desks,
  the obstacle names the sender. One that a written-off desk sent, and nobody took, is shown as lost
  even if its receiver hasn't heard. A desk whose write-off is still waiting is just down.
