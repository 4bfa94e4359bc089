# Notes

## Open questions
- Should a value be refused for a full-width `＝` or `，` too, as a Chinese keyboard types them? Only
  the ASCII ones are, so `consignee=Lim，cargo＝hazardous` is one change, to the consignee.

## Rules that must always hold
1. No step fires until each of its incoming branches is finished or explicitly skipped, for the
   revision that it fires for. Silence never counts as a skip.
2. No step fires twice for one revision, whatever is lost, repeated, crashed, reassigned or rebuilt.
3. An amendment reopens the steps that used a changed field and those that depend on them, and no
   others. No paper that it leaves standing is out of date.
4. A reassigned step keeps every input that was acknowledged, unless its folder is lost. Of the
   desks that aren't written off, only one holds it at a time.
5. If every node is running or written off in the end, the latest revision is released.
6. The report gives the reason for every release and every wait.
7. A file means the same, whichever of the three line ends and whichever spaces it has.
8. If the timeline has a release, the verdict names the last one's revision. It calls no other
   revision released.
9. Every `lose` or `delay` line either strikes a message in the timeline or gets a warning, and
   never both.
10. Exactly the lost folders are rebuilt. A folder is lost if it's at a written-off desk, is being
    handed to one, or was sent by one and not taken before its receiver heard of the write-off.
11. A rebuild redoes no paper but the lost ones and those that depend on them.
12. The office sends nothing to a written-off desk. Nor does a desk that has heard of the write-off,
    which also takes nothing from it.
13. A field with no value of its own always has the value of the field that it defaults to.
14. A default never overrides a value that the script gave.
15. No value hides a second `FIELD=VALUE`.
16. Every release is flagged if the office has reopened it or has an amendment waiting.

## Other rules
- Outside a comment, a tab or a form feed separates words. U+000B, U+0085, U+2028 and U+2029 are
  mistakes there, like any other control character.
- A run is of one shipment. Every desk knows its first revision at tick 0.
- In each tick, the script's lines come first, in the file's order, then messages arrive, and then
  the nodes work. The lines needn't be in order of time.
- A message takes one tick, and is repeated every four. Notices between two steps at the same desk
  go by the network too. If several `lose` or `delay` lines match a message, the earliest applies.
- Of the messages that arrive in one tick, those that were delayed come last. Otherwise they keep
  the order that they were sent in.
- A desk works on all of its steps at once. A skip takes no time, but waits for its branches as a
  paper does, so a release means that every step is finished or skipped.
- A crash, a handover or a reopening loses a paper that's under way, and it's started again.
- A join fires even when all of its branches were skipped. Only `needs` passes a skip on.
- A step that its own `when` skips has used all of its `when` fields, even one that held, and none
  of those for its paper. One that's skipped along with a step that it `needs` has used none.
- If a skip or a reopening has several reasons, the report gives one. For a skip, that's the first
  skipped step that it `needs`, or else its first `when` that fails. For a reopening, it's the first
  changed field that the step used, in the amendment's order, or else its first reopened branch. A
  lost step's is always that it's lost.
- A field that changes by its default is a changed field like any other, and the `AMENDS` line lists
  it. In an amendment's order, such fields come after those that it names, in the order of their
  `field` lines.
- The office remembers which fields have values of their own through a crash or a rebuild.
- If a notice is held up at both ends, the closing table names its sender's obstacle. A bulletin
  that the sender has missed counts only if the notice is going to the wrong desk because of it, or
  isn't being sent again for a new folder.
- An amendment that changes no value makes no revision. One that reopens nothing leaves the release
  standing, and the verdict then names the released revision and the latest, which it stands for.
- The final desk may release a revision whose amendment it hasn't heard of. The report flags that,
  and the run counts as released only once the amended papers are released too.
- Any other release gets a `may be OUT OF DATE` line if an amendment is waiting for the office, even
  one that would change nothing. Other waiting orders don't count. That line changes no verdict or
  exit code.
- Every order waits while the office is down. An amendment that's still waiting at the end means
  that the shipment isn't released, even if it would change nothing, since nobody has looked at it
  yet. A desk whose write-off is still waiting is just down, in the closing table.
- `reassign` and `replace` don't take a step from a desk that's down, since it may have fired just
  before the crash. The folder moves once that desk restarts.
- They don't call back a handover either, since the desk that it's for may have taken the folder.
- A desk that has left still answers messages and passes on any folder that reaches it, and can be
  given steps again.
- A script may crash only a node that's running, and restart only one that's down. A write-off is
  checked at its own line's tick, and rules out later lines from then on, even if it has to wait.
- The office keeps a roll call's answers through a crash.
- A new folder is opened by the desk that had the step at the rebuild, even if the step has been
  reassigned since. If that desk is written off before it hears, the folder is lost again.
- A notice that's sent again for a new folder counts as a first attempt. An acknowledgment of an
  earlier attempt doesn't stop its repeats.
- Until a lost folder is rebuilt, the closing table shows it where it last was, and a release that
  it made still counts. If it's between two written-off desks, the obstacle names the sender. One
  that a written-off desk sent, and nobody took, is shown as lost even if its receiver hasn't heard.
- Ticks, durations and counts go up to 1,000,000,000.
- The run ends when nothing more can change. If a node stays down, it doesn't wait for repeats that
  nobody will take in, even if the script would lose or delay more of them. It does wait for a late
  message from a written-off desk, as it would if that weren't going to be ignored.
- There's no `cut` line. A script can only lose a count of messages.
- The timeline shows every message that's lost or delayed, however many there are. Of those that
  reach a node that's down, or a desk without the folder, it shows only the first attempt. It shows
  every one that a desk ignores.
