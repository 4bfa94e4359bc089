# Shipment papers that reconverge

A freight forwarder needs different papers for different shipments, and several desks prepare them
at once. The last desk has to know whether a missing paper is still coming or was never needed. This
program simulates those desks for one shipment, so that you can see how your process copes with
amendments, changes of staff, crashes and lost messages. Its report explains every release and every
wait.

## A first run
You write two files. The **diagram** lists the desks, the shipment's fields and the steps of the
process. In this one, examples/first.diagram, only hazardous cargo needs a declaration:

```
desks sales hazmat final
field cargo general hazardous
field weight

step invoice at sales
  uses weight
  takes 3

step declaration at hazmat
  when cargo is hazardous

step release at final
  after invoice declaration
```

The **script** gives the shipment, and says what happens to it. Time is counted in **ticks**. In
examples/first.script, the cargo turns out to be hazardous at tick 10:

```
shipment cargo=general weight=900
at 10 amend cargo=hazardous
```

Build the program, and run it on the two files:

```
stet build
tmp/main examples/first.diagram examples/first.script
```

It prints this report:

```
   0  sales   invoice r1 is under way, until tick 3
   0  hazmat  declaration r1 is skipped, since cargo is general
   0  final   release r1 waits [still coming: invoice, declaration]
   1  final   release r1 waits [still coming: invoice; not needed: declaration]
   3  sales   invoice r1 is finished [used: weight=900]
   4  final   release r1 is under way, until tick 5
   5  final   release r1 RELEASES the shipment [in hand: invoice r1; not needed: declaration r1 (cargo is general)]
  10  office  AMENDS the shipment to r2: cargo=hazardous [reopens: declaration (used cargo), release (after declaration)]
  11  hazmat  hears of r2, in bulletin 2 [reopens: declaration]
  11  final   hears of r2, in bulletin 2 [reopens: release]
  11  hazmat  declaration r2 is under way, until tick 12
  11  final   release r2 waits [being redone: declaration; in hand: invoice]
  12  hazmat  declaration r2 is finished
  13  final   release r2 is under way, until tick 14
  14  final   release r2 RELEASES the shipment [in hand: invoice r1, declaration r2]

Where each step stands:
  invoice r1      sales   is finished
  declaration r2  hazmat  is finished
  release r2      final   RELEASES the shipment

RELEASED: r2.
```

The report has a timeline, a closing table and a verdict. Each line of the timeline gives the tick,
who acted, and what happened. `r1` is the shipment's first **revision**, and the amendment makes
`r2`. The final desk is told that r1 needs no declaration, so it waits only for the invoice. For r2,
the declaration is written and the shipment is released again, but the invoice stands, since it
doesn't use the cargo.

For a larger process, run examples/export.diagram with examples/eventful.script.

## How the desks work
- Each step has a **folder**, which one desk holds. The folder collects a **notice** from each
  **branch**, which is a step that this one waits for. A notice says that the branch is finished or
  skipped, and for which revision.
- Once all of its notices are in, the step **fires**: it finishes its paper or is skipped, and sends
  its own notice on. When the last step fires, it **releases** the shipment.
- The **office** takes the script's **orders**, which amend the shipment, reassign steps, or write
  off a desk that's never coming back. It sends every remaining desk a **bulletin**, which says
  which revision each step is due for, which desk should have it, and who is written off. A step is
  **reopened** when it becomes due for a new revision.
- When a step is reassigned, its desk gives the folder up and sends it on in a **handover**.
- Notices, bulletins and handovers are repeated until they're acknowledged or out of date. A desk
  acknowledges a notice only once it's in the folder.

## Reading the report
The same files always give the same report, and `--verbose` adds a line for each message that's
taken in. The exit code is 0 if the shipment is released with all of its amendments, 1 if it isn't,
and 2 for a mistake in the input. To see a shipment that's held up, run examples/export.diagram with
examples/stuck.script.

The final desk may release a revision before it hears that the office has reopened it. The timeline
flags such a release. It flags any other if an amendment is waiting for the office, which is down:

    13  final    that release of r1 is OUT OF DATE, as word of r2 hadn't reached this desk
    13  final    that release of r1 may be OUT OF DATE, as an amendment is waiting for the office

After the first flag, the shipment counts as released only once the reopened papers are released
too. The second flag changes no verdict or exit code. Any waiting amendment causes it, even one that
would change nothing, and no other order does.

If a revision is held up after an earlier one went out, the verdict names the timeline's last
release, even one that was flagged as out of date, or whose folder was later lost:

    NOT RELEASED: r2 is held up, but r1 was released at tick 13. At the end, hazmat is down.

## The diagram
Both files are lines of words. A word that begins with `#` starts a comment, and indentation is
free. A line ends at LF, at CR LF or at a CR alone, in any mixture. Every Unicode space separator
(category Zs), such as a no-break space, counts as an ordinary space. A comment that holds U+000B,
U+000C, U+0085, U+2028 or U+2029 is a mistake, since an editor may show the rest as another line.

A value is one word. In both files, it's a mistake if a value holds `=`, or a comma that isn't
between two digits from 0 to 9. So `1,200` is good, and `Lim,` isn't.

**Only the ASCII `=` and comma are checked.** A full-width `＝` or `，` is an ordinary character, so
`consignee=Lim，cargo＝hazardous` is one change, to the consignee.

Declare each desk, field and step above the lines that name it.

| Line | Meaning |
|-|-|
| `desks NAME...` | Declares desks, including any that only take over later. |
| `field NAME [VALUE...]` | Declares a field. If values are listed, no others are accepted. |
| `default FIELD to OTHER` | FIELD has OTHER's value for as long as it has none of its own. |
| `step NAME at DESK` | Begins a step, which the lines below describe. |
| `after STEP...` | It waits until these are finished or skipped. |
| `needs STEP...` | The same, and it's skipped if any of them is. |
| `when FIELD is [not] VALUE [or VALUE]...` | It's skipped unless the field has one of these values (or with `not`, none of them). Every `when` has to hold. |
| `uses FIELD...` | These fields go on its paper. |
| `takes TICKS` | How long its paper takes. The default is 1. |

The last step releases the shipment. Every step has to lead to it, and it can't have `when` or
`needs`.

### Conditions
    when consignee is Tan or Lim
    when consignee is not Tan or Lim

The second means neither. The `or` may be left out only if the field lists its values, so
`when weight is over 500` is a mistake. In a `when`, `or` is never a value, even if the field lists
it, and one that's first, last or doubled is a mistake.

**If a field lists no values, a misspelled one, or a word such as `>500`, can't be caught,** even if
the field's default lists its own. It's taken as a value, and the paper may be skipped for it.

### Defaults
    field consignee
    field notify
    default notify to consignee

The `shipment` line may now leave `notify` out. It then has whatever value `consignee` has, in a
`when` and on a paper, and changes along with it:

     5  office  AMENDS the shipment to r2: consignee=Lim, notify=Lim [reopens: bill (used notify), release (after bill)]

A field gets a value of its own from the `shipment` line, or when the office enters an amendment
that names it, even one that makes no revision. It never goes back to its default.

A `default` line may stand anywhere below both `field` lines, even in the middle of a step. OTHER
has to be declared above FIELD, and may have a default too. A field has one default at most. If
FIELD lists its values, OTHER has to list its own, and FIELD has to accept each of them.

## The script
| Line | Meaning |
|-|-|
| `shipment FIELD=VALUE...` | Gives the fields their first values. Only a field with a default may be left out. |
| `at TICK amend FIELD=VALUE...` | Makes the next revision. |
| `at TICK reassign STEP to DESK` | Moves one step. |
| `at TICK replace DESK with DESK` | The first desk is leaving, and all of its steps move to the second. |
| `at TICK write off DESK for DESK` | The first desk is down for good. Its steps move to the second, and its folders are rebuilt. |
| `at TICK crash NODE`, `at TICK restart NODE` | A node is a desk, or `office`. |
| `at TICK lose COUNT KIND [from NODE] [to NODE]` | Loses the next messages that match. |
| `at TICK delay COUNT KIND [from NODE] [to NODE] by TICKS` | Delays them, so that others overtake them. |

KIND is `messages` for any, or `notices`, `bulletins`, `handovers` or `acks`, with or without the s.

Every order waits while the office is down. An amendment that's still waiting at the end means that
the shipment isn't released, even if it would change nothing, since nobody has looked at it yet.

**A huge `lose` or `delay` count can make a huge report,** since the timeline shows every message
that's lost or delayed, and the sender keeps repeating it. A huge count with a long delay can also
fill the memory.

After the verdict, each `lose` or `delay` line that was applied to no message at all gets a warning
on standard error, in the file's order. It changes neither the report nor the exit code.

    papers: my.script:2: warning: this line lost or delayed no message

**A desk that never restarts holds up its steps, and any step that's handed to it, until it's
written off.** `reassign` and `replace` can't take a step from a desk that's down, since it may have
fired just before the crash. The folder moves once that desk restarts. Nor can they call a handover
back, since the desk that it's for may have taken the folder.

## Writing off a desk
A desk can be written off once, while it's down, and for another desk. No line that's played later
may restart it or name it to receive steps. Run examples/export.diagram with
examples/written_off.script, and its timeline has these lines:

    20  office   WRITES OFF carrier
    20  office   REASSIGNS dg_approval to night, as carrier is leaving
    22  office   REBUILDS the lost folders as r2 [reopens: dg_approval (lost), release (after dg_approval)]
    23  night    opens a new folder for dg_approval

The office sends that desk nothing more. Nor does a desk that has heard of the write-off, which also
ignores whatever still arrives from it. A folder is **lost** if it's at a written-off desk, is being
handed to one, or was sent by one and not taken before its receiver heard.

The office first holds a **roll call**, and waits for every remaining desk, however long that's
down. Another write-off starts the roll call afresh. If any folder is lost, the office then
**rebuilds**: it makes the next revision, with the same values, which reopens each lost step and
those that depend on them. A lost step is redone even if it had fired, so a shipment may be released
again. Its branches that stand just send their notices again.

## What's proved, and what's tested
These things are proved for every diagram and script that the program has read, whatever is lost or
delayed, and whoever crashes. They cover any run that doesn't panic, which is how the program stops
if it finds a bug in itself.

- **Silence is never taken for a skip.** No step goes ahead until each one that it waits for has
  really finished or been skipped, for the revision that its desk was told is due. That desk may not
  have heard of the latest amendment.
- **No paper is issued twice for one revision,** and no revision is released twice.
- **An amendment reopens just what it has to:** the steps that used a changed field, and those that
  depend on them. Each other step would still be skipped, or have the same values on its paper.
- **A reassigned step keeps what it has collected.** Its folder keeps every notice that it has
  acknowledged, or a later one from the same branch, unless it's lost with a written-off desk.
- **Two desks never hold the same step,** unless one is written off, and only a folder that's really
  lost is rebuilt.
- **A default never overrides a value** that the script gave and the office has entered.
- **A release that's out of date doesn't count.** The shipment counts as released exactly if it has
  been released since the office last reopened its last step, and no amendment is waiting.

The proofs say what can't go wrong, and not that the work gets done. **It's only tested that the
shipment is released in the end,** if every node is running or written off by then. Reading the two
files, the values that a desk writes on a paper, the report's words and the exit code are only
tested too.

### Exactly what's proved
These rules are proved of the code that the program runs, with the same scope as those above.

These hold across all of the desks (src/staff.stet), however messages are lost, repeated or
overtaken, and whoever crashes:
- A step's folder is never held by two desks that aren't written off.
- A folder is never dropped, though it can be lost with a written-off desk. Some desk holds it, is
  still handing it over, or has been named by a rebuild to open a new one.
- A folder keeps every notice that was acknowledged, until a later one from that branch replaces it.
  After a rebuild, that's proved only of the notices that were sent for the new folder.
- No step fires twice for a revision, or for an older one than it last did, at any desk, and even
  from a new folder.
- No step fires until each of its branches has really finished or been skipped, for the revision
  that the office last told its desk was due. A desk may not have heard of the latest amendment.
- The office rebuilds only a folder that's really lost, and only once every remaining desk has heard
  of every write-off. So without a write-off, nothing is rebuilt. That it rebuilds every lost
  folder, and in which tick, are only tested.

These hold of the office (src/office.stet):
- In its latest revision, a field that the script has given a value has the last one that the office
  entered. No default overrides it, even after a crash or a rebuild. Any other field that has a
  default has the value of the field that it defaults to.
- An amendment reopens exactly the steps that used a changed field, and those that depend on them.
  That includes a field that changed by its default. Each other step would still be skipped, or
  would still have the same values on its paper.
- A rebuild keeps the values, and reopens exactly the steps whose folders it rebuilds, and those
  that depend on them.
- It reassigns exactly the steps that an order names, and gives each new bulletin the next number.
- It sends a written-off desk no bulletin.

These hold of each desk (src/desk.stet):
- Once it has heard of a write-off, it ignores every message from that desk, and sends it no
  handover. That it sends it no notice is only tested.
- It acknowledges any other desk's notice exactly if it holds the folder, which then has that notice
  or a later one.
- It takes a bulletin exactly if that's later than its own.
- A crash leaves its bulletin, its folders and its handovers as they were.
- A folder lets its step fire exactly when it has the notice that's due from every branch, and
  hasn't yet fired for the revision that's due, or a later one.
- The step is then skipped exactly when a `when` fails or a step that it `needs` was skipped. That
  the desk gives the folder the right `when`s and values, and what it writes on the paper, are only
  tested.

These hold of what the report is made from, but not of its words:
- A skip's reason is a value that fails one of the step's `when`s, or a skipped step that it
  `needs`. A reopening's is a changed field that the step used, its lost folder, or a branch that's
  reopened.
- The timeline is given exactly the firings that the desks made, and a flag for each release that
  the office had already reopened, however many revisions ago. Any other release is given the
  `may be` flag if an amendment is waiting for the office.
- The shipment counts as released exactly if the last step has fired for the revision that last
  opened it, and no amendment is waiting for the office. So a release that the office has reopened
  doesn't count.

### What's checked as it runs
Each value is checked for `=` and stray commas as it's read, and its type keeps it that way.

Every run also checks these things, and panics if one is false: a diagram's branches lead down the
list and its steps are at declared desks, a default has a value to take, a step is due for a
revision that exists, a written-off desk is down and stays down, and the closing table finds a
reason for each wait.

### What's only tested
It's only tested that a run ends without a panic, that each line of the script is played, and that
an order that waits for the office is kept for it. So is that a desk fires a step that's ready, and
hands over one that's reassigned, and that the latest revision is released if every node is running
or written off in the end.

These are only tested too: the two file formats, that the reasons for skips and reopenings reach the
report unchanged, its words and the exit code, which release the verdict names, the reasons for
waits, the timing of papers and repeats, sending notices again for a new folder, which messages the
network loses or delays, and the warnings. Besides worked examples, the tests do the following:
- Thousands of random runs, with every kind of fault, are held against a separate model
  (src/model.tests). src/audit.tests checks the rules at each tick, src/report.tests the timeline's
  reasons, and src/summary.tests the whole closing table and the verdict. A verdict has to name
  the timeline's last release, if there is one, and call no other revision released.
- The same runs are made with write-offs. The model is told of their rebuilds, and src/history.tests
  checks that each comes in the tick of the last answer, and has exactly the folders that are lost.
- They're made with defaults too. That checks the order in which an amendment lists its changes.
- Random runs have to end even if their faults never run out. Whatever the closing table blames for
  a wait has to keep holding it up once other obstacles are taken away.
- Random diagrams and scripts have to read back as they were written, and to mean the same with any
  line ends and any spaces. The network has to agree with a plain list of arrivals.
- Each short run of words in a `when`, each short value on each kind of line, and each character up
  to U+3000 in a comment has to be accepted or refused as this page says.
- Each `lose` or `delay` line of a random script has to strike a message or get a warning, and never
  both.
- test/large.sh runs diagrams of 2,000 steps, and writes off 49 of their 50 desks. It also amends a
  chain of 20,000 defaults, and reads a `when` of 100,000 values.

## Working on the program
A change has to pass `stet prove --thorough`, and then `stet test --thorough --scripts`. NOTES.md
has the rules that must always hold, and the finer ones that this page leaves out.

- src/main.stet is the command. It reads the files with src/diagram_file.stet and src/script.stet,
  and prints the report with src/report.stet and src/summary.stet.
- src/simulation.stet runs the nodes on src/network.stet. Its part src/pacing.stet decides when to
  skip time or stop, and src/releases.stet notes and flags each release.
- src/office.stet has the office's rules, and src/revision.stet works out what's reopened. A desk
  answers a roll call (src/roll_call.stet) as it acknowledges the bulletin, with where it last saw
  each folder go. A rebuild's bulletin says which desk is to open each new folder.
- src/desk.stet has a desk's rules. src/folder.stet says when a step may fire, and src/slot.stet how
  a folder moves between desks.
- src/command/ has the tests of the whole command, with a file for each subject. They take their
  diagrams from src/command/diagrams.tests, and run by `run_files` in src/main.tests. Tests that
  drive a simulation directly start it with src/runs.tests.

### Reading the proofs
A claim stands on the function or the type that it's about. Five files hold no code that runs, but
only the terms that the claims use, and the reasons that they hold. Read them in this order, each
after the claims that use it:

| File | What its terms are about | Used by the claims in |
|-|-|-|
| src/paper_rules.stet | Which papers are needed, and what an amendment or a rebuild reopens. It needs none of the other four. | src/revision.stet, src/folder.stet, src/office.stet |
| src/desk_rules.stet | All that one desk may do with a message, or in a tick. | src/desk.stet |
| src/news.stet | All that the office has announced, which a desk may know only part of. | src/staff.stet |
| src/custody.stet | Where each step's one true folder is. It shows that whatever desk_rules allows, and any bulletin that's added to the news, keeps that folder safe. | src/staff.stet |
| src/trail.stet | Why a roll call finds only folders that custody calls lost. That's what allows a rebuild's bulletin. | src/staff.stet, src/simulation.stet |

The claims below `Staff` are the main result, so begin there if you only want to know what holds.
Those below `Simulation` tie them to the real office and network.
