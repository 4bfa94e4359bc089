# Shipment papers that reconverge

Simulated documentation desks split a shipment's paperwork into conditional branches, and decide
when it can rejoin. You supply a process diagram, and a script of amendments, reassignments, crashes
and lost messages. The report explains every release and every wait.

    stet build
    tmp/main examples/export.diagram examples/eventful.script

It prints a timeline, then where each step stands, and then a verdict. Here are some of the lines,
where `r1` means revision 1 of the shipment:

     3  carrier  dg_approval r1 is skipped, since dg_declaration was skipped
     3  carrier  LOST on the way to final: the notice of dg_approval r1 for release
     9  final    release r1 waits [still coming: export_permit; in hand: origin_cert; not needed: dg_approval]
    11  final    hands release over to night [notices kept: dg_approval r1, origin_cert r1]
    45  office   AMENDS the shipment to r3: mode=air [reopens: dg_approval (used mode), release (after dg_approval)]
    50  night    release r3 RELEASES the shipment [in hand: dg_approval r3, origin_cert r1, export_permit r2]

`--verbose` also shows each message that's taken in. The exit code is 0 if the shipment is released
with all of its amendments, 1 if it isn't (try examples/stuck.script), and 2 for a mistake in the
input. The same files always give the same report.

## The diagram
Both files are lines of words. A word that begins with `#` starts a comment, and indentation is free.
Declare each desk, field and step above the lines that name it.

| Line | Meaning |
|-|-|
| `desks NAME...` | Declares desks, including any that only take over later. |
| `field NAME [VALUE...]` | Declares a field. If values are listed, no others are accepted. |
| `step NAME at DESK` | Begins a step, which the lines below describe. |
| `after STEP...` | It waits until these are finished or skipped. |
| `needs STEP...` | The same, and it's skipped if any of them is. |
| `when FIELD is [not] VALUE...` | It's skipped unless the field has one of these values (or with `not`, none of them). Every `when` has to hold. |
| `uses FIELD...` | These fields go on its paper. |
| `takes TICKS` | How long its paper takes. The default is 1. |

The last step releases the shipment. Every step has to lead to it, and it can't have `when` or `needs`.

## The script
| Line | Meaning |
|-|-|
| `shipment FIELD=VALUE...` | Gives every field its first value. |
| `at TICK amend FIELD=VALUE...` | Makes the next revision. |
| `at TICK reassign STEP to DESK` | Moves one step. |
| `at TICK replace DESK with DESK` | The first desk is leaving, and all of its steps move to the second. |
| `at TICK crash NODE`, `at TICK restart NODE` | A node is a desk, or `office`. |
| `at TICK lose COUNT KIND [from NODE] [to NODE]` | Loses the next messages that match. |
| `at TICK delay COUNT KIND [from NODE] [to NODE] by TICKS` | Delays them, so that others overtake them. |

KIND is `messages` for any, or `notices`, `bulletins`, `handovers` or `acks`, with or without the s.

## How it works
- Each step has a **folder** (src/folder.stet), which collects a **notice** from each incoming
  branch: finished or skipped, and for which revision. Once they're all in, the step **fires**: it
  finishes or skips, and sends its own notice on.
- The **office** (src/office.stet) takes amendments and reassignments, and sends every desk a
  **bulletin** of which revision each step is due for, and which desk should have it.
- A **desk** (src/desk.stet) acknowledges a notice only once it's in the folder. When a step is
  reassigned, it gives the folder up and sends it in a numbered **handover** (src/slot.stet).
- Notices, bulletins and handovers are repeated until they're acknowledged or out of date.

## What's proved, and what's tested
Proved, for every input:
- A folder lets its step fire exactly when it hasn't yet fired for the revision that's due, or a later
  one, and has every branch's notice for the revision that's due from that branch. The step is
  skipped exactly when a `when` fails or a step that it `needs` was skipped.
- An amendment reopens exactly the steps that used a changed field, and those that depend on them.
  Each other step would still be skipped, or would still have the same values on its paper.
- In whatever order notices, handovers and acknowledgments arrive, repeat or go missing, a step's
  folder is never lost or held by two desks, keeps every acknowledged input until a later one from
  that branch replaces it, and never fires twice for a revision. This is proved of
  src/custody.stet, which calls the real folder and handover code as a desk does. That the desks do
  call it that way, and keep their folders through a crash, is only tested.

Only tested: the desks, the office, the network, the two file formats and the report's wording. So
is the rule that the latest revision is released if every node is running in the end. Besides worked
examples, 3,000 random runs with every kind of fault are audited at each tick against a separate
model (src/audit.tests), and test/large.sh runs diagrams of 2,000 steps.
