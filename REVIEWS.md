# Reviews

## 2027-01-09, of ec3651d
**No bug found.**

### What was tried
- 500,000 random runs of the built program, mixing defaults, amendments, reassignments, crashes,
  write-offs, and lost and delayed messages. A separate checker read each report. No run panicked or
  hung, no step fired early or twice, and every paper, skip, amendment's reopenings, out-of-date
  flag and exit code was right. Each run whose nodes were all running or written off was released,
  and the closing table never said that a running node was down.
- Each of the ticket's mistakes in a `default` line, chains of defaults, and a field that gets its
  own value with no revision or while the office is down.
- Odd text: keywords as names, `=` and `#` in values, other alphabets, control characters, and
  numbers past the limit. Files that are empty, doubled, swapped, cut short, linked or piped.
- Large input: a chain of 8,000 steps, 1,000 desks, 100,000 amendments, reassignments or faults,
  110,000 listed values, and a billion ticks. None of these took more than about 7 s.

### For the owner to decide
These may be deliberate, but each could hurt a user. Unless it says otherwise, a case uses
examples/export.diagram and the `shipment` line of examples/stuck.script.

1. **A space that isn't ASCII can swallow half of an amendment.** Take
   `at 5 amend consignee=Lim cargo=hazardous`, with a no-break space (U+00A0) or an ideographic one
   (U+3000) before `cargo`, as text pasted from an email may have. All of `Lim cargo=hazardous`
   becomes the consignee. The timeline says
   `AMENDS the shipment to r2: consignee=Lim cargo=hazardous`, which looks right, and the shipment
   is released with no dangerous goods papers and exit code 0. A comma with no space does the same.
   README.md doesn't say what separates words, and such a space is the only way to have one in a
   name. Should it separate words, or be refused? Should a second `=`?
2. **A `when` on a field that lists no values isn't checked, even if its default lists them.** With
   `field destination AU US`, `field delivery` and `default delivery to destination`, a step with
   the misspelled `when delivery is USA` is skipped for a US shipment, with no warning. Listing
   `delivery`'s values catches it.
3. **A release isn't flagged if an amendment is waiting for the office.** With `at 3 crash office`,
   `at 4 amend cargo=hazardous` and `at 40 restart office`, r1 is released at tick 13 as general
   cargo. No OUT OF DATE line follows, as it would if the office had entered the amendment. The
   verdict is right: r2 is released at tick 50.
4. **A run can count as released while a rebuild is still to come.** With `at 30 crash night`,
   `at 30 crash final` and `at 31 write off final for sales`, the verdict is `RELEASED: r1.` and the
   exit code is 0. Only the table says that the rebuild waits for night. Add `at 50 restart night`,
   and the shipment is released a second time. NOTES.md allows both.
5. **The largest delay that's allowed fills the memory.**
   `at 0 delay 1000000000 messages by 1000000000` had taken 770 MB when it was stopped after 3 s, at
   tick 3 million. With `by 1000000` it ends after 19 s, 1.1 GB and 20 million lines. NOTES.md
   settles that every such message gets a line, but doesn't mention the memory.

## 2027-01-09, of c815ade
**No bug found.** The code is that of the review above, whose five cases are still open.

### What was tried
- 185,000 random runs of the built program, many with bursts of up to 50 events in a few ticks. Each
  was run again in four ways, and none showed a fault:
  - With a line that does nothing at tick 1,000,000,000, to see whether a run ends too soon.
  - With such a line every three ticks, to see whether skipping quiet time changes the report.
  - Without `--verbose`, which has to leave out the routine lines and no others.
  - With every node that's down and not written off restarted, which has to release the shipment.
- Each of those timelines was replayed by a separate checker. Every wait was reported, with the
  right branches, every paper took its time, every handover kept its notices, and every rebuild had
  exactly the lost folders. The closing table's desks, revisions and blame agreed with the replay.
- The command line: missing, extra, empty and non-UTF-8 arguments, a folder, and `-`. A full or
  closed output, both streams in one file, and 200,000 warnings into a slow pipe.
- UTF-16 and Latin-1 files, invisible characters, other line separators, and prose in a `when`.
- Large shapes: a join whose 2,000 branches end at different ticks, a fan of 20,000 with a
  write-off, 300 steps that each wait for all above them, 999 write-offs, 20,000 idle faults under
  heavy traffic, and 50,000 orders waiting for the office. None took more than 6 s. The last took
  1.2 GB.

One oddity does no harm. If a desk gets a handover and then, in the same tick, hears that its sender
is written off, the acknowledgment still goes out. A `LOST` or `DELAYED` line for it then stands
below the `hears` line, which looks like a breach of rule 12, though the desk answered first.

### For the owner to decide
As above, a case uses examples/export.diagram and the `shipment` line of examples/stuck.script.

6. **`NOT RELEASED` doesn't say that an earlier revision was released.** With `at 20 crash hazmat`
   and `at 21 amend cargo=hazardous`, r1 is released at tick 13 as general cargo. The verdict is
   `NOT RELEASED: r2 is held up. At the end, hazmat is down.`, and the table doesn't mention r1's
   release either. It's true of r2, but someone who reads only the ending would think that the goods
   are still held. The verdict does name the earlier release when an amendment is waiting for the
   office. A rebuild gives the same ending, and exit code 1, with no amendment at all:
   `at 20 crash hazmat`, `at 20 write off hazmat for night` and `at 22 crash night`.
7. **Any stray word in a `when` is a value, if the field lists none.** Give health_cert
   `when consignee is Tan, Lim` in place of its own `when`. The first value is `Tan,`, so the paper
   is skipped "since consignee is Tan", and the shipment is released with exit code 0.
   `when consignee is NOT Lim` does the same. This is case 2 without a default, and for a field such
   as a consignee, whose values can hardly be listed. Should a value that ends in a comma be refused?
8. **A comment runs on past a Unicode line separator.** Put `# note`, U+2028 and
   `at 5 amend cargo=hazardous` on one line. The amendment is part of the comment, and the verdict is
   `RELEASED: r1.` U+0085, a vertical tab and a form feed do the same. README.md names just three
   line ends, so that's as written, but it's the harm that a bare carriage return used to do, in an
   editor that shows these as line breaks.
9. **Cutting off a desk that has nothing to do makes a huge report.** With
   `at 0 lose 1000000 messages to night` and `at 1 amend weight=901`, r2 is released at tick 13, and
   then the run prints a million more `LOST` lines for the spare desk's bulletin. A like run with a
   count of 1000000000 had printed 1.3 GB when it was stopped after 60 s. NOTES.md settles that every
   loss is shown and that there's no `cut` line, so a large count is the only way to cut a link.
