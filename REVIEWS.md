# Reviews

## 2027-01-09, of ec3651d
**No bug found.**

### What was tried
- 500,000 random runs of the built program, mixing defaults, amendments, reassignments, crashes,
  write-offs, and lost and delayed messages. A separate checker read each report. No run panicked or
  hung, no step fired early or twice, and every paper, skip, amendment's reopenings, out-of-date
  flag and exit code was right. Each run whose nodes were all running or written off was released,
  and the closing table never said that a running node was down.
- Each of the ticket's mistakes in a `default` line, chains of defaults, and a field that gets its
  own value with no revision or while the office is down.
- Odd text: keywords as names, `=` and `#` in values, other alphabets, control characters, and
  numbers past the limit. Files that are empty, doubled, swapped, cut short, linked or piped.
- Large input: a chain of 8,000 steps, 1,000 desks, 100,000 amendments, reassignments or faults,
  110,000 listed values, and a billion ticks. None of these took more than about 7 s.

### For the owner to decide
These may be deliberate, but each could hurt a user. Unless it says otherwise, a case uses
examples/export.diagram and the `shipment` line of examples/stuck.script.

1. **A space that isn't ASCII can swallow half of an amendment.** Take
   `at 5 amend consignee=Lim cargo=hazardous`, with a no-break space (U+00A0) or an ideographic one
   (U+3000) before `cargo`, as text pasted from an email may have. All of `Lim cargo=hazardous`
   becomes the consignee. The timeline says
   `AMENDS the shipment to r2: consignee=Lim cargo=hazardous`, which looks right, and the shipment
   is released with no dangerous goods papers and exit code 0. A comma with no space does the same.
   README.md doesn't say what separates words, and such a space is the only way to have one in a
   name. Should it separate words, or be refused? Should a second `=`?
2. **A `when` on a field that lists no values isn't checked, even if its default lists them.** With
   `field destination AU US`, `field delivery` and `default delivery to destination`, a step with
   the misspelled `when delivery is USA` is skipped for a US shipment, with no warning. Listing
   `delivery`'s values catches it.
3. **A release isn't flagged if an amendment is waiting for the office.** With `at 3 crash office`,
   `at 4 amend cargo=hazardous` and `at 40 restart office`, r1 is released at tick 13 as general
   cargo. No OUT OF DATE line follows, as it would if the office had entered the amendment. The
   verdict is right: r2 is released at tick 50.
4. **A run can count as released while a rebuild is still to come.** With `at 30 crash night`,
   `at 30 crash final` and `at 31 write off final for sales`, the verdict is `RELEASED: r1.` and the
   exit code is 0. Only the table says that the rebuild waits for night. Add `at 50 restart night`,
   and the shipment is released a second time. NOTES.md allows both.
5. **The largest delay that's allowed fills the memory.**
   `at 0 delay 1000000000 messages by 1000000000` had taken 770 MB when it was stopped after 3 s, at
   tick 3 million. With `by 1000000` it ends after 19 s, 1.1 GB and 20 million lines. NOTES.md
   settles that every such message gets a line, but doesn't mention the memory.
