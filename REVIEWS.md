# Reviews

## 2027-01-09, at 87e5b07
**No bug was found.**

### What was tried
- 1,500 generated rows of banks, with ties, arrows, missing widths and timed outages, against a
  separate model. Every gate, "hold until" line and next time agreed.
- 12,000 damaged copies of Harbour Road and a plan of works. None caused a panic.
- Drawings by hand: shafts side by side, crossings, lines that end at a gate or on another line, and
  wide characters. Dates and allowances at their edges, and reasons that look like outages.
- Files that are empty, cut short, doubled, linked or piped, that have CRLF or a byte order mark, or
  that are the program's own output.
- A plan of 2,000 lines with no route all year. `platforms` took 0.2 seconds for 20 platforms and
  100 pieces of equipment, and 2.4 seconds for five times as many.

### For the owner to decide
These are known or deliberate limits, worst first. Each was seen, at Harbour Road unless it says
otherwise.

1. **A step-free passenger can be sent to a narrow gate with no warning.** With
   `--to "Platform 1" --from "High Street" --step-free --closed G2`, step 3 names the 55cm G1, and
   only the `Closed:` line hints at it. `platforms` reports access as usual. This is the open question
   in NOTES.md. Should the step give the width, or say that the widest gate can't be used?
2. **Some outages that are run together are accepted, and the second stays open.** With each of these
   lines, `--to "Platform 1" --step-free` sends the passenger to elevator B, and exits with 0.
   - `E1: flooded. B [until 2027-03-06 14:00]`, at 10:00 that day. With a comma for the full stop,
     it's refused.
   - `E1: flooded, B [until 2027-03-06 9:00]`, at 08:00. With `09:00`, it's refused. So a second slip
     hides the first.
   - `E1: floodedB: door fault`, which `cat` makes of two files if the first has no final newline.

   An earlier ticket says to add no refusals, but README.md's "what looks like two outages run
   together is refused" could be read as covering these.
3. **A mistyped statement with a remark is taken for a floor, and lost.** README.md gives this limit
   for headings, but it loses widths and platforms too. In small stations:
   - After `widht SUBWAY 60cm: (measured in May)`, `--width 75cm` goes through that passage.
   - So it does after `width SUBWAY 60cm: (measured in May) (JS)`, which has two remarks.
   - After `platfrom P2: (northbound)`, `platforms` leaves out P2, which has no access, and exits
     with 0.
4. **`--width` trusts what hasn't been measured, apart from gates and elevators.** In a small station,
   `--width 200cm` goes through a passage with no recorded width, and doesn't say so.
5. **A reason can be refused for naming the equipment that its own line closes.**
   `B: elevator B door fault. ETA: 14:00` gets "elevator B is in this line's reason, and so would stay
   open", though it wouldn't. `B: A new rope is due: Monday` is refused too, for elevator A. Both err
   on the safe side, and an earlier ticket says to keep the refusals.
