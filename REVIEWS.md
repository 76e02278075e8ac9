# Reviews

## 2027-01-09, at 87e5b07
**No bug was found.**

### What was tried
- 1,500 generated rows of banks, with ties, arrows, missing widths and timed outages, against a
  separate model. Every gate, "hold until" line and next time agreed.
- 12,000 damaged copies of Harbour Road and a plan of works. None caused a panic.
- Drawings by hand: shafts side by side, crossings, lines that end at a gate or on another line, and
  wide characters. Dates and allowances at their edges, and reasons that look like outages.
- Files that are empty, cut short, doubled, linked or piped, that have CRLF or a byte order mark, or
  that are the program's own output.
- A plan of 2,000 lines with no route all year. `platforms` took 0.2 seconds for 20 platforms and
  100 pieces of equipment, and 2.4 seconds for five times as many.

### For the owner to decide
These are known or deliberate limits, worst first. Each was seen, at Harbour Road unless it says
otherwise.

1. **A step-free passenger can be sent to a narrow gate with no warning.** With
   `--to "Platform 1" --from "High Street" --step-free --closed G2`, step 3 names the 55cm G1, and
   only the `Closed:` line hints at it. `platforms` reports access as usual. This is the open question
   in NOTES.md. Should the step give the width, or say that the widest gate can't be used?
2. **Some outages that are run together are accepted, and the second stays open.** With each of these
   lines, `--to "Platform 1" --step-free` sends the passenger to elevator B, and exits with 0.
   - `E1: flooded. B [until 2027-03-06 14:00]`, at 10:00 that day. With a comma for the full stop,
     it's refused.
   - `E1: flooded, B [until 2027-03-06 9:00]`, at 08:00. With `09:00`, it's refused. So a second slip
     hides the first.
   - `E1: floodedB: door fault`, which `cat` makes of two files if the first has no final newline.

   An earlier ticket says to add no refusals, but README.md's "what looks like two outages run
   together is refused" could be read as covering these.
3. **A mistyped statement with a remark is taken for a floor, and lost.** README.md gives this limit
   for headings, but it loses widths and platforms too. In small stations:
   - After `widht SUBWAY 60cm: (measured in May)`, `--width 75cm` goes through that passage.
   - So it does after `width SUBWAY 60cm: (measured in May) (JS)`, which has two remarks.
   - After `platfrom P2: (northbound)`, `platforms` leaves out P2, which has no access, and exits
     with 0.
4. **`--width` trusts what hasn't been measured, apart from gates and elevators.** In a small station,
   `--width 200cm` goes through a passage with no recorded width, and doesn't say so.
5. **A reason can be refused for naming the equipment that its own line closes.**
   `B: elevator B door fault. ETA: 14:00` gets "elevator B is in this line's reason, and so would stay
   open", though it wouldn't. `B: A new rope is due: Monday` is refused too, for elevator A. Both err
   on the safe side, and an earlier ticket says to keep the refusals.

## 2027-01-09, at 6369822
**No bug was found.** This review looked where the one above didn't, and that one's list still stands.

### What was tried
- 30,000 generated drawings of two to five floors, with crossings, slanted lines, gaps, gates,
  passages and stray marks. None caused a panic. For the 5,561 that were accepted, a separate reader
  of the drawing found the same equipment and stops as `areas`. A sample of the refusals was sound.
- 22,128 journeys through those, with mixed needs and timed outages around a leap day, against a
  separate model. The steps, risks, blocks' reasons and times agreed, in `route` and `platforms`.
- Slips on the command line, such as `--step-free=no`, `--closed A B` or an option with no value, and
  outage files in UTF-16 or with odd line breaks. All were refused. A full disk gives exit code 3.
- 2,000 random outages with no route all year, for 20 platforms and up to 79 elevators on 20 floors,
  took 2.3 seconds at worst. A file of 100,000 past outages took 1.9 seconds.
- README.md's five example commands print what it shows.

### For the owner to decide
These are limits, worst first. Each was seen, at Harbour Road unless it says otherwise.

1. **The risk line leaves out an elevator that can strand someone who follows the directions.** Risks
   are judged before setting off, from any start, as rule 6 in NOTES.md allows.
   - `--to "Platform 1" --step-free` starts at High Street and rides A, but only names B as a risk.
     If A fails, there's no route from High Street. The other way starts at Dock Lane, which the
     answer doesn't mention.
   - Below, `--from Out --to P --step-free` goes through G1 to A, and "doesn't depend on any one
     elevator". If A has failed, the passenger is shut in the lobby, behind a one-way gate.

     ```text
     Street : |>(Lobby)[<G1]=(Out)=[G2>]=<|
            : |A                          |B
     Tracks : |>=======(P)===============<|
     ```

   Should the line say what the alternative is, or that it has to be chosen before setting off?
2. **`--step-free` takes a ramp of any slope, and doesn't give the slope.** In a small station whose
   elevator is closed, the step for a ramp that's recorded as 1:4 is just "Follow it down to Tracks".
   Only `--steepest` sets a limit, and a passenger may not know theirs. Should the step give it?
3. **A second period for the same equipment is lost if it's written in the reason.** With
   `B [until 2027-03-06 09:00]: door fault, [from 2027-03-06 09:30]: rope change`, a step-free visit
   to Platform 1 at 10:00 that day is sent to B, under `Closed: nothing`. README.md says that a time
   in a reason sets nothing, but also that what looks like two outages run together is refused.
4. **A block can be listed although clearing it would never give a route.** Below,
   `--from Out --to P --closed S1,S2` lists both stairs alike. But beyond S2 there's only an escalator
   that goes the other way. NOTES.md allows for more blocks behind one, and also says that only what
   leads toward the goal is listed.

   ```text
   Street : (Out)=========
          :   #S1     #S2
   Mezz   :   #   (Exit hall)
          :   #    ^E1
   Tracks : (P)===========
   ```
5. **Where both of an elevator's doors open on one area, as with `<+>`, the left one is named.** In a
   small station, a passenger who comes from the east is sent around the shaft to its west door.
6. **Two kinds of name are refused, with an unhelpful message.** In small stations:
   - `(Platform 1: northbound)` can be drawn, but `platform Platform 1: northbound` gets `"n" isn't a
     mark of a sketch`. README.md doesn't say that a statement can't have a colon and a space.
   - `--from GİRİŞ` doesn't find `(Giriş)`, since case is matched without Turkish's rules for i.
