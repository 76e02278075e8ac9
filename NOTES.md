# Notes

## Rules that must always hold
1. An elevator never serves a floor that its shaft merely passes through, and never opens on a side
   that has no door.
2. A step-free route has no stairs or escalators, and no route has anything else that the passenger
   can't use.
3. No route uses equipment that's closed, whether at all times, during my visit, or while I'm told
   that its directions hold.
4. A route can be followed: it starts and ends where I asked, has no gaps, and never goes the wrong
   way on an escalator or through a gate.
5. I'm only told that there's no route when there is none, and then I'm told where access ends and
   what blocks it.
6. An elevator is named in a risk line exactly when its failure would leave no route. One on my
   route is named there, or in a "But if" line, exactly when its failure would leave me no route
   from where I board it.
7. A sketch or an outage that can't be understood is refused, and never guessed at. So no line is
   taken for a floor unless something is drawn on it, and whether a reason is refused never depends
   on `--at`. A slip that reads as a floor or as a reason is taken as one, as README.md warns.
8. The next time that I'm given has a route, and no minute between `--at` and it has one. I'm only
   told that there's none in 365 days when that's so.
9. An answer depends on no time but those in periods, `--at` and `--allow`. The computer's clock is
   never read.
10. With `--step-free`, I'm sent through the widest gate of each bank on my route, of those that are
    open for my visit and go my way, and I'm always told if the bank has a wider one.
11. Choosing the gates and the doors, and giving warnings, never takes my route away or makes it
    longer. It keeps its start, its end and its equipment, except that one gate may stand in for
    another of the same bank.

## Other rules
### Drawings
- Names of places and floors, and tags outside a drawing, are matched whatever their case.
- A place's name is used once in a station, and a floor's name once in a sketch. A sketch's two
  sides have different names.
- Sketches are joined only by passages. Floors of the same name aren't, and entrances aren't joined
  by the street unless it's drawn.
- An elevator needs doors on two floors or more. It can be walked through where it opens on both
  sides, unless it's closed.
- Stairs, escalators and ramps that go through a gap in a floor need a space on both sides, and on
  the right it comes after any tag.
- A blank line or a comment inside a drawing is a gap in it.
- Only the first mistake in a file is reported. Each line is checked for itself before the places,
  equipment and measurements are checked against each other.
- A line such as `platform Platform 1:` or `Sketch Annex: (north wing)` is refused as a statement
  with a colon. So is `Platform level :`, since a row is only reported as an empty floor if nothing
  else is wrong with its line.

### Outages and options
- Closing equipment closes all of it. A closed escalator can't be walked on.
- A reason that names equipment is refused if the name comes before a colon, as in
  `A: flooded (S1: wet)`, or stands alone, with a well-formed period or none. Only commas and
  semicolons set a name apart, and a full stop doesn't.
- Spaces may go around a period's brackets, or be left out. Inside them, the words are in lower case
  with one space between each two.
- A repeated `--at` or `--allow` has to be well formed each time.
- If `--from` or `--to` is given twice, the last one counts. The answer says which was used.
- A visit may end in the year 3000, and a next time or a closing may be given in it.

### Answers
- Among routes of the same length, the choice is always the same, and follows the order of the file.
- The widest gate is named even if it closes soon after the visit and a narrower one stays open. The
  directions then hold until it closes.
- In choosing between an elevator's doors, slanted stairs, escalators and ramps are on the side
  where they meet that floor, wherever their other end is.
- A platform is cut off if it loses the way in from every entrance, or the way out to every
  entrance.
- There may be more blocks behind one that's listed, even one that's also listed, such as a closed
  elevator that some stairs lead to another door of.
- A shaft that passes a floor with no door is only pointed out if the goal is on that floor.
