# Notes

## Open questions
None.

## Rules that must always hold
1. An elevator never serves a floor that its shaft merely passes through, and never opens on a side
   that has no door.
2. A step-free route has no stairs or escalators, and no route has anything else that the passenger
   can't use.
3. No route uses closed equipment.
4. A route can be followed: it starts and ends where I asked, has no gaps, and never goes the wrong
   way on an escalator or through a gate.
5. I'm only told that there's no route when there is none, and then I'm told where access ends and
   what blocks it.
6. An elevator is named in a risk line exactly when its failure would leave no route.
7. A sketch or an outage that can't be understood is refused, and never guessed at. A slip that
   reads as a floor or as a reason is taken as one, as README.md warns.
8. No line of my station file is ever taken for a floor unless something is drawn on it.
9. Nothing on a route is closed during the visit, or while I'm told that its directions hold.
10. The next time that I'm given has a route, and no minute between `--at` and it has one. I'm only
    told that there's none in 365 days when that's so.
11. Without periods, `--at` or `--allow`, no answer depends on a time. The computer's clock is never
    read.
12. With `--step-free`, I'm sent through the widest gate of each bank on my route, of those that are
    open for my visit and go my way.
13. Choosing the gate never makes my route longer, and never takes it away.
14. Whether an outage's reason is refused never depends on `--at`.
15. I'm warned of an elevator on my route exactly when its failure would leave me no route from
    where I board it. That's either in the risk line, or in a "But if" line after it.
16. With `--step-free`, I'm never sent through a gate without being told of a wider one in its bank.
17. Warnings and the choice of doors never change my route's start, its end or its equipment.

## Other rules
- A shaft divides a floor, unless the floor is drawn going around it.
- The way in to a platform and the way out are judged separately. A platform is cut off if it loses
  the way in from every entrance, or the way out to every entrance.
- The best route has the fewest pieces of equipment, however long the walk is.
- Names of places and floors, and tags outside a drawing, are matched whatever their case.
- A place's name and a tag are each used once in a station, and a floor's name once in a sketch.
- Sketches are joined only by passages. Floors of the same name aren't, and entrances aren't joined
  by the street unless it's drawn.
- An elevator needs doors on two floors or more. It can be walked through where it opens on both
  sides, unless it's closed.
- Closing equipment closes all of it. A closed escalator can't be walked on.
- Among routes of the same length, the choice is always the same, and follows the order of the file.
  With `--step-free`, widths then choose the gate within each bank, and nothing else.
- In choosing between an elevator's doors, slanted stairs, escalators and ramps are on the side
  where they meet that floor, wherever their other end is.
- The widest gate is named even if it closes soon after the visit and a narrower one stays open. The
  directions then hold until it closes.
- Stairs, escalators and ramps that go through a gap in a floor need a space on both sides, and on
  the right it comes after any tag.
- A blank line or a comment inside a drawing is a gap in it.
- Only what leads toward the goal is listed as a block, with every reason that it can't be used.
  There may be more blocks behind it, even one that's also listed, such as a closed elevator that
  some stairs lead to another door of.
- A shaft that passes a floor with no door is only pointed out if the goal is on that floor.
- Only the first mistake in a file is reported. Each line is checked for itself, as for an empty
  floor, before the places, equipment and measurements are checked against each other.
- `platforms` exits with 1 if a way in or out has no route for the visit, and not for a risk.
- An outage's reason may mention other equipment, since notices often name an alternative, and it
  closes nothing. The line is refused if that name comes before a colon, as in
  `A: flooded (S1: wet)`. So it is if the name stands alone, with a well-formed period or none, as
  in `A: flooded, S1`. Only commas and semicolons set a name apart, and a full stop doesn't.
- Spaces may go around a period's brackets, or be left out. Inside them, the words are in lower case
  with one space between each two.
- A repeated `--at` or `--allow` has to be well formed each time, though only the last counts.
- A visit may end in the year 3000, and a next time or a closing may be given in it, though `--at`
  and periods can't name that year.
- A line such as `platform Platform 1:` or `Sketch Annex: (north wing)` is refused, and isn't taken
  for a floor.
- A named row with nothing drawn is only reported as an empty floor if nothing else is wrong with
  that line. So `Platform level :` is reported as a statement with a colon.
- A sketch's two sides have different names.
- If `--from` or `--to` is given twice, the last one counts. The answer says which was used.
