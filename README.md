# Step Free Station Routes

This command is for a station's assistance team. It reads a side view of the station that's drawn in
a text file, and writes directions that suit a passenger's needs and the equipment that's closed
during their visit. It names the elevators whose failure would cut off a platform. When there's no
route, it says where access ends and what blocks it, and it can say when to come instead.

The next section is enough to get started, and the ones after it give the rules. The last two say
[what's proved](#whats-proved) and [what's only tested](#whats-only-tested).

## From a sketch to directions

First, draw the station. This one is in [examples/riverside.station](examples/riverside.station). It
has three floors, an elevator A, stairs S1 and S2, an escalator E1 that goes up, and two ticket
gates. The elevator has doors at the street and at the tracks, and passes the mezzanine without
stopping.

```text
station Riverside
entrance Quay
platform Platform 1

sketch Main hall
sides west east
Street    : (Quay)==========<|
          :        #S1  ^E1  |A
Mezzanine :   ===============|=(Office)
          :        #S2       |
Tracks    :     =============+>==[G1 G2]==(Platform 1)

// The wide gate is the second one.
width G2 90cm
```

Next, run `stet build` in this folder, which builds the command as `tmp/main`. Its messages and its
`--help` call it `stepfree`. Then ask it for a route.

```console
$ tmp/main route examples/riverside.station --to "Platform 1" --step-free
Riverside: from any entrance to Platform 1
Needs: step-free
Closed: nothing

1. Start at Quay (Street).
2. Go east to elevator A. Enter by its west door, ride down to Tracks, and leave by the opposite door.
3. Go east to gate G2. Pass through it.
4. Go east to Platform 1.

This journey is cut off if elevator A fails.
```

If that elevator is closed, the command says why the passenger can't get there.

```console
$ tmp/main route examples/riverside.station --to "Platform 1" --step-free --closed A
Riverside: from any entrance to Platform 1
Needs: step-free
Closed: elevator A

There is no route.
Access ends at Quay (Street):
- elevator A to the area on Tracks at line 11, column 17: closed
- stairs S1 to the area on Mezzanine at line 9, column 15: not step-free
- escalator E1 to the area on Mezzanine at line 9, column 15: not step-free, only goes the other way
```

After you change a drawing, run `tmp/main areas examples/riverside.station`, and check that it lists
the areas and the equipment that you meant to draw.

## Drawing a station

A station file is made of statements and the rows of drawings. A comment goes on a line of its own,
after `//`.

| Statement | Says |
|-|-|
| `station NAME` | The station's name |
| `sketch NAME` | That a drawing begins |
| `sides LEFT RIGHT` | What directions call that sketch's left and right. It goes before the drawing |
| `entrance PLACE`, `platform PLACE` | What a place is |
| `width TAG 90cm` | The clear width of a piece of equipment |
| `slope TAG 1:12` | The slope of a ramp |

A row of a drawing has a colon and a space, with the floor's name before them if it's a floor. Marks
line up as they do on the screen, so tabs aren't allowed. An *area* is an unbroken stretch of one
floor. Each piece of equipment has a *tag* of capital letters and digits. On a line that runs
between floors, write the tag right after one of its marks.

| Mark | Means |
|-|-|
| `===` | Floor. A gap is a wall or a drop |
| `(Ticket hall)` | A place on the floor |
| `\|` | An elevator's shaft, which goes straight down. It divides any floor that it meets |
| `<\|` `\|>` `<\|>` | Doors on the left, the right or both. With no door, the elevator doesn't stop |
| `+` | Floor that goes around a shaft, which may have doors, as in `<+`. With the same stairs, escalator or ramp mark straight above and below it, that line passes without stopping |
| `#` | Stairs |
| `^` `v` | An escalator that goes up, or down |
| `/` `\` | A ramp |
| `[G1 G2> <G3]` | Ticket gates, side by side. An arrow makes one one-way |
| `{SUBWAY}` | One end of a level passage. The other has the same tag, on a floor of the same name, in any sketch |

Stairs, escalators and ramps have one mark in each row, straight or diagonally below the last. They
start in the row below one floor, and end in the row above another. A few steps within a floor have
to be drawn as stairs between two floors.

A floor needs at least one mark, even if it's just a shaft that passes. So `Roof :` is refused, and
so is a slip such as `Annex:` for `sketch Annex`. A row with no name and nothing drawn is a gap.

**A statement can't have a colon and a space in it,** since any such line is taken for a row. So
`platform Platform 1: northbound` is refused, and a place with such a name can't be made a platform
or an entrance. Put remarks on lines of their own, after `//`.

**A heading or a statement with a colon and a remark in brackets can be lost with no warning,**
above all if it's mistyped. It's read as a floor with a place on it:

- After `Annex: (north wing)`, the rows stay in the sketch above, with that sketch's sides.
- After `widht SUBWAY 60cm: (measured in May)`, the passage has no width, so `--width 75cm` goes
  through it.
- After `platfrom Platform 2: (northbound)`, `platforms` leaves that platform out.

`areas` shows how the file was read.

## Commands and options

There are three commands, and each takes a station file. The examples from here on use the larger
[Harbour Road](examples/harbour-road.station).

- **`route`** writes directions from the place `--from` to the place `--to`. Leave out either to
  use whichever entrance is best.
- **`platforms`** judges the way in to each platform from the entrances, and the way out again.
- **`areas`** lists the areas and equipment that were recovered from the sketches.

```console
$ tmp/main platforms examples/harbour-road.station --step-free --closed R1
Harbour Road: access to the platforms
Needs: step-free
Closed: ramp R1

Platform 1
  The way in is cut off if elevator A or elevator B fails.
  The way out is cut off if elevator B or elevator A fails.

Platform 2
  The way in is cut off if elevator A or elevator C fails.
  The way out is cut off if elevator C or elevator A fails.
```

`route` and `platforms` take these options. With none, a route may use anything, including stairs.

| Option | The passenger can't use |
|-|-|
| `--step-free` | stairs or escalators |
| `--avoid KIND` | any `elevator`, `ramp`, `escalator`, `stairs`, `gate` or `passage` |
| `--width 75cm` | anything narrower, or a gate or an elevator with no recorded width |
| `--steepest 1:12` | a steeper ramp, or one with no recorded slope |
| `--closed A,E1` | this equipment |
| `--outages FILE` | the equipment in the file, whose lines look like `A, E1: flooded`. The reason is optional |

These options can be repeated, and each is heeded, so the widest width and the gentlest slope count.

The exit code is 0 if there's access, even if it depends on one elevator. It's 1 if a route doesn't
exist, 2 if the input is refused, and 3 if the output couldn't be written. A pipe that's closed
early ends the command quietly, with 141.

## Outages and the time of the visit

Each line of an outage file has a list of names, perhaps one period in brackets, and perhaps a colon
and a reason. The period covers all the names.

```text
B [until 2027-03-06 14:00]: door fault
C [from 2027-12-20 00:00]
B, E3 [from 2027-03-06 22:00 until 2027-03-07 05:00]: rope change
A [daily from 23:30 until 05:45]: locked at night
```

- A period includes its `from` minute, and not its `until` minute. A daily one may cross midnight.
- Times are the station's own, written exactly as shown, in the years 2000 to 2999. Every day has 24
  hours.
- Equipment may have several lines, and each closes it. A line without a period, and `--closed`,
  close it at all times. A time inside a reason sets nothing.
- Only the names before the colon are closed. A reason may mention other equipment, such as an
  alternative, so `A: flooded, and so is S1` leaves S1 open.

`route` and `platforms` take the time of the visit. If either option is repeated, the last counts.

| Option | Says |
|-|-|
| `--at "2027-03-06 21:30"` | When the passenger sets off |
| `--allow 45min` | How long they need, from 1 to 1440 minutes. The default is 30 |

The visit includes its first minute, and not its end. Equipment that's closed at any minute of it is
closed for the whole answer, with the first reason that's given by a line that touches the visit.

These are refused, with the file and line, or the option:

- A period or an option in any other form, or a date or time that doesn't exist, such as 2027-02-29
  or 24:00.
- A dated period that doesn't end after it starts, or a daily one whose two times are equal.
- `--allow` without `--at`.
- A period when there's no `--at`, since the computer's clock may not be the station's.

Every line is checked, even if its period is long past.

**Give each outage, and each period, a line of its own.** Only some lines that run two together are
refused, with `--at` or without. `A: flooded, S1`, `A: flooded, S1 [until 2027-03-06 14:00]` and
`A: flooded. S1: wet` are. Others are accepted with no warning, and the second outage is lost:

- `E1: flooded. B [until 2027-03-06 14:00]` leaves B open.
- `B [until 2027-03-06 09:00]: door fault, [from 2027-03-06 09:30]: rope change` leaves B open from
  09:00 on, since a period in a reason closes nothing.

The `Closed:` line of an answer shows what was taken as closed.

## What an answer says

### The route

The directions follow a route with the fewest pieces of equipment, however long the walk is. Its
gates and doors are chosen afterward. Those choices and the warnings below never change the route's
start, its end, its banks of gates or its other equipment, even if another route has a wider gate.

**Gates.** A *bank* is the gates that are drawn in one pair of brackets, such as `[G1 G2]`. Without
`--step-free`, the directions name the leftmost gate that the passenger can use. With it, they name
the widest gate of each bank on the route, even if `--width` is given and a narrower one would do.

- Only gates that the passenger can use count. One that's closed during the visit, or that only goes
  the other way, is passed over for the next widest, which may be much narrower. The step then warns
  of it, as below. Only `--width` sets a minimum.
- A gate with no recorded width counts as narrower than any that has one.
- If several are equally wide, or none has a recorded width, the one that's drawn furthest left is
  named, whichever way the passenger is going.

**Doors.** An elevator may have two doors on one area, as at `<+>`. Whatever their needs, the
passenger enters by the door on the side that they come from, and leaves by the one on the side that
they go to next. For something that's exactly in line with the shaft, they use the left door.

### The warnings

These directions have three kinds of warning, in step 3 and in the last two lines.

```console
$ tmp/main route examples/harbour-road.station --to "Platform 1" --step-free --closed G2
Harbour Road: from any entrance to Platform 1
Needs: step-free
Closed: gate G2

1. Start at High Street (Street).
2. Go east to elevator A. Enter by its west door, ride down to Concourse, and leave by the opposite door.
3. Go east to gate G1. Pass through it. It is 55cm wide. Gate G2, which is 90cm wide, can't be used.
4. Go east to elevator B. Enter by its west door, ride down to Tracks, and leave by the same door.
5. Go west to Platform 1.

This journey is cut off if elevator B fails.
But if elevator A has failed when you reach it, there is no route from High Street (Street).
```

**A wider gate that can't be used is named.** With `--step-free`, if a bank has a wider gate than
the one on the route, the step names its widest, as step 3 does. In a tie, that's the one drawn
furthest left. If the gate on the route hasn't been measured, the step says `Its width isn't
recorded.`

**A ramp's slope is given.** With `--step-free`, a ramp's step ends with `Its slope is 1:4.` or `Its
slope isn't recorded.` Only `--steepest` rules out a ramp for its slope.

**Elevators that the passenger depends on are named.** The *risk line*, which follows the steps,
judges the journey before it starts. It names each elevator whose failure would leave no route.
Someone who has followed the directions may since have passed a one-way gate, or be at the wrong
entrance. So each other elevator on the route gets a "But if" line, in the route's order, if its
failure would leave no route from the area where it's boarded. That's judged with the same needs,
outages, visit and goal, and going back counts as a route.

**The directions say how long they hold.** Trains run late, so with `--at`, there's a last line if
anything on the route closes 24 hours or less after the visit ends. It gives the earliest closing,
and in a tie the piece that's met first. `platforms` has no such line. This example and the next use
[a plan of works](examples/works.outages).

```console
$ tmp/main route examples/harbour-road.station --from "High Street" --to "Platform 1" --step-free --width 75cm --outages examples/works.outages --at "2027-03-06 21:30"
Harbour Road: from High Street to Platform 1
Needs: step-free, a clear width of 75cm
When: 2027-03-06 21:30 until 2027-03-06 22:00
Closed: nothing

1. Start at High Street (Street).
2. Go east to elevator A. Enter by its west door, ride down to Concourse, and leave by the opposite door.
3. Go east to gate G2. Pass through it.
4. Go east to elevator B. Enter by its west door, ride down to Tracks, and leave by the same door.
5. Go west to Platform 1.

This journey is cut off if elevator A or elevator B fails.
These directions hold until 2027-03-06 22:00, when elevator B closes.
```

### When there's no route

The answer names each area where access ends. Under it are the *blocks*, which are the pieces of
equipment that lead from there toward the goal, with every reason that each can't be used.

```console
$ tmp/main route examples/harbour-road.station --from "High Street" --to "Platform 1" --step-free --width 75cm --outages examples/works.outages --at "2027-03-06 21:31"
Harbour Road: from High Street to Platform 1
Needs: step-free, a clear width of 75cm
When: 2027-03-06 21:31 until 2027-03-06 22:01
Closed: elevator B (rope change), escalator E3 (rope change)

There is no route.
Access ends at Paid area (Concourse):
- elevator B to Platform 1 (Tracks): closed (rope change)
- stairs S2 to Lost property (Mezzanine): not step-free
- escalator E3 to Platform 1 (Tracks): not step-free, closed (rope change), only goes the other way
The next time with a route is 2027-03-07 05:45.
```

With `--at`, each explanation of no route ends with the earliest later `--at` that would give that
journey a route, with everything else unchanged. So a gap that's shorter than the visit doesn't
count. If there's none up to 365 days after `--at`, inclusive, the line is `As the outages stand,
there is no route in the next 365 days.` Either way, the exit code is 1.

## What's proved

The rules below are proved for every station, whenever the program gives an answer. They cover what
it works out from the input as it was read, and not the reading or the printing. So the rules on
widths, for example, go by the widths that `areas` shows.

**The equipment is as it's drawn.** [as_drawn.stet](src/as_drawn.stet) has the exact terms.

- An elevator stops at every door mark of its own unbroken shaft, on that side, and nowhere else.
  No door mark is left without an elevator.
- Stairs, escalators and ramps get the kind of their marks, and join the floors at the two ends of
  their line. An escalator only runs the way that it points, and the others run both ways.
- A gate joins the floors on its two sides, and can be passed either way except against its arrow.
  A passage joins two ends that have its tag, on floors of the same name.
- No stairs, escalator, ramp, gate or passage that's drawn is left out.
- Each piece has a tag that's written on it, and no two tags match.
- No row is taken for a floor unless it has a mark on it.

**Needs and outages are heeded.**

- Routes, risks and dead ends are worked out with every need on the command line, and no other.
- Equipment is closed exactly when `--closed` names it, or an outage line does that has no period or
  one that touches the visit. Only the names before the line's period or colon count, and never one
  in its reason.
- The visit starts at the last `--at`, and lasts for the last `--allow`, or else 30 minutes.
- A list of equipment to close is refused exactly when it has a name that the station doesn't have.

**Routes are right.**

- The route that's found uses nothing that's closed, and nothing that the options above rule out. So
  a step-free route has no stairs or escalators.
- It goes from the start's area to the goal's with no gaps. It only gets on and off an elevator at a
  door mark, and never goes against an escalator's or a gate's arrow.
- If such a route exists, one is found, and no other uses fewer pieces of equipment.
- An elevator is found to be a risk exactly when every such route uses it.
- Each piece of equipment on the route has a step that names it, with the heading from where the
  passenger last got off, up or down, the floor and the doors. The last step heads for the goal.

**A step-free route has the widest gates that the passenger can use.**

- With `--step-free`, each gate on the route is the widest in its bank of those that are open for
  the visit and go the passenger's way. A gate with no recorded width counts as narrower than any
  that has one. That doesn't make it wide enough, which only `--width` does.
- Choosing the gates only swaps one gate for another in the same bank. So it never makes a route
  longer or takes it away, and the rules above still hold of the route.

**The passenger is warned, and isn't sent around a shaft.**

- An elevator on the route that isn't found to be a risk is found to need a "But if" line exactly
  when its failure would leave no route from the area where it's boarded. So none that would strand
  the passenger is missed.
- With `--step-free`, a gate's step has a warning if its bank has a wider gate. Any warning gives the
  widths of the route's gate and of a wider one between the same two spots, and no gate in the bank
  is wider than that.
- With `--step-free`, a ramp's step ends with its slope, or says that none is recorded.
- Where an elevator has both doors on one area, the route uses the one on the side that it comes
  from or goes to next, and the left one if that's in line with the shaft. Only the doors change.

**When there's no route, the explanation is true.**

- Access ends in areas that the passenger can reach. Each block joins such an area to others that
  they can't reach, and has at least one reason. Its reasons are exactly the ones that are true.
- Any route that could be taken with no needs and no outages meets one of the blocks.

**The times that are found are right.**

- Nothing on a route is closed during the visit, or before the time that its directions hold until.
  If no such time is found, nothing on it closes in the 24 hours after the visit.
- That time is at most 24 hours after the visit ends. The piece that's named does close then, and
  is the first on the route that does.
- There's a route at the next time that's given, and at no minute between `--at` and it. A next time
  is found whenever there's one within 365 days.

## What's only tested

- **Reading the input** is only tested. That's turning a sketch's text into marks and areas, and
  reading widths, slopes, places, sides, options, periods, dates and reasons. It includes deciding
  which files are refused, and where a journey starts and ends. That a tag has only capitals and
  digits is checked at run time.
- **Printing the answer** is only tested. That's printing the route, the gates, the doors, the
  risks, the "But if" lines, the blocks and the times that were found, and giving the exit code. Of
  the wording, only the steps are proved, as above.
- **For closed equipment,** it's only tested which reason is shown.
- **For gates,** it's only tested that a tie goes to the gate drawn furthest left, both on the route
  and in a warning, and which gate is chosen without `--step-free`.
- **For warnings,** it's only tested that the "But if" lines are in the route's order, that an
  elevator in the risk line would also strand someone who has come to board it, and that steps have
  no widths or slopes without `--step-free`.
- **When there's no route,** it's only tested that every block leads toward the goal, and that the
  note about a shaft that passes a floor is right.

The tests include generated stations of three floors, with several sketches, slanted lines, banks of
gates, entrances and platforms. They're drawn, given to `route` and `platforms`, and the answers are
compared with a plain model that never sees the drawing. A simulated passenger follows the printed
directions through that model, and has to arrive by the gates and doors that the model chooses, with
just the warnings that it calls for.

Generated timed outages are compared with a model that tries every minute. Scripts run a station of
500 sketches, one of 500 banks of 20 gates, a route through 500 elevators, and a year's plan of
2,000 lines for 20 platforms and 100 pieces of equipment. The examples on this page are run too.

`stet prove --thorough` checks the proofs, and `stet test --thorough --scripts` runs the tests.
