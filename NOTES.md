# Notes

## Open questions
SPEC.md is a brief, so the sketch format and the command line are ours. These choices are the ones
that the owner may want to change.

- **Can people walk past a shaft?** A side view can't tell. We say no, unless the sketch draws the
  floor going around it, because a guess could send someone to a wall.
- **What counts as cutting off a platform?** Losing the way in from every entrance, or the way out
  to every entrance. Escalators and gates can be one-way, so the two are judged separately.
- **Which route is best?** Sketches aren't to scale, so it's the one that uses the fewest pieces of
  equipment, and not the shortest walk.

## Rules that must always hold
1. An elevator never serves a floor that its shaft merely passes through, and never opens on a side
   that has no door.
2. A step-free route has no stairs or escalators, and no route has anything else that the passenger
   can't use.
3. No route uses closed equipment.
4. A route can be followed: it starts and ends where I asked, has no gaps, and never goes the wrong
   way on an escalator or through a gate.
5. I'm only told that there's no route when there is none, and then I'm told where access ends and
   what blocks it.
6. An elevator is named as a risk exactly when its failure would leave no route.
7. A sketch or an outage that can't be understood is refused, and never guessed at.
