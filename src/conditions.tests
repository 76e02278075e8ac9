import ./mistakes { Position }

fn plain(kind: Kind) -> Equipment {
  Equipment { kind, tag: "A", at: Position { row: 0, column: 0 }, stops: [] }
}

fn kinds_allowed(needs: Needs) -> List<Kind> {
  Kind.all.filter(kind => Conditions { needs }.allows(plain(kind)))
}

test "step-free rules out stairs and escalators, and nothing else" {
  expect kinds_allowed(Needs {}) == Kind.all
  expect kinds_allowed(Needs { step_free: true }) == [:elevator, :ramp, :gate, :passage]
}

test "what's avoided is ruled out as well" {
  expect kinds_allowed(Needs { step_free: true, avoids: [:elevator] }) == [:ramp, :gate, :passage]
}

test "a width is enough if it's equal" {
  conditions = Conditions { needs: Needs { width: Width { cm: 75 } } }
  kind = each(Kind.all)
  expect conditions.allows(Equipment { ..plain(kind), width: Width { cm: 75 } })
  expect conditions.barriers(Equipment { ..plain(kind), width: Width { cm: 74 } })
    == [:too_narrow(Width { cm: 74 })]
}

test "a slope is gentle enough if it's equal" {
  conditions = Conditions { needs: Needs { steepest: Slope { run: 12 } } }
  expect conditions.allows(Equipment { ..plain(:ramp), slope: Slope { run: each(12, 13) } })
  expect conditions.barriers(Equipment { ..plain(:ramp), slope: Slope { run: 11 } })
    == [:too_steep(Slope { run: 11 })]
}

test "a gate, an elevator or a ramp that hasn't been measured isn't trusted" {
  expect kinds_allowed(Needs { width: Width { cm: 1 } }) == [:ramp, :escalator, :stairs, :passage]
  expect kinds_allowed(Needs { steepest: Slope { run: 1 } })
    == [:elevator, :escalator, :stairs, :gate, :passage]
}

test "closed equipment is ruled out, beside any other reason" {
  closed = Map<Text, Text>.of_pairs([("A", "flooded")])
  expect not Conditions { closed }.allows(plain(each(Kind.all)))
  expect Conditions { closed }.allows(Equipment { ..plain(:stairs), tag: "A1" })
  expect Conditions { needs: Needs { step_free: true }, closed }.barriers(plain(:stairs))
    == [:has_steps, :closed("flooded")]
}
