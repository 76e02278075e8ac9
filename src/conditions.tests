import ./mistakes { Position }

fn plain(kind: Kind) -> Equipment {
  Equipment { kind, tag: "A", at: Position { row: 0, column: 0 }, stops: [] }
}

fn kinds_allowed(needs: Needs) -> List<Kind> {
  Kind.all.filter(kind => Conditions { needs }.allows(plain(kind)))
}

test "step-free rules out stairs and escalators, and nothing else" {
  expect kinds_allowed(Needs {}) == Kind.all
  expect kinds_allowed(Needs { step_free: true }) == [:elevator, :ramp, :gate, :passage]
}

test "what's avoided is ruled out as well" {
  expect kinds_allowed(Needs { step_free: true, avoids: [:elevator] }) == [:ramp, :gate, :passage]
}
