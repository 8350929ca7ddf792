// The failure for rules, or positions so far, that no path can meet.

// No path meets the rules. Every walk has broken one by the time that it has taken `step` steps,
// and some walk had broken none before that. It's 0 if the start itself breaks a rule. If the
// positions so far were given, this is said of just the walks that keep to them.
pub data DiedOut {
  step: Int,

  // The first step at which the positions so far were hopeless: some qualifying path begins with
  // those before it, and none does once it's included. It's none if the rules have no path at all.
  hopeless_at: Int? = none,
}

DiedOut is Shown {
  fn text(self) -> Text {
    death = "no path meets the rules: all possibilities die out at step {@step}"
    hopeless_at = @hopeless_at else return death
    "{death}, and the positions so far were hopeless at step {hopeless_at}"
  }
}
