// Draws whole-number paths that stay between moving limits, pass through checkpoints and end where
// required, with exact probabilities.

pub module

import ./src/reach
import ./src/rules

pub type Rules = rules.Rules
pub type Step = rules.Step
pub type Limit = rules.Limit
pub type Target = rules.Target
pub type Checkpoint = rules.Checkpoint
pub type BadRules = rules.BadRules
pub type DiedOut = reach.DiedOut
