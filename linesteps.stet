// Line counts at every width, for a leaflet that's printed in German, French and Italian.

pub module

import ./critical
import ./steps
import ./words

pub const max_words = words.max_words

pub type Word = words.Word
pub type Break = words.Break
pub type Step = critical.Step
pub type Steps = steps.Steps
pub type Damaged = steps.Damaged
