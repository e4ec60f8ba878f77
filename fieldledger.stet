// Gives the fields of a schema numbers that stay the same across its whole history.

pub module

import ./history
import ./numbering

pub type Action = history.Action
pub type Event = history.Event
pub type History = history.History
pub type Numbering = numbering.Numbering
pub type Span = numbering.Span
