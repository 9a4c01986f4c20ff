// The rehearsal that's under way.
import ../rules/rehearsal { Rehearsal }
import ../rules/sample

pub live rehearsal = Rehearsal(sample.order())
