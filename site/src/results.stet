// The doorstep and the record, as this tab shows them. A hand-in is saved before its line is drawn,
// so they're held still meanwhile, or they'd give the verdict away.
import ./doorstep { Doorstep }
import ./game
import ./progress
import ./record { Record }

data Results { doorstep: Doorstep, record: Record }

var before_drawing: Results? = none
live held = if game.stage == :drawing { @before_drawing } else { none }

// These stay apart, or a change to the doorstep would sort a long record into rows again.
pub live doorstep = @held?.doorstep else progress.doorstep
pub live record = @held?.record else progress.record

pub fn hold_for_drawing() {
  @before_drawing = Results { doorstep: progress.doorstep, record: progress.record }
}
