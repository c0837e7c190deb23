// The doorstep and the record, as this tab shows them. A hand-in is saved before its line is drawn,
// so they're held still meanwhile, or they'd give the verdict away.
import ./doorstep { Doorstep }
import ./game
import ./progress
import ./record { Record }

pub data Results { doorstep: Doorstep, record: Record }

live latest = Results { doorstep: progress.doorstep, record: progress.record }
var before_drawing = Results { doorstep: Doorstep(), record: Record() }

pub live shown = if game.stage == :drawing { @before_drawing } else { @latest }

pub fn hold_for_drawing() { @before_drawing = @latest }
