// The learner's doorstep, which is saved in the browser.
import storage
import ./doorstep { Doorstep, Finished }
import ./lessons { Pattern }

live saved = storage.slot("kolam.doorstep", Doorstep())
pub live doorstep = @saved.value

pub fn record(pattern: Pattern, has_flower: Bool) {
  @saved.change(it => it.add(pattern.lesson, Finished { seed: pattern.seed, has_flower }))
}
