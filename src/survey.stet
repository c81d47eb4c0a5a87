// Keeps the saved bands up to date, whether or not anybody is asking.
import tasks
import ./census { Census }
import ./state { database }

const survey_interval = 10m

// `state.change` logs a failure, and the next survey makes up for it. The family still gets an
// answer meanwhile, though a new band's number isn't final until it's saved.
pub fn follow_bands() {
  now = Clock.now()
  state.change(herd => herd.follow_bands(now)) catch _ {}
}

pub fn take_census() -> Census {
  follow_bands()
  database.state().census(Clock.now())
}

// Runs until it's canceled.
pub fn repeat() {
  while tasks.sleep(survey_interval) is :woke { follow_bands() }
}
