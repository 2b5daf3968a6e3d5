// A scene's own clock creeps on during a request. This one shows just the time that a test sets.
import time

pub port Dial {
  read() -> Moment
}

// The test provides this.
pub shared type StoppedDial { pub readonly at: Moment, jump: Jump? = none }

data Jump { readings_before: Int, to: Moment }

pub StoppedDial is Dial {
  fn read(edit self) -> Moment {
    if edit @jump is some(jump) { jump.readings_before -= 1 }
    if @jump is some(jump) and jump.readings_before < 0 {
      @at = jump.to
      @jump = none
    }

    @at
  }
}

fn first_day_at(time_of_day: Str) -> Moment {
  time.parse("2027-03-01T{time_of_day}Z") else panic("that's no time of day")
}

pub fn StoppedDial.new() -> StoppedDial { StoppedDial { at: first_day_at("09:00:00") } }
pub fn StoppedDial.set(edit self, time_of_day: Str) { @at = first_day_at(time_of_day) }
pub fn StoppedDial.set_ms(edit self, ms: Int) { @at = Moment.from_ms(ms) }

// Sets the time in the middle of a request, once the clock has been read this many more times.
pub fn StoppedDial.set_after(edit self, readings: Int, time_of_day: Str) {
  @jump = Jump { readings_before: readings, to: first_day_at(time_of_day) }
}

// The server runs with this, since a test can't replace its scene's Clock.
pub data ReadsDial {}

pub ReadsDial is Clock {
  fn now(self) -> Moment { Dial.read() }
  forward monotonic, monotonic_micros
}
