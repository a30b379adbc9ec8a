// The time of day that the model shows.
import ./plan
import ./rules/shade { Survey }
import ./rules/sun { Sun, minutes_in_day }

// The slider and the playing sun move this far at a time.
pub const minutes_a_step = 5
const time_a_step = 70ms

pub var minute = 12 * 60 + 30
pub var is_playing = false

pub live sun = Sun(plan.current, @minute)
pub live bed = if @sun.is_up() { Survey(plan.current).bed_in(@sun) } else { none }

pub fn go_to(time: Int) {
  @minute = time
  @is_playing = false
}

pub fn toggle() { @is_playing = not @is_playing }

task play {
  run while @is_playing

  loop {
    await sleep(time_a_step)
    @minute = next_minute()
  }
}

// The night is skipped, unless there's nothing else.
fn next_minute() -> Int {
  for ahead in minutes_a_step..=minutes_in_day by minutes_a_step {
    later = (@minute + ahead) % minutes_in_day
    if Sun(plan.current, later).is_up() { return later }
  }

  (@minute + minutes_a_step) % minutes_in_day
}
