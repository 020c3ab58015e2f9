// Which stage of the winter is on show.
import ./desk

const stage_time = 1400ms

var chosen: Int? = none

// Until someone chooses, it's the storm of the first overflow, or else the winter's end.
pub live stage = match @chosen {
  some(number) => min(number, desk.forecast.last_stage())
  none => desk.forecast.first_overflow().map(((overflow, _)) => overflow.stage)
    else desk.forecast.last_stage()
}

pub live is_playing = play.running
pub live is_snowing = @is_playing and desk.forecast.stages[@stage].cleared() > 0

action play() {
  restart if running

  @chosen = 0
  await sleep(stage_time / 2)
  while @stage < desk.forecast.last_stage() {
    @chosen = @stage + 1
    await sleep(stage_time)
  }
}

pub fn toggle() {
  if play.running { play.stop() } else { play() }
}

pub fn show(number: Int) {
  play.stop()
  @chosen = number.clamp(0, desk.forecast.last_stage())
}

pub fn reset() {
  play.stop()
  @chosen = none
}
