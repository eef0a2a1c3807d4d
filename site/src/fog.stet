// The fog's clock. Which clue it takes is up to the round, in practice.stet.
import tab
import ./game
import ./help

const time_per_clue = 5s
const tick = 50ms

// How long the fog has been closing on its next clue.
var time_closing = 0s

pub fn begin_stage() { @time_closing = 0s }

task roll_fog {
  run while game.pond?.is_fog_rolling() == true and tab.visible and not help.is_open
  restart on game.pond?.round

  loop {
    last_tick = Clock.monotonic()
    await sleep(tick)
    @time_closing += Clock.monotonic() - last_tick
    if @time_closing >= time_per_clue {
      @time_closing = 0s
      game.change_practice(practice => practice.thicken_fog())
    }
  }
}
