// The buttons that move the train, and those that control time.
import icons { Icon }
import ./layouts
import ./playback
import ./railway { Lever, Throttle }
import ./session
import ./sound

pub view Toolbar() {
  <div class="toolbar">
    <Knocks/>
    <div class="group levers">
      <ThrottleLever/>
      <BrakeLever/>
    </div>
    <Shunting/>
    <Playback/>
  </div>
}

view Knocks() {
  <div class="group">
    <b id="chosen">{session.chosen_name}</b>
    <input
      type="range"
      aria-label="Chosen wagon"
      aria-valuetext={session.chosen_name}
      min="0"
      max={session.railway.train.wagon_count()}
      value={session.chosen}
      on.input={session.choose(value)}
    />
    <button class="primary" aria-label="Nudge left" on.click={session.nudge(:left)}>
      <Icon name={icons.arrow_left}/>"Nudge"
    </button>
    <button class="primary" aria-label="Nudge right" on.click={session.nudge(:right)}>
      "Nudge"<Icon name={icons.arrow_right}/>
    </button>
    <button on.click={session.snatch()}><Icon name={icons.zap}/>"Snatch"</button>
  </div>
}

view ThrottleLever() {
  <div class="group">
    <span id="throttle">"Throttle"</span>
    <div class="segmented" role="group" aria-labelledby="throttle">
      for setting in Throttle.all {
        <button
          aria-pressed={session.railway.throttle == setting}
          on.click={session.set_throttle(setting)}
        >
          {setting.label}
        </button>
      }
    </div>
  </div>
}

view BrakeLever() {
  <div class="group">
    <span id="brake">"Brake"</span>
    <div class="segmented" role="group" aria-labelledby="brake">
      for setting in Lever.all {
        <button
          aria-pressed={session.railway.lever == setting}
          on.click={session.set_lever(setting)}
        >
          {setting.label}
        </button>
      }
    </div>
  </div>
}

view Shunting() {
  <div class="group">
    <button disabled={not session.can_uncouple} on.click={session.uncouple()}>
      <Icon name={icons.unlink}/>"Uncouple"
    </button>
    <button
      class="handbrake"
      disabled={session.chosen == 0}
      aria-pressed={session.handbrakes.has(session.chosen)}
      on.click={layouts.toggle_handbrake()}
    >
      <Icon name={icons.circle_parking}/>"Handbrake"
    </button>
    <button class="ghost" on.click={layouts.release_handbrakes()}>"Release all handbrakes"</button>
  </div>
}

view Playback() {
  <div class="group playback">
    <button class="ghost pause" on.click={playback.toggle_pause()}>
      if playback.is_paused {
        <Icon name={icons.play}/>"Play"
      } else {
        <Icon name={icons.pause}/>"Pause"
      }
    </button>
    <button class="ghost" aria-pressed={playback.is_slow} on.click={playback.toggle_slow()}>
      <Icon name={icons.snail}/>"Slow"
    </button>
    <button class="ghost" aria-pressed={sound.is_on} on.click={sound.toggle()}>
      <Icon name={if sound.is_on { icons.volume_2 } else { icons.volume_x }}/>"Sound"
    </button>
    <button class="ghost" on.click={layouts.reset()}><Icon name={icons.rotate_ccw}/>"Reset"</button>
  </div>
}
