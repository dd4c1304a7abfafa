import icons { Icon }

import ../rules/calendar { minutes_per_day }
import ../session { Speed }
import ../words { day_of, time_of_day }

pub view TopBar() {
  <header>
    <Icon name={icons.snowflake} class="logo"/>
    <hgroup>
      <h1>"Taking Turns to Defrost"</h1>
      <p class="note">
        "Six freezer coils ice up. Each can thaw only on heat borrowed from the rest."
      </p>
    </hgroup>
    <p class="clock">
      <small>"{day_of(session.simulation.now)} "</small>
      {time_of_day(session.simulation.now)}
    </p>
    <ClockControls/>
    <button class="ghost" on.click={session.show_guide(true)}>
      <Icon name={icons.info}/>"How it works"
    </button>
  </header>
}

view ClockControls() {
  <div class="controls">
    <button class="primary play" on.click={session.toggle_running()}>
      if session.is_running {
        <Icon name={icons.pause}/>"Pause"
      } else {
        <Icon name={icons.play}/>"Run"
      }
    </button>
    <div class="segmented" role="group" aria-label="Speed">
      for speed in Speed.all {
        <button aria-pressed={speed == session.speed} on.click={session.run_at(speed)}>
          {speed.label}
        </button>
      }
    </div>
    <button on.click={session.skip_ahead(60)}>"+1 hour"</button>
    <button on.click={session.skip_ahead(minutes_per_day)}>"+1 day"</button>
  </div>
}
