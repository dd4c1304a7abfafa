// The settings for an experiment.
import widgets/dialog

import ../rules/warehouse { Weather }
import ../session

pub view Tuning() {
  <section class="panel" aria-label="Settings">
    <header>
      <h2>"Experiment"</h2>
      <button class="small" on.click={await ask_to_start_over()}>"Start over"</button>
    </header>
    <p class="note">
      "Change something, then press +1 day. Can you set the timers to beat the console?"
    </p>
    <WeatherPicker/>
    <Sliders/>
  </section>
}

fn ask_to_start_over() {
  detail =
    "This resets the clock, the settings, the log, and every jam, isolation, repair, hold and door."
  if await dialog.confirm("Start over?", detail: detail, accept: "Reset") { session.start_over() }
}

view WeatherPicker() {
  <div class="row">
    "Weather"
    <div class="segmented end" role="group" aria-label="Weather">
      for weather in Weather.all {
        <button
          aria-pressed={weather == session.simulation.weather}
          on.click={session.set_weather(weather)}
        >
          {weather.label}
        </button>
      }
    </div>
  </div>
}

view Sliders() {
  live threshold = session.simulation.scheduler.threshold
  live hours = session.simulation.timers.hours_apart
  live gas = session.simulation.timers.gas_minutes

  <label>
    <span>"The console defrosts at " <b>"{@threshold} kg"</b></span>
    <input
      id="threshold"
      type="range"
      min="15"
      max="90"
      step="5"
      value={@threshold}
      on.input={session.set_threshold(value)}
    />
  </label>
  <label class="timers">
    <span>"The timers defrost every " <b>"{@hours} hours"</b></span>
    <input
      id="timer-hours"
      type="range"
      min="3"
      max="24"
      value={@hours}
      on.input={session.set_timer_hours(value)}
    />
  </label>
  <label class="timers">
    <span>"The timers give gas for " <b>"{@gas} min"</b></span>
    <input
      id="timer-gas"
      type="range"
      min="10"
      max="45"
      step="5"
      value={@gas}
      on.input={session.set_timer_gas(value)}
    />
  </label>
}
