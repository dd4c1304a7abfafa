// The selected coil: what the console reads and makes of it, and the operator's overrides.
import icons { Icon }

import ../explanations { explain_coil, shown_alarm, stage_label }
import ../rules/coil { Jam }
import ../rules/cycle { Stage }
import ../rules/layout { CoilId, coil_name }
import ../session
import ../words { kilograms, sensed_degrees }
import ./scene
import ./trends { FrostTrend }

pub view Inspector() {
  coil = session.selected

  <section class="panel" id="inspector" aria-label="Selected coil">
    <header>
      <h2>"Coil {coil_name(coil)}"</h2>
      <p class="note">
        if scene.is_showing_twin {
          "In the console's freezer, not the twin"
        } else {
          "Pick any coil in the picture"
        }
      </p>
    </header>
    <Stages coil={coil}/>
    if shown_alarm(session.panel, coil) is some(alarm) {
      <p class="why alarm">{alarm.advice}</p>
    } else {
      <p class="why">{explain_coil(session.simulation, session.panel, coil)}</p>
    }
    <Overrides coil={coil} key={coil}/>
    <Isolation coil={coil} key={coil}/>
    <JamPicker coil={coil} key={coil}/>
    <Figures coil={coil}/>
    <FrostTrend coil={coil}/>
  </section>
}

view Stages(coil: CoilId) {
  current = session.panel.bank.cycles[coil].stage

  <ol class="stages">
    if current == :isolated {
      <li class="stage-isolated" aria-current="step">
        {stage_label(current, session.panel.workshop, coil)}
      </li>
    } else {
      for stage in Stage.all.filter(stage => stage != :isolated) {
        <li
          class="stage-{stage.name}"
          aria-current={if stage == current { "step" } else { "false" }}
        >
          {stage.label}
        </li>
      }
    }
  </ol>
}

view Overrides(coil: CoilId) {
  cycle = session.panel.bank.cycles[coil]

  <div class="overrides">
    <button disabled={not cycle.is_fan_on()} on.click={session.start_defrost(coil)}>
      <Icon name={icons.flame}/>"Defrost now"
    </button>
    <button disabled={not cycle.wants_gas()} on.click={session.end_melt(coil)}>"End early"</button>
    <label>
      <input
        type="checkbox"
        role="switch"
        checked={session.simulation.scheduler.notes[coil].is_held}
        on.change={session.set_held(coil, checked)}
      />
      "Hold"
    </label>
  </div>
}

view Isolation(coil: CoilId) {
  is_isolated = session.simulation.is_isolated(coil)
  workshop = session.panel.workshop

  <div class="overrides">
    <label>
      <input
        type="checkbox"
        role="switch"
        checked={is_isolated}
        disabled={workshop.is_repairing(coil)}
        on.change={session.set_isolated(coil, checked)}
      />
      "Isolate"
    </label>
    <button
      class="repair"
      disabled={not is_isolated or workshop.queue.has(coil)}
      on.click={session.order_repair(coil)}
    >
      <Icon name={icons.hammer}/>"Repair"
    </button>
  </div>
}

view JamPicker(coil: CoilId) {
  <label class="jam">
    "Jam a valve"
    <select
      value={session.simulation.plant.warehouse.coils[coil].jam}
      on.change={session.set_jam(coil, value)}
    >
      for jam in Jam.all { <option value={jam.name}>{jam.label}</option> }
    </select>
  </label>
}

view Figures(coil: CoilId) {
  reading = session.panel.readings[coil]
  performance = session.simulation.gauges[coil].performance()

  <dl class="figures">
    <div><dt>"Air"</dt><dd>{sensed_degrees(reading.air)}</dd></div>
    <div><dt>"Metal"</dt><dd>{sensed_degrees(reading.metal)}</dd></div>
    <div>
      <dt>"Fan"</dt>
      <dd id="fan">
        if session.panel.bank.cycles[coil].is_fan_on() { "On" } else { "Off" }
      </dd>
    </div>
    <div><dt>"Cooling"</dt><dd>"{(F64(reading.watts) / 1000.0).to_fixed(1)} kW"</dd></div>
    <div class="inferred">
      <dt>"Performance"</dt>
      <dd>
        if performance is some(share) { "{(share * 100.0).to_fixed(0)}%" } else { "–" }
      </dd>
    </div>
    <div class="inferred">
      <dt>"Frost estimate"</dt><dd>{kilograms(session.panel.frost[coil])}</dd>
    </div>
  </dl>
}
