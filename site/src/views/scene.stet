// A cutaway of the warehouse. The drawing shows the real frost, and the labels the console's guess.
import icons { Icon }
import widgets/tabs

import ../explanations { explain_balance, shown_alarm, stage_label }
import ../rules/layout { BayId, CoilId, bay_name, bays, coil_name, coils_in }
import ../rules/plant { warm_limit }
import ../rules/trucks { is_door_booked, next_truck }
import ../session
import ../words { degrees, kilograms, time_of_day }
import ./cooler { Cooler, GasLine }
import ./dock { Door, FogGradient, Rack, Room }

table Freezer | label: Str          | caption: Str {
  ours        | "Console's freezer" | "You can see the frost. The console can't, so the kilograms are its estimates."
  twin        | "Twin on timers"    | "Same trucks, doors, jams, isolations and repairs. Your other overrides don't reach it."
}

var shown = Freezer.ours

pub live is_showing_twin = @shown == :twin
live plant = if @is_showing_twin { session.simulation.twin } else { session.simulation.plant }
live readings = @plant.warehouse.readings()
live is_gas_flowing = @readings.any(reading => reading.flow == :hot_gas)

pub view Scene() {
  <section class="panel" aria-label="Warehouse">
    <header>
      <tabs.Tabs
        id="freezers"
        aria-label="Freezer"
        items={Freezer.all}
        selected={@shown}
        on.select={@shown = value}
      >
        view label(freezer) { {freezer.label} }
      </tabs.Tabs>
      <p class="note">{@shown.caption}</p>
    </header>
    <FogGradient/>
    <tabs.Panel id="freezers" class="bays">
      for bay in bays {
        <div class="bay" id="bay-{bay}">
          <div class="picture">
            <BayPicture bay={bay}/>
            for coil in coils_in(bay) {
              if @is_showing_twin { <TwinLabel coil={coil}/> } else { <CoilLabel coil={coil}/> }
            }
          </div>
          <BayFooter bay={bay}/>
        </div>
      }
    </tabs.Panel>
    <GasBalance/>
  </section>
}

view GasBalance() {
  live balance = @plant.bank.balance(@readings)

  <p class="balance" class.short={@balance.supplying < @balance.needed()}>
    <Icon name={icons.flame} class="flame"/>
    <span><b>"Hot gas: "</b>{explain_balance(@balance)}</span>
  </p>
}

view BayPicture(bay: BayId) {
  live now = session.simulation.now
  live is_open = session.simulation.is_door_open(bay)
  live has_truck = is_door_booked(session.simulation.trucks, bay, @now, @now + 1)

  <svg
    viewBox="0 0 360 340"
    role="img"
    aria-label="Bay {bay_name(bay)}, with its door {if @is_open { "open" } else { "shut" }}"
  >
    <Room air={@plant.warehouse.air[bay]}/>
    <Rack pattern={bay}/>
    <GasLine is_flowing={@is_gas_flowing}/>
    for coil in coils_in(bay) {
      <Cooler
        coil={@plant.warehouse.coils[coil]}
        cycle={@plant.bank.cycles[coil]}
        is_lending={@is_gas_flowing and @plant.bank.is_supplying(coil, @readings)}
        x={16 + coil % 2 * 180}
      />
    }
    <Door name={bay_name(bay)} is_open={@is_open} has_truck={@has_truck}/>
  </svg>
}

view CoilLabel(coil: CoilId) {
  stage = @plant.bank.cycles[coil].stage
  frost = session.simulation.gauges[coil].frost()

  alarm = shown_alarm(session.panel, coil)

  <button
    class="plain coil stage-{stage.name}"
    class.alarmed={alarm is not none}
    aria-label="Coil {coil_name(coil)}"
    aria-pressed={coil == session.selected}
    on.click={session.select(coil)}
  >
    <span class="tag">
      <b>"{coil_name(coil)} "</b>
      if alarm is some(raised) {
        {raised.label}
      } else if stage == :cooling and frost is not none {
        {kilograms(frost)}
      } else {
        {stage_label(stage, session.panel.workshop, coil)}
      }
      <JamMark coil={coil}/>
    </span>
  </button>
}

// The timers estimate nothing and notice nothing.
view TwinLabel(coil: CoilId) {
  stage = @plant.bank.cycles[coil].stage

  <div class="coil stage-{stage.name}">
    <span class="tag">
      <b>"{coil_name(coil)} "</b>
      {stage_label(stage, session.panel.workshop, coil)}
      <JamMark coil={coil}/>
    </span>
  </div>
}

view JamMark(coil: CoilId) {
  if @plant.warehouse.coils[coil].jam != :free { <Icon name={icons.wrench} class="jammed"/> }
}

view BayFooter(bay: BayId) {
  air = @plant.warehouse.air[bay]

  <div class="footer">
    <h3>"Bay {bay_name(bay)}"</h3>
    <b class="air" class.warm={air > warm_limit}>{degrees(air)}</b>
    <p class="note">{truck_news(bay)}</p>
    <DoorButtons door={bay}/>
  </div>
}

view DoorButtons(door: BayId) {
  <div class="door-buttons">
    <button
      class="small"
      aria-label="Prop door {bay_name(door)}"
      aria-pressed={session.simulation.propped[door]}
      on.click={session.toggle_propped(door)}
    >
      <Icon name={icons.door_open}/>"Prop door"
    </button>
    <button
      class="small"
      aria-label="Call truck to door {bay_name(door)}"
      on.click={session.call_truck(door)}
    >
      <Icon name={icons.truck}/>"Call truck"
    </button>
  </div>
}

fn truck_news(door: BayId) -> Text {
  now = session.simulation.now
  truck = next_truck(session.simulation.trucks, door, now) else return "No trucks are due"
  if truck.arrives <= now {
    "Unloading until {time_of_day(truck.leaves)}"
  } else {
    "Next truck at {time_of_day(truck.arrives)}"
  }
}
