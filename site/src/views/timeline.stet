// The trucks, defrosts and repairs on one time axis, with a row for each door and each coil.
import widgets/floating
import widgets/list_keys
import widgets/tooltips

import ../explanations { explain_turn, short_standing, shown_alarm }
import ../rules/calendar { minutes_per_day }
import ../rules/forecast { horizon }
import ../rules/layout { BayId, CoilId, bay_name, bays, coil_name, coils_in }
import ../rules/plant { Starter }
import ../rules/workshop { repair_minutes }
import ../session
import ../words { day_of, kilograms, time_of_day }

const look_back = 6 * 60
const tick_minutes = 2 * 60

pub table Kind | label: Str {
  truck        | "Truck"
  defrost      | "Defrost"
  booked       | "Booked"
  manual       | "Yours"
  timer        | "Timers' defrost"
  isolated     | "Isolated"
  repair       | "Repair"
}

table kind_of(starter: Starter) -> Kind {
  :scheduler or :repair => :defrost
  :operator             => :manual
  :timer                => :timer
}

// An `id` stays the same while its times change, so that the focus and the tip stay with the block.
data Block { key id: Text, kind: Kind, from: Int, until: Int }

live now = session.simulation.now
live first = @now - look_back
live last = @now + horizon

fn percent(minutes: Int) -> F64 {
  (F64(minutes) * 100.0 / F64(look_back + horizon)).round_to(2)
}

pub view Timeline() {
  <section class="panel" aria-label="Schedule">
    <header>
      <h2>"Whose turn is it?"</h2>
      <ul class="legend">
        for kind in Kind.all {
          <li><span class="swatch kind-{kind.name}"></span>{kind.label}</li>
        }
      </ul>
    </header>
    <div class="lanes">
      <Axis/>
      for bay in bays {
        <DoorLane door={bay}/>
        for coil in coils_in(bay) { <CoilLane coil={coil}/> }
      }
    </div>
    if session.simulation.latest_turn is some(turn) {
      <p class="turn">{explain_turn(turn, @now)}</p>
    }
  </section>
}

view Axis() {
  <div class="lane">
    <span class="note corner">"Estimated frost"</span>
    <div class="axis">
      for tick in (@first + 30).ceil_div(tick_minutes)..=(@last - 40) / tick_minutes {
        <Tick minute={tick * tick_minutes}/>
      }
      <b style.left="{percent(look_back)}%">"Now"</b>
    </div>
  </div>
}

// A time gives way to the word "Now". A phone has no room for the minor ones.
view Tick(minute: Int) {
  distance = (minute - @now).abs()

  if distance <= 70 { return }

  is_minor = minute % (6 * 60) != 0 or distance < 170

  <span class.minor={is_minor} style.left="{percent(minute - @first)}%">{time_of_day(minute)}</span>
}

view DoorLane(door: BayId) {
  <div class="lane door-lane" id="door-lane-{door}">
    <span class="note">
      "Door {bay_name(door)}"
      if session.simulation.propped[door] { ", propped open" }
    </span>
    <Track row="door-{door}" blocks={trucks_at(door)}/>
  </div>
}

fn trucks_at(door: BayId) -> List<Block> {
  trucks = session.simulation.trucks.filter(truck => truck.door == door)
  trucks.map(truck => Block {
    id: "truck-{truck.arrives}",
    kind: :truck,
    from: truck.arrives,
    until: truck.leaves,
  })
}

view CoilLane(coil: CoilId) {
  <div class="lane" id="coil-lane-{coil}">
    <CoilHeading coil={coil}/>
    <Track
      row="coil-{coil}"
      blocks={defrosts_of(coil) + bookings_of(coil) + isolations_of(coil) + repairs_of(coil)}
    />
  </div>
}

fn defrosts_of(coil: CoilId) -> List<Block> {
  defrosts = session.simulation.twin.defrosts + session.simulation.plant.defrosts
  defrosts.filter(defrost => defrost.coil == coil).map(defrost => Block {
    id: "{defrost.starter.name}-{defrost.started}",
    kind: kind_of(defrost.starter),
    from: defrost.started,
    until: defrost.ended else @now,
  })
}

// A booking is known by its place after the coil's latest defrost. So it can move, but when it
// starts, the next one doesn't inherit its focus.
fn bookings_of(coil: CoilId) -> List<Block> {
  latest = session.simulation.plant.defrosts.last_where(defrost => defrost.coil == coil)
  var blocks = List<Block>()
  for place, booking in session.bookings.filter(booking => booking.coil == coil) {
    id = "booking-{latest?.started else 0}-{place}"
    blocks.push(Block { id, kind: :booked, from: booking.starts, until: booking.ends })
  }

  blocks
}

fn isolations_of(coil: CoilId) -> List<Block> {
  session.simulation.isolations.of_coil(coil).map(isolation => Block {
    id: "isolation-{isolation.number}",
    kind: :isolated,
    from: isolation.started,
    until: isolation.ended else @now,
  })
}

fn repairs_of(coil: CoilId) -> List<Block> {
  ends = session.panel.workshop.repair_ends(coil) else return []
  [Block { id: "repair", kind: :repair, from: ends - repair_minutes, until: ends }]
}

// The bar is full at 100 kg, and has a notch at the threshold.
view CoilHeading(coil: CoilId) {
  frost = session.panel.frost[coil]

  <button
    class="plain heading stage-{session.panel.bank.cycles[coil].stage.name}"
    aria-pressed={coil == session.selected}
    on.click={session.select(coil)}
  >
    <b>{coil_name(coil)}</b>
    <span class="bar">
      <span class="fill" style.width="{min(frost else 0, 100)}%"></span>
      <span class="notch" style.left="{session.simulation.scheduler.threshold}%"></span>
    </span>
    <span class="estimate">{kilograms(frost)}</span>
    if shown_alarm(session.panel, coil) is some(alarm) {
      <span class="standing danger">{alarm.label}</span>
    } else {
      <span class="standing">
        {short_standing(session.simulation.scheduler, session.panel, coil)}
      </span>
    }
  </button>
}

// Tab stops once in each row, at what's on now or comes next, and the arrows move along it. If the
// focused block goes, the track has the focus, since it has a key handler.
view Track(row: Str, blocks: [Block]) {
  var focused: Text? = none
  live shown = blocks
    .filter(block => block.until > @first and block.from < @last)
    .sorted_by(block => block.from)
  live upcoming = @shown.find_where(block => block.until >= @now) else @shown.size
  live tab_stop =
    @shown.find_where(block => block.id == @focused) else min(@upcoming, @shown.size - 1)

  fn move_focus(key: KeyEvent) {
    move = list_keys.move_for(key.key, :row) else return
    to = list_keys.item_after(move, Size.of(@tab_stop), @shown.size, :stop, _ => true) else return
    key.prevent_default()
    Window.focus("block-{row}-{@shown[to].id}")
  }

  <div class="track" on.keydown={move_focus(event)} on.focusout={@focused = none}>
    <span class="past" style.width="{percent(look_back)}%"></span>
    for i, block in @shown {
      <BlockWithTip
        block={block}
        id="block-{row}-{block.id}"
        tabindex={if i == @tab_stop { 0 } else { -1 }}
        on.focus={@focused = block.id}
      />
    }
  </div>
}

// An isolation can last for days.
fn times_of(block: Block) -> Text {
  (from, until) = (time_of_day(block.from), time_of_day(block.until))
  if block.until - block.from < minutes_per_day { return "{from} to {until}" }
  "{day_of(block.from)} {from} to {day_of(block.until)} {until}"
}

// The tip is a hover card, since a `data-tip` keeps the words that it opened with.
view BlockWithTip(block: Block, ...span) {
  left = max(block.from, @first)
  description = "{block.kind.label}, {times_of(block)}"

  <tooltips.HoverCard
    ...
    class="block kind-{block.kind.name}"
    role="img"
    aria-label={description}
    popup_class="block-tip"
    placement={floating.Placement { align: :center }}
    delay={300ms}
    style.left="{percent(left - @first)}%"
    style.width="{percent(min(block.until, @last) - left)}%"
  >
    view label() { <span class="anchor"></span> }
    <div role="tooltip">{description}</div>
  </tooltips.HoverCard>
}
