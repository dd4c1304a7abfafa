// A line chart of the history's periods. Its legend gives the values at the time that the pointer
// or the arrow keys have picked, or else the latest ones.
import ../rules/history { period_minutes }
import ../words { time_of_day }

pub type Pen = console | timers | actual

// A line has a value for each time, and a gap where that's none.
pub data Line { name: Text, key pen: Pen, values: List<F64?> }

// The lines are drawn in a square of this size, which is stretched to fit.
const side = 1000

// The grid lines are `step` apart, and the outer two enclose every value.
data Scale { low: Int, high: Int, step: Int }

fn scale_for(values: [F64]) -> Scale {
  low = (values.min() else 0.0).floor().to_int_clamped()
  high = max((values.max() else 0.0).ceil().to_int_clamped(), low + 1)
  step = [1, 2, 5, 10, 20, 50].first_where(step => high - low <= step * 4) else 100
  Scale { low: low.floor_div(step) * step, high: high.ceil_div(step) * step, step }
}

fn Scale.y(self, value: F64) -> Int {
  ((F64(@high) - value) * F64(side) / F64(@high - @low)).round().to_int_clamped()
}

fn x_at(index: Int, count: Int) -> Int { index * side / max(count - 1, 1) }

fn path_of(values: [F64?], scale: Scale) -> Text {
  var path = "", is_pen_down = false
  for i, value in values {
    if value is some(known) {
      path.add("{if is_pen_down { "L" } else { "M" }}{x_at(i, values.size)} {scale.y(known)}")
    }

    is_pen_down = value is not none
  }

  path
}

// `mark` is a level to draw a dashed line at.
pub view Chart(title: Str, unit: Str, times: [Int], lines: [Line], mark: F64? = none, ...figure) {
  var picked: Int? = none
  live last = max(times.size - 1, 0)
  live index = (@picked else @last).clamp(0, @last)
  live scale = scale_for((lines.flat_map(line => line.values) + [mark]).filter_map(value => value))

  fn pick_by_key(key: KeyEvent) {
    @picked = match key.key {
      "ArrowLeft" => @index - 1
      "ArrowRight" => @index + 1
      "PageUp" => @index - 60 / period_minutes
      "PageDown" => @index + 60 / period_minutes
      "Home" => 0
      "End" => @last
      else => return
    }

    key.prevent_default()
  }

  <figure ...>
    <figcaption>
      <h3>"{title} " <small>{unit}</small></h3>
      if times.get(@index) is some(time) { <Legend lines={lines} index={@index} time={time}/> }
    </figcaption>
    <div
      class="plot"
      role="slider"
      tabindex="0"
      aria-label="{title} over the last 24 hours"
      aria-valuemin="0"
      aria-valuemax={@last}
      aria-valuenow={@index}
      aria-valuetext={times.get(@index).map(time => time_of_day(time))}
      on.pointermove={@picked = (event.x / max(event.width, 1.0) * F64(@last)).round().to_int()}
      on.pointerleave={@picked = none}
      on.keydown={pick_by_key(event)}
      on.blur={@picked = none}
    >
      <Grid scale={@scale} times={times}/>
      <svg viewBox="0 0 {side} {side}" preserveAspectRatio="none" aria-hidden="true">
        if mark is some(level) { <path class="mark" d="M0 {@scale.y(level)} H{side}"/> }
        for line in lines.reversed() {
          <path class="pen-{line.pen.name}" d={path_of(line.values, @scale)}/>
        }
        if @picked is not none {
          <path class="cursor" d="M{x_at(@index, times.size)} 0 V{side}"/>
        }
      </svg>
    </div>
  </figure>
}

view Legend(lines: [Line], index: Int, time: Int) {
  <ul class="legend">
    <li>{time_of_day(time)}</li>
    for line in lines {
      value = line.values[index]?.to_fixed(1) else "–"
      <li><span class="swatch pen-{line.pen.name}"></span>"{line.name} {with_minus(value)}"</li>
    }
  </ul>
}

view Grid(scale: Scale, times: [Int]) {
  for row in scale.low / scale.step..=scale.high / scale.step {
    level = row * scale.step
    <div class="level" style.top="{F64(scale.y(F64(level))) / 10.0}%">
      <span>{with_minus("{level}")}</span>
    </div>
  }
  for time in times.filter(time => time % (6 * 60) == 0) {
    index = times.find(time) else continue
    <span class="time" style.left="{F64(x_at(index, times.size)) / 10.0}%">
      {time_of_day(time)}
    </span>
  }
}

fn with_minus(number: Str) -> Text { number.replace("-", "−") }

expect scale_for([-21.9, -17.2]) == Scale { low: -22, high: -16, step: 2 }
expect scale_for([]) == Scale { low: 0, high: 1, step: 1 }

expect path_of([0.0, 5.0, none, 10.0, 2.5], Scale { low: 0, high: 10, step: 5 })
  == "M0 1000L250 500M750 0L1000 750"
