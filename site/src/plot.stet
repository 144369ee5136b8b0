// The plot of spacing against speed.
import ./notebook { Entry }
import ./trend { Trend, slope_text, theory_slope }
import ./units { rank_below, round_number, round_text }

// The sides of the plot's frame, in a drawing that's 330 by 170.
const left = 46.0
const right = 320.0
const top = 8.0
const bottom = 136.0

// A logarithmic axis. It runs between the round numbers of two ranks, which are drawn at `start`
// and `end`.
data Axis { low: Int, high: Int, start: F64, end: F64 }

fn Axis.around(values: [F64], start: F64, end: F64) -> Axis {
  (some(least), some(greatest)) = (values.min(), values.max()) else panic("an axis needs a value")
  Axis { low: rank_below(least), high: rank_below(greatest) + 1, start, end }
}

fn Axis.position(self, value: F64) -> F64 {
  (least, greatest) = (round_number(@low), round_number(@high))
  @start + (@end - @start) * (value / least).ln() / (greatest / least).ln()
}

// The axes always have room for what a steady pull gives, so they seldom change.
const usual_speeds: List<F64> = [0.9, 8.4]
const usual_spacings: List<F64> = [0.8, 2.2]

pub view Plot(entries: List<Entry>, chosen: Int?) {
  live readings = entries.map(entry => entry.reading)
  live speeds = Axis.around(usual_speeds + @readings.map(reading => reading.speed), left, right)
  live spacings =
    Axis.around(usual_spacings + @readings.map(reading => reading.spacing()), bottom, top)
  live fitted = trend.fit(@readings)

  <figure class="plot">
    <svg viewBox="0 0 330 170" role="img" aria-label="Spacing against speed, on logarithmic axes">
      <Axes speeds={@speeds} spacings={@spacings}/>
      if @fitted is some(line) {
        // This cuts the lines off at the frame.
        <svg
          x={left}
          y={top}
          width={right - left}
          height={bottom - top}
          viewBox="{left} {top} {right - left} {bottom - top}"
        >
          <TrendLine
            class="theory"
            line={Trend { ..line, slope: theory_slope }}
            speeds={@speeds}
            spacings={@spacings}
          />
          <TrendLine class="fit" line={line} speeds={@speeds} spacings={@spacings}/>
        </svg>
      }
      for entry in entries {
        <circle
          class.chosen={entry.number == chosen}
          cx={@speeds.position(entry.reading.speed)}
          cy={@spacings.position(entry.reading.spacing())}
          r="4"
        />
      }
    </svg>
    <figcaption>
      if @fitted is some(line) {
        <span class="fit">"Slope {slope_text(line.slope)}"</span>
        <span class="theory">"Theory {slope_text(theory_slope)}"</span>
      } else {
        "A slope needs one speed at least {trend.least_spread} times another."
      }
    </figcaption>
  </figure>
}

view Axes(speeds: Axis, spacings: Axis) {
  <g class="speeds">
    for rank in speeds.low..=speeds.high {
      x = speeds.position(round_number(rank))
      <line x1={x} y1={top} x2={x} y2={bottom + 4.0}/>
      <text x={x} y={bottom + 16.0}>{round_text(rank)}</text>
    }
  </g>
  <g class="spacings">
    for rank in spacings.low..=spacings.high {
      y = spacings.position(round_number(rank))
      <line x1={left - 4.0} y1={y} x2={right} y2={y}/>
      <text x={left - 7.0} y={y + 4.0}>{round_text(rank)}</text>
    }
  </g>
  <text x={(left + right) / 2.0} y="166">"Speed (µm/s)"</text>
  <text transform="translate(12 {(top + bottom) / 2.0}) rotate(-90)">"Spacing (µm)"</text>
}

view TrendLine(line: Trend, speeds: Axis, spacings: Axis, class: Literal) {
  <line
    class={class}
    x1={left}
    y1={spacings.position(line.spacing_at(round_number(speeds.low)))}
    x2={right}
    y2={spacings.position(line.spacing_at(round_number(speeds.high)))}
  />
}
