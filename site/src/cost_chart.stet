// A line for each trainee, through the rounds that have closed. Everything is placed by
// percentages, so the chart fits any width and its text stays one size.
import ../../share/feed { Money }
import ../../share/wording { dollars }
import ./chart_scale { axis_for, spread, Axis }

// `mark` follows the name, however much that's shortened. `values` has one for each round.
pub data Series { key id: Text, name: Text, mark: Text = "", tone: Tone, values: List<Money> }
pub type Tone = mine | benchmark | classmate(hue: Int)

const label_pixels = 18
const least_height_pixels = 320

pub view CostChart(label: Str, series: List<Series>, round_count: Int) {
  var pointed_at: Text? = none
  live axis = axis_for(series.flat_map(line => line.values.map(value => value.units)))
  live highest_first = series.sorted_by(line => -last_cents(line))
  live height = max(least_height_pixels, series.size * label_pixels)
  live label_places = spread(
    @highest_first.map(line => @axis.percent_down(last_cents(line))),
    F64(label_pixels) * 100.0 / F64(@height),
  )

  <figure class="chart" class.pointing={@pointed_at is not none} style.height="{@height}px">
    <svg role="img" aria-label={label}>
      <Grid axis={@axis} round_count={round_count}/>

      // The viewer's own line is drawn last, so that it's on top.
      for line in series.sorted_by(it => it.tone is :mine) {
        <Line line={line} axis={@axis} is_pointed_at={@pointed_at == line.id}/>
      }
    </svg>
    <ul class="names">
      for i, line in @highest_first {
        <li
          class={tone_class(line.tone)}
          class.pointed={@pointed_at == line.id}
          style.top="{@label_places[i]}%"
          tabindex="0"
          data-tip={figures_of(line)}
          on.focus={@pointed_at = line.id}
          on.blur={@pointed_at = none}
          on.pointerenter={@pointed_at = line.id}
          on.pointerleave={@pointed_at = none}
        >
          <span class="name">{line.name}</span><span>{line.mark}</span>
        </li>
      }
    </ul>
  </figure>
}

fn last_cents(line: Series) -> Int { line.values.last()?.units else 0 }

fn figures_of(line: Series) -> Text {
  figures = List.filled_by(line.values.size, i => "R{i + 1} {dollars(line.values[i])}")
  "{line.name}{line.mark}: {figures.join(", ")}"
}

fn percent_across(round: Int, round_count: Int) -> F64 { F64(round) * 100.0 / F64(round_count) }

fn tone_class(tone: Tone) -> HtmlName {
  match tone {
    :mine => "mine"
    :benchmark => "benchmark"
    :classmate(hue) => "tone-{hue % 7}"
  }
}

view Grid(axis: Axis, round_count: Int) {
  for cents in axis.ticks() {
    down = axis.percent_down(cents)
    <line class="rule" x1="0" x2="100%" y1="{down}%" y2="{down}%"/>
    <text class="amount-tick" x="-8" y="{down}%">{dollars(Money.units(cents))}</text>
  }
  for round in 0..=round_count {
    if round % round_count.ceil_div(8) != 0 { continue }
    <text class="round-tick" x="{percent_across(round, round_count)}%" y="100%" dy="20">
      if round == 0 { "Start" } else { "R{round}" }
    </text>
  }
}

view Line(line: Series, axis: Axis, is_pointed_at: Bool) {
  <g class={tone_class(line.tone)} class.pointed={is_pointed_at}>
    for i, value in line.values key i {
      (across, down) = (percent_across(i + 1, line.values.size), axis.percent_down(value.units))
      previous = if i == 0 { 0 } else { line.values[i - 1].units }
      <line
        x1="{percent_across(i, line.values.size)}%"
        y1="{axis.percent_down(previous)}%"
        x2="{across}%"
        y2="{down}%"
      />
      <circle
        cx="{across}%"
        cy="{down}%"
        r="3.5"
        data-tip="{line.name}{line.mark}, {dollars(value)} after round {i + 1}"
      />
    }
  </g>
}
