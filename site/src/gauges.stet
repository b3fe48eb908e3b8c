// What a batch costs, and how it stands against each limit.
import icons { Icon }
import ../../share/feed { batch_kg, Feed, Kilograms, Nutrient }
import ../../share/mix { cost_of, grams_of, swapped_kg, total_kg, Mix }
import ../../share/wording { dollars, percent_of_batch }
import ../../src/rounds { Terms }
import ./figures { MixBar }

pub view Gauges(feed: Feed, terms: Terms, mix: Mix, last: Mix?) {
  live weight = total_kg(mix)

  <div>
    <small class="muted">"Batch cost"</small>
    <strong class="cost">{dollars(cost_of(mix, terms.prices))}</strong>
    if last is some(kept) and @weight == batch_kg {
      saving = cost_of(kept, terms.prices) - cost_of(mix, terms.prices)
      <small class="saving" class.success={saving > 0} class.danger={saving < 0}>
        if saving != 0 {
          "{dollars(saving.abs())} {if saving > 0 { "less" } else { "more" }} than keeping your last recipe"
        }
      </small>
    }
  </div>
  <div class="gauge">
    <Reading
      label="Weight"
      target="{batch_kg} kg"
      is_met={@weight == batch_kg}
      shown="{@weight} kg"
    />
    <MixBar feed={feed} mix={mix}/>
  </div>
  for nutrient in Nutrient.all {
    <NutrientGauge nutrient={nutrient} feed={feed} mix={mix}/>
  }
  if last is some(kept) {
    <SwapGauge swapped={swapped_kg(kept, mix)} allowance={terms.allowance}/>
  }
}

// The same readings in one line, which stays in sight where the gauges don't fit beside the table.
pub view GaugeSummary(feed: Feed, terms: Terms, mix: Mix, last: Mix?) {
  <dl class="summary" aria-hidden="true">
    <div>
      <dt>"Weight"</dt><dd class.danger={total_kg(mix) != batch_kg}>"{total_kg(mix)} kg"</dd>
    </div>
    for nutrient in Nutrient.all {
      grams = grams_of(nutrient, feed, mix)
      <div>
        <dt>{nutrient.label}</dt>
        <dd class.danger={not feed.limit_on(nutrient).allows(grams)}>{percent_of_batch(grams)}</dd>
      </div>
    }
    if last is some(kept) {
      swapped = swapped_kg(kept, mix)
      <div><dt>"Swapped"</dt><dd class.danger={swapped > terms.allowance}>"{swapped} kg"</dd></div>
    }
    <div><dt>"Cost"</dt><dd>{dollars(cost_of(mix, terms.prices))}</dd></div>
  </dl>
}

view NutrientGauge(nutrient: Nutrient, feed: Feed, mix: Mix) {
  live limit = feed.limit_on(nutrient)
  live grams = grams_of(nutrient, feed, mix)

  <div class="gauge">
    <Reading
      label={nutrient.label}
      target="{@limit.min}–{@limit.max}%"
      is_met={@limit.allows(@grams)}
      shown={percent_of_batch(@grams)}
    />
    <div class="track" aria-hidden="true">
      <span class="allowed"></span>
      <span
        class="needle"
        style.left="{needle_at(@grams, @limit.min_grams(), @limit.max_grams())}%"
      ></span>
    </div>
  </div>
}

// The allowed range is the middle half of the track, and the needle stops at the track's ends.
fn needle_at(grams: Int, least: Int, most: Int) -> F64 {
  if least == most and grams == least { return 50.0 }
  (25.0 + 50.0 * F64(grams - least) / F64(max(1, most - least))).clamp(0.0, 100.0)
}

view SwapGauge(swapped: Int, allowance: Kilograms) {
  live used = F64(min(swapped, max(1, allowance))) * 100.0 / F64(max(1, allowance))

  <div class="gauge">
    <Reading
      label="Swapped"
      target="up to {allowance} kg"
      is_met={swapped <= allowance}
      shown="{swapped} kg"
    />
    <div class="track" aria-hidden="true">
      <span class="used" class.over={swapped > allowance} style.width="{@used}%"></span>
    </div>
  </div>
}

view Reading(label: Str, target: Str, is_met: Bool, shown: Str) {
  <p class="reading" class.missed={not is_met}>
    <span role="img" aria-label={if is_met { "Met" } else { "Not met" }} class="mark">
      <Icon name={if is_met { icons.circle_check } else { icons.circle_alert }}/>
    </span>
    <span>{label}</span>
    <small class="muted">{target}</small>
    <strong>{shown}</strong>
  </p>
}
