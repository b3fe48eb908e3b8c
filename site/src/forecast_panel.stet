// Lets a senior ask what the prices and the allowance that they've typed would leave within reach.
import icons { Icon }
import ../../share/feed { Kilograms, Price }
import ../../share/wording { dollars }
import ../../src/forecast { Forecast }
import ../../src/rounds

data Answer { prices: List<Price>, allowance: Kilograms, forecast: Forecast? }

// A forecast can take a second, so it's only made on request. `prices` and `allowance` are none
// while they can't be read.
pub view ForecastPanel(class_id: Text, prices: List<Price>?, allowance: Kilograms?) {
  var answer: Answer? = none

  fn ask() {
    (asked_prices, asked_allowance) = (prices else return, allowance else return)
    forecast = await Server.rounds.forecast(class_id, asked_prices, asked_allowance)
    @answer = Answer { prices: asked_prices, allowance: asked_allowance, forecast }
  }

  <div class="stack">
    <div>
      <button type="button" disabled={prices is none or allowance is none} on.click={await ask()}>
        <Icon name={icons.telescope}/>
        "Forecast best moves"
      </button>
    </div>
    <div class="forecast" role="status">
      if @answer is some(it) and it.prices == prices and it.allowance == allowance {
        <p class="alert">{forecast_text(it.forecast)}</p>
      }
    </div>
  </div>
}

fn forecast_text(found: Forecast?) -> Text {
  forecast = found else return "Nobody has a recipe yet, so there's nothing to forecast."
  (least, most) = (dollars(forecast.least_saving), dollars(forecast.most_saving))
  savings = if least == most { least } else { "from {least} to {most}" }
  caveat = " A search didn't finish, so these go by the cheapest moves found, and may be too low."
  "{forecast.reaching_count} of {forecast.trainee_count} with a recipe could reach the benchmark's "
    + "cost. A best move would save {savings} over keeping that recipe."
    + (if forecast.is_cheapest { "" } else { caveat })
}
