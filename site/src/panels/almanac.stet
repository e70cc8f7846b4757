// Tonight's weather, the morning winds, the time, and how the blossom is faring.
import icons { Icon }
import ../commands
import ../game
import ../rules/calendar { first_light }
import ../rules/valley { Harvest }
import ../rules/wind { wind_in }
import ./legend { Legend }

pub view Almanac() {
  live weather = game.valley.weather()
  live wind = game.valley.wind()
  live next_wind = wind_in(game.valley.year + 1)
  live harvest = game.valley.harvest()
  live night_gone = min(game.valley.tick * 100 / first_light, 100)

  <header class="panel almanac">
    <h1>"Where the Frost Settles"</h1>
    <p class="forecast">"Spring {game.valley.year} · {@weather.label}, −{@weather.degrees} °C"</p>
    <p class="winds">"{@wind.label} · {@next_wind.label} next spring"</p>
    <div class="night">
      <Icon name={icons.moon}/>
      <progress aria-label="The night so far" max="100" value={@night_gone}></progress>
      <Icon name={icons.sunrise}/>
    </div>
    <p class="blossom"><b>"{@harvest.percent}%"</b>" of the blossom is alive"</p>
    <div role="status">
      if commands.shown_shelter is some(spring) { <Legend spring={spring}/> }
    </div>
    <div role="status">
      if game.valley.phase() == :morning { <Report harvest={@harvest}/> }
    </div>
  </header>
}

view Report(harvest: Harvest) {
  next = calendar.weather_in(game.valley.year + 1)

  <div class="report">
    <h2>"{harvest.survivors} of {harvest.trees.with_noun("tree", "trees")} in bloom"</h2>
    <p>
      "That's {harvest.baskets.with_noun("basket", "baskets")} of fruit, which will buy "
      "{harvest.saplings().with_noun("sapling", "saplings")}."
    </p>
    if game.valley.wind() != :calm {
      <p>"The wind cost {harvest.wind_cost.with_noun("basket", "baskets")}."</p>
    }
    if game.valley.best_baskets is some(best) {
      <p>
        if harvest.baskets > best { "It's your best harvest yet." } else { "Your best was {best}." }
      </p>
    }
    <p>"Next spring: {next.label.lower_ascii()}, −{next.degrees} °C."</p>
  </div>
}
