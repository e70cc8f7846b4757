// What the ground's tint stands for.
import ../game
import ../rules/valley { Spring }
import ../rules/wind { lane_count, wind_in }
import ../scene/tint

pub view Legend(spring: Spring) {
  live year = game.valley.year + spring.years_ahead

  <div class="legend">
    <p>"{spring.label} ({@year}) · {wind_in(@year).label}"</p>
    <p class="scale">
      "Shelter "
      for shelter in 0..=lane_count {
        <span style.background-color="{tint.color_of(shelter)}">{shelter}</span>
      }
    </p>
  </div>
}
