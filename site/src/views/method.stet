// Says how the page reaches its answers, with the rules' own numbers.
import ../rules/cutting {
  boat_speed_spread, least_boat_speed, shortest_stretch, wind_angle_spread, wind_speed_spread,
}
import ../rules/logbook { readings_per_minute, seconds_per_reading }
import ../rules/maneuvers { Margin, gap_margin, sail_change_margin, turn_margin, turn_swing }
import ./words { decimal }

fn margin_text(margin: Margin) -> Text {
  "{margin.before / readings_per_minute} min before and {margin.after / readings_per_minute} after"
}

pub view Method() {
  <footer class="method">
    <p>
      <b>"Derive. "</b>
      "Every {seconds_per_reading} seconds the log has the boat's speed and the wind that's felt "
      "aboard. Taking away the headwind that she makes herself leaves the true wind."
    </p>
    <p>
      <b>"Cut. "</b>
      "A tack, a gybe or a swing of over {decimal(turn_swing, 0)}° is cut with "
      "{margin_text(turn_margin)}, and a sail change with {margin_text(sail_change_margin)}. "
      "Either could hide in a gap or beyond a passage's ends, so those are cut with "
      "{margin_text(gap_margin)}."
    </p>
    <p>
      <b>"Keep. "</b>
      "A stretch lasts {shortest_stretch / readings_per_minute} minutes or more within one hour "
      "of the clock. Its wind holds to {decimal(wind_speed_spread, 0)} kn and "
      "{decimal(wind_angle_spread, 0)}°, and its speed to {decimal(boat_speed_spread, 1)} kn. "
      "It has no reading with a boat speed under {decimal(least_boat_speed)} kn, which could be "
      "weed on the paddle wheel. The rest is unsettled."
    </p>
    <p>
      <b>"Compare. "</b>
      "Sails are compared by mean speed, and may have met different seas. Brush the conditions "
      "to see whether a narrow lead holds."
    </p>
  </footer>
}
