// The title, with the time of day and a count of the packs.
import ./census { Census }

pub view Masthead(census: Census) {
  <header class="masthead glass">
    <h1>"Voting by Sneeze"</h1>
    <p class="clock">"{census.period.name}, {census.celsius}°C"</p>
    <p class="census">
      "{census.resting} packs resting · {census.rallying} rallying · {census.away} hunting"
    </p>
  </header>
}
