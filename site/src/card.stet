// The card that tells the story of one pack.
import icons { Icon }
import ./controls
import ./rank_name { RankName }
import ./report { DogReport, PackReport, Tally }
import ./rules/larder { Shares }
import ./words

// A small screen only shows the tiles once they've been folded out. card.css says which are small.
pub view Card(pack: PackReport) {
  var is_open = false

  <section class="pack glass" class.open={@is_open} aria-label="The pack you're watching">
    <header>
      <h2>{pack.name}</h2>
      <button class="ghost small fold" aria-expanded={@is_open} on.click={@is_open = not @is_open}>
        "Dogs"
      </button>
      <button
        class="ghost small"
        aria-pressed={controls.is_following}
        on.click={controls.toggle_following()}
      >
        <Icon name={icons.binoculars}/>"Follow"
      </button>
    </header>
    <p class="news">{pack.news}</p>
    if pack.tally is some(tally) {
      <Votes tally={tally}/>
    } else if pack.shares is some(shares) {
      <Haul shares={shares}/>
    } else {
      <div class="figure"></div>
    }
    <ul class="dogs">
      for dog in pack.dogs key dog.address.dog { <li><DogTile dog={dog}/></li> }
    </ul>
    <p class="key" aria-hidden="true">
      <span class="hunger">"hunger"</span>
      <span class="heat">"heat"</span>
      <span class="fatigue">"fatigue"</span>
    </p>
  </section>
}

view Votes(tally: Tally) {
  <div class="figure votes">
    <div class="pips">
      for vote in 0..max(tally.threshold, tally.votes) { <i class.cast={vote < tally.votes}></i> }
    </div>
    if tally.votes < tally.threshold {
      <p>"{tally.votes} of the {tally.threshold} votes needed"</p>
    } else {
      <p>"{tally.votes} votes, and {tally.threshold} were enough"</p>
    }
  </div>
}

// A haul stays on the card through the next hunt, so one that's been eaten says so.
view Haul(shares: Shares) {
  <div class="figure haul">
    <div class="bar">
      <i class="pups" style.flex-grow={shares.pups}></i>
      <i class="babysitters" style.flex-grow={shares.babysitters}></i>
      <i class="hunters" style.flex-grow={shares.hunters}></i>
      <i class="carried" style.flex-grow={shares.carried}></i>
    </div>
    <p>
      if shares.carried == 0 { "Last meal, " }
      for at, phrase in words.meal(shares) key at {
        if phrase.share is some(share) {
          <span class={share.name}>{phrase.text}</span>
        } else {
          {phrase.text}
        }
      }
    </p>
  </div>
}

view DogTile(dog: DogReport) {
  <button
    class="plain dog {dog.doing.name}"
    aria-label="{controls.tile_tool.label} {dog.name}, {dog.rank.name}, {dog.doing.label}"
    on.click={controls.press_tile(dog.address)}
  >
    <span><b>{dog.name}</b>" " <small><RankName rank={dog.rank}/></small></span>
    <span class="doing">{dog.doing.label}</span>
    <span class="feelings">
      <i class="hunger" style.height="{dog.hunger}%"></i>
      <i class="heat" style.height="{dog.heat}%"></i>
      <i class="fatigue" style.height="{dog.fatigue}%"></i>
    </span>
  </button>
}
