// The ranks' colors on the page.
import ./art/ranks
import ./rules/council { Rank }

// A rank's name, with a dot of its color.
pub view RankName(rank: Rank) {
  <span class="rank">
    if rank is not :pup { <Swatch rank={rank}/> }
    {rank.name}
  </span>
}

// A patch of a rank's color, which is white if there's none.
pub view Swatch(rank: Rank?, ...i) {
  color = (if rank is some(known) { ranks.color(known) } else { none }) else 0xffffff
  <i style.background-color="rgb({color >> 16} {(color >> 8) & 255} {color & 255})" ...></i>
}
