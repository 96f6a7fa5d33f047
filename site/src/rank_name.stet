// A rank's name, with a dot of its color.
import ./art/ranks
import ./rules/council { Rank }

pub view RankName(rank: Rank) {
  <span class="rank">
    if ranks.color(rank) is some(color) {
      <i style.background-color="rgb({color >> 16} {(color >> 8) & 255} {color & 255})"></i>
    }
    {rank.name}
  </span>
}
