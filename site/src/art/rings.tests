import shading { direction }
import ../rules/council { Rank }
import ../sim/plain { lookout }

const grown = [Rank.alpha, :elder, :adult, :yearling]

fn gap(a: Rgb, b: Rgb) -> F32 { (a.r - b.r).abs() + (a.g - b.g).abs() + (a.b - b.b).abs() }

test "at any hour, a failed ring is nearest to its proposer's color, on just the arcs with a vote" {
  for hour in 0..24 {
    sky = Sky.at(F64(hour) * 7.5)
    for rank in grown {
      threshold = rank.threshold else panic("it's grown")
      ring = Ring { at: lookout, radius: 4, rank, votes: 2, threshold: F32(threshold) }
      for arc in 0..threshold {
        place = lookout + direction(((F32(arc) + 0.5) / ring.threshold - 0.25) * tau) * 4
        painted = FailedRing.of(ring, sky).color_at(place * slant, 0.04)
        expect (painted.a > 0.9) == (arc < 2)
        if arc >= 2 { continue }
        seen = light.shine(painted.rgb(), place, sky)
        expect grown.min_by(other => gap(seen, srgb(ranks.color(other) else 0))) == rank
      }
    }
  }
}
