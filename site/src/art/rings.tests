import shading { direction }
import ../rules/council { Rank }
import ../sim/plain { lookout }

const grown = [Rank.alpha, :elder, :adult, :yearling]

fn gap(a: Rgb, b: Rgb) -> F32 { (a.r - b.r).abs() + (a.g - b.g).abs() + (a.b - b.b).abs() }

test "at any hour, a failed ring is nearest to its proposer's color, on just the arcs with a vote" {
  for hour in 0..24 {
    sky = Sky.at(F64(hour) * 7.5)
    for rank in grown {
      threshold = rank.threshold else panic("it's grown")
      ring = Ring { at: lookout, radius: 4, rank, votes: 2, threshold: F32(threshold) }
      for arc in 0..threshold {
        place = lookout + direction(((F32(arc) + 0.5) / ring.threshold - 0.25) * tau) * 4
        painted = FailedRing.of(ring, sky).color_at(place * slant, 0.04)
        expect (painted.a > 0.9) == (arc < 2)
        if arc >= 2 { continue }
        seen = light.shine(painted.rgb(), place, sky)
        expect grown.min_by(other => gap(seen, srgb(ranks.color(other) else 0))) == rank
      }
    }
  }
}

// What a yearling's ring with two votes paints, so many arcs around it and meters outside it.
fn painted_at(arcs: F32, outside: F32, pixel: F32) -> Rgba {
  ring = Ring { at: lookout, radius: 4.3, rank: :yearling, votes: 2, threshold: 8 }
  place = lookout + direction((arcs / 8 - 0.25) * tau) * (4.3 + outside)
  FailedRing { ring, color: srgb(0xb4f03c) }.color_at(place * slant, pixel)
}

// How much is covered, on average, along the middle of the first arc.
fn cover_at(outside: F32, pixel: F32) -> F32 {
  List.filled_by(100, k => painted_at(0.3 + F32(k) * 0.004, outside, pixel).a).sum() / 100
}

// The pixels are those of the closest zoom, of the opening one, and of one that's farther out.
test "a failed ring's arcs have soft edges, no dark line, and gaps to count them by" {
  for pixel in [F32(0.014), 0.043, 0.12] {
    cover = List.filled_by(7, k => cover_at(F32(k) * 0.1, pixel))
    expect cover[0] > 0.9 and cover[6] < 0.1
    for k in 1..cover.size { expect cover[k - 1] - cover[k] < 0.35 }

    // Neither the powder nor the pale dust has less green in it than this.
    for along in 0..=100 {
      for across in -20..=20 {
        painted = painted_at(F32(along) * 0.02, F32(across) * 0.04, pixel)
        expect painted.g >= painted.a * 0.6
      }
    }

    for arcs in [F32(0.001), 0.999, 1.001, 1.999, 2.5, 4.5, 7.5] {
      painted = painted_at(arcs, 0, pixel)
      expect painted.a > 0.3 and gap(painted.rgb() / painted.a, dust) < 0.01
    }
  }
}
