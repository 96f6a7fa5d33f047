// How the animals around a dog move its body and its mood. None of this touches votes or food.
import shading { smoothstep }
import ./herd { Herd }
import ./pack { Pack }
import ./timing { thought_seconds }

const elbow_room: F32 = 1.5

// Dogs that are on their feet nudge each other apart, so that they don't merge into one heap.
// A soothed one lies down where it is.
pub fn jostle(edit pack: Pack, seconds: F32) {
  for later in 0..pack.dogs.size {
    if pack.dogs[later].stance < 0.5 { continue }
    for earlier in 0..later {
      apart = pack.dogs[later].body.at - pack.dogs[earlier].body.at
      if pack.dogs[earlier].stance < 0.5 or apart.length_squared() > elbow_room * elbow_room {
        continue
      }

      if pack.is_soothed(later) or pack.is_soothed(earlier) { continue }
      nudge = apart.normalize_or_zero() * ((elbow_room - apart.length()) * min(seconds * 4, 0.5))
      pack.dogs[later].body.at += nudge
      pack.dogs[earlier].body.at -= nudge
    }
  }
}

// Antelope that pass close to the den are a temptation, which lingers after they've gone.
pub fn watch_for_prey(edit pack: Pack, herds: [Herd]) {
  nearest = herd.nearest(herds, pack.den.at, herd => herd.fright == 0)
  nearness = nearest.map(k => smoothstep(14, 9, (herds[k].at - pack.den.at).length())) else 0
  for edit dog in pack.dogs {
    dog.mood.temptation = max(nearness, dog.mood.temptation - thought_seconds * 0.08)
  }
}
