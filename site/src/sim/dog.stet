// One dog's body and feelings. Its rank and whether it's awake are in its pack's council, and what
// it has eaten is in the larder.
import shading { Vec2, saturate, vec2 }
import ../rules/council { Rank, State }
import ../rules/larder
import ./body { Body, ease }
import ./dice { Dice }
import ./mood { Mood }

// `stance` goes from 0.0 when it's lying to 1.0 when it's standing, and `alertness` lifts its head.
// `seed` is from 0.0 to 1.0, and gives it a coat like no other's.
pub data Dog {
  body: Body,
  bed: Vec2,
  mood: Mood,
  size: F32,
  seed: F32,
  stance: F32 = 0,
  alertness: F32 = 0,
  since_sneeze: F32 = 10,
}

table size_of(rank: Rank) -> F32 {
  :alpha    => 1.2
  :elder    => 1.12
  :adult    => 1.06
  :yearling => 0.92
  :pup      => 0.58
}

pub fn Dog.new(rank: Rank, bed: Vec2, edit dice: Dice) -> Dog {
  Dog {
    body: Body { at: bed, facing: if dice.chance(0.5) { 1 } else { -1 } },
    bed,
    mood: Mood { fatigue: dice.between(0, 0.5), zeal: dice.between(0, 1) },
    size: size_of(rank),
    seed: dice.between(0, 1),
  }
}

// `heat` is how hot it is where the dog is.
pub fn Dog.feel(edit self, state: State, belly: Size, heat: F32, seconds: F32) {
  tiring: F32 = match state {
    :asleep => -0.022
    :awake => -0.006
    :hunting => 0.022 + heat * 0.02
  }

  @mood.hunger = saturate(1 - F32(belly) / F32(larder.full))
  @mood.heat = ease(@mood.heat, heat, 0.6, seconds)
  @mood.fatigue = saturate(@mood.fatigue + tiring * seconds)
}

// The place on the ground that the middle of its body hides from the viewer.
pub fn Dog.chest(self) -> Vec2 { @body.at - vec2(0, @size * (0.4 + @stance * 0.7)) }

// The place on the ground that's under its nose.
pub fn Dog.nose(self) -> Vec2 { @body.at + vec2(@body.facing * @size * 0.8, 0) }

pub fn Dog.nose_height(self) -> F32 { @size * (0.12 + @stance * 0.43 + @alertness * 0.35) }

pub fn Dog.is_in_bed(self) -> Bool { @body.is_near(@bed, 0.5) }

// A dog has to get up before it can go anywhere.
pub fn Dog.run_to(edit self, goal: Vec2, top_speed: F32, seconds: F32) {
  @stance = ease(@stance, 1, 7, seconds)
  @alertness = ease(@alertness, 1, 7, seconds)
  @body.head_for(goal, top_speed * @stance, seconds)
}

// It only turns to look once it has stopped running.
pub fn Dog.face(edit self, place: Vec2, seconds: F32) {
  if @body.speed() < 0.4 { @body.turn_to(place, seconds) }
}

pub fn Dog.lie_down(edit self, is_awake: Bool, seconds: F32) {
  @body.velocity = Vec2.zero()
  @stance = ease(@stance, 0, 3, seconds)
  @alertness = ease(@alertness, if is_awake { 1 } else { 0 }, 4, seconds)
}
