// A herd of antelope. It grazes around its pasture, and bolts from hunters.
import math { tau }
import shading { Vec2, clamp, direction, saturate, vec2 }
import ./body { Body, ease }
import ./carcass { Carcass }
import ./dice { Dice }
import ./lead { Lead }
import ./plain

// The last few of a herd are too wary to be caught, so no herd dies out.
pub const fewest = 3
pub const most = 8

pub const bolting_speed: F32 = 6
const seconds_per_calf: F32 = 16
const calf_size: F32 = 0.55

// A herd that's more than this many meters from its pasture begins to head back.
const pasture_radius: F32 = 15

// `slot` is its place in the herd, and `grazing` lowers its head.
pub data Antelope { body: Body, slot: Vec2, size: F32, seed: F32, grazing: F32 = 0 }

// The antelope keep to their slots around `at`, which moves along `heading` unless the herd is
// following a `lead`. `fright` is the seconds that it will go on bolting.
pub unique type Herd {
  pub readonly at: Vec2,
  pub readonly antelope: List<Antelope>,
  pasture: Vec2,
  heading: Vec2,
  pace: F32 = 0,
  pub readonly fright: F32 = 0,
  pub readonly lead: Lead? = none,
  until_thought: F32,
} where fewest <= antelope.size <= most
  // Only a fright or another lead ends a lead while the herd is more than two meters short.
  claim every method except [lead_to] {
    if @lead is some(now) { old @lead is some(was) and identical(now.to, was.to) }
  }
  claim every method except [scare] {
    if old @lead is some(was) and (was.to - old @at).length() > 2 { @lead is not none }
  }

fn Antelope.new(herd_at: Vec2, size: F32, edit dice: Dice) -> Antelope {
  slot = dice.within(4.2)
  Antelope { body: Body { at: herd_at + slot }, slot, size, seed: dice.between(0, 1) }
}

pub fn Herd.new(at: Vec2, edit dice: Dice) -> Herd {
  Herd {
    at,
    antelope: List.filled_by(dice.roll(5, most), _ => Antelope(at, 1, edit dice)),
    pasture: at,
    heading: direction(dice.between(0, tau)),
    until_thought: dice.between(0, 1),
  }
}

pub fn Herd.step(edit self, dens: [Vec2], edit dice: Dice, seconds: F32) {
  @fright = max(@fright - seconds, 0)
  if @lead is some(current) { @lead = current.after(seconds, @at) }
  @until_thought -= seconds
  if @until_thought <= 0 {
    @until_thought += 1
    @think(dens, edit dice)
  }

  @at = plain.inside(@at + @velocity() * seconds)
  for edit one in @antelope { one.keep_up(@at, seconds) }
}

fn Herd.velocity(self) -> Vec2 {
  if @fright > 0 { return @heading * bolting_speed }
  if @lead is some(current) { current.velocity(@at) } else { @heading * @pace }
}

pub fn Herd.lead_to(edit self, place: Vec2) { @lead = Lead(place) }

// A herd that's bolting pays no heed to its lead.
pub fn Herd.is_following_lead(self) -> Bool { @lead is not none and @fright == 0 }

// It happens once a second.
fn Herd.think(edit self, dens: [Vec2], edit dice: Dice) {
  if @antelope.size < most and @fright == 0 and dice.chance(1 / seconds_per_calf) {
    @antelope.push(Antelope(@at, calf_size, edit dice))
  }

  // It shies away from dens, and turns back at the edge of the plain.
  var unease = plain.inside(@at + @heading * 15) - (@at + @heading * 15)
  for den in dens {
    away = @at - den
    if away.length_squared() < 15 * 15 { unease += away.normalize_or_zero() * (15 - away.length()) }
  }

  // Dens and hunters push it outward, so without a pull the other way it would end up at the edge.
  homeward = @pasture - @at
  unease += homeward.normalize_or_zero() * clamp((homeward.length() - pasture_radius) * 0.4, 0, 6)

  // It will ford the river, but doesn't linger there.
  is_wading = plain.from_river(@at) < 9
  if is_wading { unease += vec2(0, @heading.y.sign() * 5) }

  @heading = (@heading + dice.within(0.5) + unease * 0.15).normalize() else @heading
  if unease.length() > 2.5 or is_wading {
    @pace = 1.8
  } else if dice.chance(0.3) {
    @pace = if dice.chance(0.5) { 0 } else { 1 }
  }
}

fn Antelope.keep_up(edit self, herd_at: Vec2, seconds: F32) {
  @body.head_for(herd_at + @slot, 14 + @seed * 4, seconds)
  @grazing = ease(@grazing, if @body.speed() < @seed * 0.7 - 0.1 { 1 } else { 0 }, 3, seconds)
  @size = saturate(@size + seconds / 60)
}

pub fn Herd.scare(edit self, hunter_at: Vec2) {
  @fright = 2
  @lead = none
  @heading = (@heading + (@at - hunter_at).normalize_or_zero()).normalize() else @heading
}

pub fn Herd.can_spare_one(self) -> Bool { @antelope.size > fewest }

// Takes out the antelope that's nearest to a hunter, if the herd can spare one.
pub fn Herd.lose_one(edit self, hunter_at: Vec2) -> Carcass? {
  claim (result is none) == (old @antelope.size == fewest)
  claim @antelope.size == old @antelope.size - (if result is none { 0 } else { 1 })

  if not @can_spare_one() { return none }
  var hindmost = 0
  for k, one in @antelope {
    if one.body.is_near(hunter_at, (@antelope[hindmost].body.at - hunter_at).length()) {
      hindmost = k
    }
  }

  Carcass(@antelope.swap_remove(hindmost))
}

// The position in the list of the nearest herd that `is_wanted`.
pub fn nearest(herds: [Herd], to: Vec2, is_wanted: fn(Herd) -> Bool) -> Size? {
  var found: Size? = none, least = F32.infinity()
  for k, herd in herds {
    distance = (herd.at - to).length_squared()
    if distance < least and is_wanted(herd) { (found, least) = (k, distance) }
  }

  found
}
