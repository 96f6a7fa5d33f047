// A pack that has voted to leave streams away after a herd, and comes back with what it catches.
import math { tau }
import shading { Vec2, direction, sin }
import ../rules/council { DogId }
import ./carcass { Carcass }
import ./dice { Dice }
import ./herd { Herd }
import ./marks { Dust, Marks }
import ./meal
import ./pack { Pack }
import ./plain
import ./timing { thought_seconds }

const chasing_speed: F32 = 8
const homeward_speed: F32 = 6.5
const longest_chase_seconds: F32 = 25
pub const kill_seconds: F32 = 3.5

// `pressure` is the seconds that the herd has been running for.
pub type Phase = chasing(herd: Size, pressure: F32) | killing(Carcass) | returning | sharing

// The hunters run in file behind `front`. `age` is the seconds since this phase began.
pub data Hunt {
  phase: Phase,
  front: Vec2,
  hunters: List<DogId>,
  age: F32 = 0,
  has_killed: Bool = false,
}

pub spec fn Hunt.carcasses(self) -> Int {
  if @phase is :killing(_) { 1 } else { 0 }
}

// The proposer leads the way.
pub fn Hunt.new(pack: Pack, herds: [Herd]) -> Hunt {
  phase = choose_quarry(herds, pack.den.at)
  Hunt { phase, front: pack.meeting_place, hunters: pack.hunters() }
}

// The hunters go after the nearest herd that can spare an antelope, or home if there's none.
fn choose_quarry(herds: [Herd], from: Vec2) -> Phase {
  quarry = herd.nearest(herds, from, herd => herd.can_spare_one())
  quarry.map(k => Phase.chasing(k, 0)) else :returning
}

fn Hunt.begin(edit self, take phase: Phase) {
  @phase = phase
  @age = 0
}

// Returns whether the hunters have been back for long enough to lie down.
pub fn Hunt.think(
  edit self,
  edit pack: Pack,
  edit herds: [Herd],
  edit marks: Marks,
  edit dice: Dice,
) -> Bool {
  // Each antelope is in a herd, being killed or butchered, and only in one of those.
  claim herds.sum(herd => herd.antelope.size) + @carcasses() + Carcass.butcher.calls.size
    == old (herds.sum(herd => herd.antelope.size) + @carcasses())
  claim identical(pack.hunt, old pack.hunt)

  @raise_dust(pack, edit marks, edit dice)
  match @phase {
    :chasing(k, pressure) => @chase(edit herds, k, pressure)
    :killing(_) => if @age > kill_seconds { @carry_home(edit pack, edit dice) }
    :returning => if pack.are_hunters_home() { @begin(:sharing) }
    :sharing => {
      meal.think(edit pack, @hunters, edit marks, edit dice)
      return @age > 2
    }
  }

  false
}

// Wild dogs run their prey down, and a larger party does it sooner.
fn Hunt.chase(edit self, edit herds: [Herd], k: Size, pressure: F32) {
  // Another pack may have taken the last antelope that this herd could spare.
  if not herds[k].can_spare_one() { return @begin(choose_quarry(herds, @front)) }

  edit quarry = herds[k]
  distance = (quarry.at - @front).length()
  if distance < 12 {
    quarry.scare(@front)
    @phase = :chasing(k, pressure + thought_seconds)
  }

  if pressure > 2.5 + 8 / F32(@hunters.size) and distance < 5 {
    @begin(:killing(quarry.lose_one(@front) else panic("the herd could spare one")))
  } else if @age > longest_chase_seconds {
    @begin(:returning)
  }
}

fn Hunt.carry_home(edit self, edit pack: Pack, edit dice: Dice) {
  require pack.larder.carried() == 0

  // The meat of the antelope that was caught is exactly the haul and what's left.
  claim before Carcass.butcher(carcass, _) {
    old @phase is :killing(caught) and identical(carcass.antelope, caught.antelope)
  }

  claim any Carcass.butcher(_, _) returned meat { pack.larder.haul + pack.larder.left == meat }
  claim Carcass.butcher.calls.size == 1

  :killing(prey) = replace(edit @phase, :returning) else panic("nothing was caught")
  pack.load(prey, edit dice)
  @has_killed = true
  @age = 0
}

fn Hunt.raise_dust(self, pack: Pack, edit marks: Marks, edit dice: Dice) {
  if @phase is :killing(prey) {
    for _ in 0..2 {
      marks.dust.push(Dust { at: prey.antelope.body.at + dice.within(1.6), size: 1.5 })
    }

    return
  }

  for position in [@hunters.size / 2, @hunters.size - 1] {
    runner = pack.dogs[@hunters[position]].body
    if runner.speed() > 3 {
      marks.dust.push(Dust { at: runner.at + dice.within(0.5), size: dice.between(0.8, 1.2) })
    }
  }
}

pub fn Hunt.move(edit self, edit pack: Pack, herds: [Herd], seconds: F32) {
  claim @carcasses() == old @carcasses()

  @age += seconds
  match edit @phase {
    :chasing(k, _) => @front = advance(@front, herds[k].at, chasing_speed, @age, seconds)
    :killing(prey) => {
      prey.stagger(seconds)
      @front = prey.antelope.body.at
    }
    :returning => @front = advance(@front, pack.den.at, homeward_speed, @age, seconds)
    :sharing => {}
  }

  for position, id in @hunters {
    pack.dogs[id].run_to(@goal(position, pack), chasing_speed + 2, seconds)
    if @phase is :killing(_) | :sharing { pack.dogs[id].face(@front, seconds) }
  }
}

// The file winds from side to side as it goes.
fn advance(from: Vec2, to: Vec2, speed: F32, age: F32, seconds: F32) -> Vec2 {
  way = to - from
  heading = way.normalize_or_zero().rotate(direction(sin(age * 1.1) * 0.5))
  plain.inside(from + heading * min(speed * seconds, way.length()))
}

// On the run, each dog follows the one in front. When they stop, they gather in a circle.
fn Hunt.goal(self, position: Size, pack: Pack) -> Vec2 {
  around = direction(F32(position) / F32(@hunters.size) * tau)
  if @phase is :killing(_) { return @front + around * 2.2 }
  if @phase is :sharing or (@phase is :returning and (@front - pack.den.at).length() < 1) {
    return pack.den.at + around * meal.circle_radius
  }

  if position == 0 { return @front }
  ahead = pack.dogs[@hunters[position - 1]].body
  side: F32 = if position % 2 == 0 { 0.08 } else { -0.08 }
  ahead.at + ahead.velocity * 0.14 + ahead.velocity.perpendicular() * side
}
