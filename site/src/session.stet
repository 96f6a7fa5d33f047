// One viewer's visit: the world, their notebook, the pack that they're watching, and what they do.
import shading { Camera2d, Vec2 }
import ./art/clouds
import ./camera { Camera }
import ./notebook/notebook { Notebook, carried_in, closed_in, has_noted }
import ./report { DogTag, PackReport }
import ./rules/council { DogId }
import ./sim/event { Event, has_closed, is_told }
import ./sim/pack { Pack }
import ./sim/world { World }
import ./taps { Aim }
import ./words
import ./sim/rally

pub type Touch = tickle(Aim) | soothe(Aim) | drag(Drag) | find_rally

// The parts of moving a cloud or a herd. `take_hold` is where a press began, with the part of the
// picture that was then on the screen.
pub type Drag = take_hold(at: Vec2, seen: Camera2d) | pull_cloud(Vec2) | lead_herd(Vec2) | let_go

const seed = 121

// With this luck, the first pack calls a rally moments after the viewer arrives.
const luck = 64

pub type Session {
  pub world: World,
  pub readonly notebook: Notebook,
  pub readonly watched: Size = 0,
}
  claim every method except [step] {
    @notebook.rows == old @notebook.rows and @notebook.diaries == old @notebook.diaries
  }

// An entry is only still out if it's the newest, and its pack is away on that very rally. So the
// meal that it gets is from its own hunt.
spec fn are_hunts_matched(session: Session) -> Bool {
  session.notebook.diaries.size == session.world.packs.size
    and every k, diary in session.notebook.diaries {
      every at, entry in diary.entries {
        if entry.sequel is :still_out {
          at == 0
            and session.world.packs[k].council.stage is :away(sent_by, _)
            and sent_by == entry.verdict.rally
        }
      }
    }
}

pub fn Session.new() -> Session {
  claim are_hunts_matched(result) and result.notebook.diaries.all(diary => diary.total.closed == 0)

  world = World(seed, luck: luck)
  Session { notebook: Notebook(world.packs.size), world }
}

pub fn Session.step(edit self, seconds: F32) {
  claim if are_hunts_matched(old self) { are_hunts_matched(self) }

  // Each diary notes just what happened to its own pack.
  claim every k, pack in @world.packs {
    any event: Event? {
      is_told(event, (old @world.packs)[k], pack)
        and has_noted(@notebook.diaries[k], (old @notebook.diaries)[k], event)
    }
  }

  // Each rally that closes is counted once, under its proposer's rank, and as carried exactly when
  // its pack left.
  claim every at, row in @notebook.rows {
    packs = range_list(0, @world.packs.size)
    closed_in(row)
        == closed_in((old @notebook.rows)[at]) + packs.count(
          k => has_closed((old @world.packs)[k], @world.packs[k])
            and is_called_by((old @world.packs)[k], at)
        )
      and carried_in(row)
        == carried_in((old @notebook.rows)[at]) + packs.count(
          k => @world.packs[k].council.stage is :away(_, _)
            and is_called_by((old @world.packs)[k], at)
        )
  }

  events = @world.step(seconds)
  @notebook.watch(@world, events)
}

spec fn is_called_by(pack: Pack, rank: Int) -> Bool {
  pack.council.stage is :rallying(open) and Int(pack.council.members[open.proposer].rank) == rank
}

// Returns what there is to say about it, if anything.
pub fn Session.apply(edit self, touch: Touch) -> Text? {
  claim if are_hunts_matched(old self) { are_hunts_matched(self) }

  // Nothing alters the time that a rally has left but a tickle of one of its pack's grown dogs.
  claim every k, pack in old @world.packs {
    identical(@world.packs[k].timing, pack.timing)
      or any World.tickle(_, address) returned _ {
        address.pack == k and not pack.is_pup(address.dog)
      }
  }

  match touch {
    :tickle(aim) => @tickle(aim)
    :soothe(aim) => @soothe(aim)
    :drag(part) => {
      @drag(part)
      none
    }
    :find_rally => @find_rally()
  }
}

fn Session.tickle(edit self, aim: Aim) -> Text {
  address = aim.pick_dog(@world) else return words.no_dog_to_tickle
  @watched = address.pack
  @notebook.note_touch(@world, address)
  outcome = @world.tickle(address)
  words.tickle_remark(@world.packs[address.pack], address, outcome)
}

fn Session.soothe(edit self, aim: Aim) -> Text {
  address = aim.pick_dog(@world) else return words.no_dog_to_soothe
  @watched = address.pack
  soothing = @world.soothe(address)
  if soothing.is_asleep() { @notebook.note_touch(@world, address) }
  words.soothing_remark(@world.packs[address.pack], address, soothing)
}

fn Session.drag(edit self, part: Drag) {
  match part {
    :take_hold(at, seen) =>
      @world.take_hold(at, pressed_cloud: clouds.top_over(@world.clouds, at, seen))
    :pull_cloud(to) => @world.pull_cloud(to)
    :lead_herd(to) => @world.lead_herd(to)
    :let_go => @world.let_go()
  }

  // What the viewer has just taken may be at a den already, and gone again after one step.
  @notebook.note_shade_and_prey(@world)
}

// Turns to the nearest other pack whose rally has most of its time still to run.
fn Session.find_rally(edit self) -> Text? {
  here = @world.packs[@watched].den.at
  fresh = @pack_numbers().filter(k => k != @watched and rally.has_just_begun(@world.packs[k]))
  @watched =
    fresh.min_by(k => (@world.packs[k].den.at - here).length()) else return words.no_rally_to_find
  none
}

// Once the watched pack is out of sight, the viewer's attention goes to the den in the middle.
pub fn Session.look_through(edit self, camera: Camera) {
  pack = @world.packs[@watched]
  if camera.shows(pack.den.at) or camera.shows(@focus()) { return }
  if pack.dogs.any(dog => camera.shows(dog.chest())) { return }
  middle = camera.middle()
  @watched = @pack_numbers().min_by(k => (@world.packs[k].den.at - middle).length()) else @watched
}

fn Session.pack_numbers(self) -> List<Size> { List.filled_by(@world.packs.size, k => k) }

// Where a camera should look to follow the watched pack.
pub fn Session.focus(self) -> Vec2 {
  pack = @world.packs[@watched]
  pack.hunt?.front else pack.den.at
}

pub fn Session.report(self) -> PackReport { PackReport.of(@world.packs[@watched], @watched) }

pub fn Session.dog_tags(self, is_picked: fn(DogId) -> Bool) -> List<DogTag> {
  report.dog_tags(@world.packs[@watched], @watched, is_picked)
}
