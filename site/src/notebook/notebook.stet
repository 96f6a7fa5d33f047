// A record of every rally that has closed since the viewer arrived. It reads the world, and has no
// way to change it.
import shading { Vec2 }
import ../sim/event { Event, Verdict }
import ../sim/sky
import ../sim/world { DogAddress, World }
import ./diary { Diary, Occasion }
import ./score { Row, Score }
import ./touches { Touches }

// `rows` has one for each grown rank from the top, and the two lists have one for each pack.
pub type Notebook {
  pub readonly rows: [Row; 4] = [Row {}; 4],
  pub readonly diaries: List<Diary>,
  touches: List<Touches>,
}

pub fn Notebook.new(packs: Size) -> Notebook {
  Notebook { diaries: List.filled(packs, Diary()), touches: List.filled(packs, Touches()) }
}

pub fn Notebook.note_tickle(edit self, world: World, address: DogAddress) {
  if not world.packs[address.pack].is_pup(address.dog) { @touches[address.pack].add(world.time) }
}

// Notes the packs that are being touched by a cloud that the viewer moved, or a herd that they
// lead.
pub fn Notebook.note_shade_and_prey(edit self, world: World) {
  for cloud in world.clouds {
    if cloud.moored > 0 { @touch_dens(world, den => touches.is_under(den, cloud)) }
  }

  for herd in world.herds {
    if herd.is_following_lead() { @touch_dens(world, den => touches.is_near(den, herd)) }
  }
}

fn Notebook.touch_dens(edit self, world: World, is_touched: pure fn(Vec2) -> Bool) {
  for k, pack in world.packs {
    if is_touched(pack.den.at) { @touches[k].add(world.time) }
  }
}

// `events` are from the step that the world has just taken.
pub fn Notebook.watch(edit self, world: World, events: [Event?]) {
  @note_shade_and_prey(world)
  for k, pack in world.packs {
    if pack.council.stage is :rallying(_) { @touches[k].see_rally(world.time) }
    match events[k] {
      none => {}
      some(:came_home(meal)) => @diaries[k].end_hunt(meal)
      some(:closed(verdict)) => {
        occasion = Occasion {
          day: sky.day(world.time, pack.den.at),
          period: world.sky().period(pack.den.at),
          is_nudged: @touches[k].close_rally(world.time),
        }

        @record(k, verdict, occasion)
      }
    }
  }
}

fn Notebook.record(edit self, pack: Size, verdict: Verdict, occasion: Occasion) {
  edit row = @rows[Int(verdict.rank)]
  edit cell = if occasion.is_nudged { row.nudged } else { row.left_alone }
  cell.add(verdict.is_carried)
  @diaries[pack].add(verdict, occasion)
}

// The table's last row, for all of the ranks together.
pub fn Notebook.all(self) -> Row {
  Row { left_alone: @column(row => row.left_alone), nudged: @column(row => row.nudged) }
}

fn Notebook.column(self, cell: pure fn(Row) -> Score) -> Score {
  Score { carried: @rows.sum(row => cell(row).carried), closed: @rows.sum(row => cell(row).closed) }
}
