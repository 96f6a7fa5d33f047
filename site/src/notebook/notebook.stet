// A record of every rally that has closed since the viewer arrived. It reads the world, and has no
// way to change it.
import shading { Vec2 }
import ../rules/council { Rank }
import ../sim/event { Event, Verdict }
import ../sim/sky
import ../sim/world { DogAddress, World }
import ./diary { Diary, Occasion, has_added, has_ended_hunt }
import ./score { Row, Score }
import ./touches { Touches }

// `rows` has one for each grown rank from the top, and the two lists have one for each pack.
pub type Notebook {
  pub readonly rows: [Row; 4] = [Row {}; 4],
  pub readonly diaries: List<Diary>,
  touches: List<Touches>,
}
  claim @touches.size == @diaries.size
  // The packs' totals add up to the table's.
  claim @diaries.sum(diary => diary.total.closed) == @rows.sum(closed_in)
  claim @diaries.sum(diary => diary.total.carried) == @rows.sum(carried_in)
  claim every method except [watch, record] { @rows == old @rows and @diaries == old @diaries }

pub spec fn closed_in(row: Row) -> Int { row.left_alone.closed + row.nudged.closed }

pub spec fn carried_in(row: Row) -> Int { row.left_alone.carried + row.nudged.carried }

pub fn Notebook.new(packs: Size) -> Notebook {
  Notebook { diaries: List.filled(packs, Diary()), touches: List.filled(packs, Touches()) }
}

// The viewer has tickled or soothed this dog.
pub fn Notebook.note_touch(edit self, world: World, address: DogAddress) {
  if not world.packs[address.pack].is_pup(address.dog) { @touches[address.pack].add(world.time) }
}

// Notes the packs that are being touched by a cloud that the viewer moved, or a herd that they
// lead.
pub fn Notebook.note_shade_and_prey(edit self, world: World) {
  for cloud in world.clouds {
    if cloud.moored > 0 { @touch_dens(world, den => touches.is_under(den, cloud)) }
  }

  for herd in world.herds {
    if herd.is_following_lead() { @touch_dens(world, den => touches.is_near(den, herd)) }
  }
}

fn Notebook.touch_dens(edit self, world: World, is_touched: pure fn(Vec2) -> Bool) {
  for k, pack in world.packs {
    if is_touched(pack.den.at) { @touches[k].add(world.time) }
  }
}

// `events` are from the step that the world has just taken.
pub fn Notebook.watch(edit self, world: World, events: [Event?]) {
  require events.size == world.packs.size == @diaries.size
  claim @diaries.size == old @diaries.size
  claim every k, event in events { has_noted(@diaries[k], (old @diaries)[k], event) }
  claim every at, row in @rows {
    closed_in(row) == closed_in((old @rows)[at]) + events.count(event => closes(event, at))
      and carried_in(row) == carried_in((old @rows)[at]) + events.count(event => carries(event, at))
  }

  @note_shade_and_prey(world)
  for k, pack in world.packs {
    if pack.council.stage is :rallying(_) { @touches[k].see_rally(world.time) }
    match events[k] {
      none => {}
      some(:came_home(meal)) => @diaries[k].end_hunt(meal)
      some(:closed(verdict)) => {
        occasion = Occasion {
          day: sky.day(world.time, pack.den.at),
          period: world.sky().period(pack.den.at),
          is_nudged: @touches[k].close_rally(world.time),
        }

        @record(k, verdict, occasion)
      }
    }
  }
}

pub spec fn has_noted(after: Diary, before: Diary, event: Event?) -> Bool {
  match event {
    none => after == before
    some(:closed(verdict)) => has_added(after, before, verdict)
    some(:came_home(meal)) => has_ended_hunt(after, before, meal)
  }
}

pub spec fn closes(event: Event?, row: Int) -> Bool {
  event is some(:closed(verdict)) and Int(verdict.rank) == row
}

pub spec fn carries(event: Event?, row: Int) -> Bool {
  event is some(:closed(verdict)) and Int(verdict.rank) == row and verdict.is_carried
}

fn Notebook.record(edit self, pack: Size, verdict: Verdict, occasion: Occasion) {
  edit row = @rows[Int(verdict.rank)]
  edit cell = if occasion.is_nudged { row.nudged } else { row.left_alone }
  cell.add(verdict.is_carried)
  @diaries[pack].add(verdict, occasion)
}

// The table's last row, for all of the ranks together.
pub fn Notebook.all(self) -> Row {
  claim closed_in(result) == @diaries.sum(diary => diary.total.closed)
  claim carried_in(result) == @diaries.sum(diary => diary.total.carried)

  Row { left_alone: @column(row => row.left_alone), nudged: @column(row => row.nudged) }
}

fn Notebook.column(self, cell: pure fn(Row) -> Score) -> Score {
  Score { carried: @rows.sum(row => cell(row).carried), closed: @rows.sum(row => cell(row).closed) }
}
