// A record of every rally that has closed since the viewer arrived. It reads the world, and has no
// way to change it.
import ../rules/council { Rank }
import ../sim/event { Event, Verdict }
import ../sim/sky
import ../sim/world { World }
import ./diary { Diary, Occasion }
import ./score { Row, Score }

// `rows` has one for each grown rank from the top, and `diaries` one for each pack.
pub type Notebook { pub readonly rows: [Row; 4] = [Row {}; 4], pub readonly diaries: List<Diary> }

pub fn Notebook.new(packs: Size) -> Notebook { Notebook { diaries: List.filled(packs, Diary()) } }

// `events` are from the step that the world has just taken.
pub fn Notebook.watch(edit self, world: World, events: [Event?]) {
  for k, event in events {
    match event {
      none => {}
      some(:came_home(meal)) => @diaries[k].end_hunt(meal)
      some(:closed(verdict)) => {
        den = world.packs[k].den.at
        @record(k, verdict, Occasion {
          day: sky.day(world.time, den),
          period: world.sky().period(den),
          is_nudged: false,
        })
      }
    }
  }
}

fn Notebook.record(edit self, pack: Size, verdict: Verdict, occasion: Occasion) {
  edit row = @rows[Int(verdict.rank)]
  edit cell = if occasion.is_nudged { row.nudged } else { row.left_alone }
  cell.add(verdict.is_carried)
  @diaries[pack].add(verdict, occasion)
}

// The table's last row, for all of the ranks together.
pub fn Notebook.all(self) -> Row {
  Row { left_alone: @column(row => row.left_alone), nudged: @column(row => row.nudged) }
}

fn Notebook.column(self, cell: pure fn(Row) -> Score) -> Score {
  Score { carried: @rows.sum(row => cell(row).carried), closed: @rows.sum(row => cell(row).closed) }
}
