// Sets scenes in the first pack, Marula Bend, which is on the card when the viewer arrives.
import ../session { Session, lone_visit }
import ../sim/dice { Dice }
import ../sim/marks { Marks }
import ../sim/pack { hold_bellies }
import ../sim/rally
import ../sim/world { DogAddress, change_first_pack }

pub const amara = 0
pub const farai = 1
pub const kagiso = 2
pub const pili = 3
pub const vusi = 4
pub const chipo = 5
pub const moyo = 7
pub const sefu = 8
pub const odi = 12

// The pack is by itself on the plain, and its dogs only sneeze when the test has them do so.
pub fn lone_pack() -> Session {
  var session = lone_visit()
  change_first_pack(edit session.world, (edit pack) => {
    for edit dog in pack.dogs { dog.mood.temptation = 0 }
  })

  session
}

// These two return the remark.
pub fn tickle(edit session: Session, dog: Size) -> Text? {
  session.apply(:tickle(:tile(DogAddress { pack: 0, dog })))
}

pub fn soothe(edit session: Session, dog: Size) -> Text? {
  session.apply(:soothe(:tile(DogAddress { pack: 0, dog })))
}

// It wakes as if by itself, so that's no touch.
pub fn wake(edit session: Session, dog: Size) {
  change_first_pack(edit session.world, (edit pack) => pack.wake(dog))
}

// Steps the world, with these bellies or else with no room in any, so that no dog wants to hunt.
pub fn step_fed(edit session: Session, seconds: F32 = 0.05, bellies: List<Size>? = none) {
  change_first_pack(
    edit session.world,
    (edit pack) => hold_bellies(edit pack, bellies else pack.dogs.map(_ => 30)),
  )
  session.step(seconds)
}

pub fn run_fed_for(edit session: Session, seconds: Int) {
  for _ in 0..seconds * 20 { step_fed(edit session) }
}

// The first of these dogs proposes and the rest sneeze, all without a touch from the viewer.
pub fn open_rally(edit session: Session, dogs: [Size]) {
  var marks = Marks {}, dice = Dice(1)
  change_first_pack(edit session.world, (edit pack) => {
    for dog in dogs { pack.wake(dog) }
    expect rally.propose(edit pack, dogs[0], edit marks, edit dice)
    for dog in dogs[1..] { _ = rally.sneeze(edit pack, dog, edit marks) }
  })
}

pub fn finish_rally(edit session: Session) {
  expect session.world.packs[0].council.stage is :rallying(_)
  before = copy session.notebook.diaries[0]
  while session.world.packs[0].council.stage is :rallying(_) {
    expect session.notebook.diaries[0] == before
    step_fed(edit session)
  }
}
