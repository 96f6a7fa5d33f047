// Does to a session what the page and the viewer would.
import shading { Vec2 }
import ../camera { Camera }
import ../report { PackReport }
import ../session { Drag, Session }
import ../sim/dice { Dice }
import ../sim/plain
import ../sim/world { DogAddress }
import ./steps { usual_step }

pub fn run_for(edit session: Session, seconds: Int) {
  for _ in 0..seconds * 60 { session.step(usual_step) }
}

// The world's clock is at eight seconds when the viewer arrives.
pub fn since_arrival(session: Session) -> F64 { session.world.time - 8.0 }

// The news on a pack's card, without the count of sleepers.
fn news_of(session: Session, pack: Size) -> Text {
  news = PackReport.of(session.world.packs[pack], pack).news
  if news.starts_with("Resting, ") { "Resting" } else { news }
}

// Expects that a pack's news next turns to each of these, within a tenth of a second of its time.
pub fn expect_news(edit session: Session, pack: Size, turns: [(F64, Str)]) {
  for (time, news) in turns {
    before = news_of(session, pack)
    while news_of(session, pack) == before and since_arrival(session) < time + 1.0 {
      session.step(usual_step)
    }

    expect news_of(session, pack) == news
    expect since_arrival(session).is_near(time, 0.1)
  }
}

// Takes hold at a place, makes these moves, and lets go. With no `camera`, the view is of that
// place.
pub fn drag_tool(edit session: Session, from: Vec2, moves: [Drag], camera: Camera? = none) {
  _ = session.apply(:drag(:take_hold(from, (camera else Camera(from)).view())))
  for move in moves { _ = session.apply(:drag(move)) }
  _ = session.apply(:drag(:let_go))
}

// The viewer tickles a few dogs of one pack, and moves a cloud or a herd. It returns the dogs.
pub fn meddle(edit session: Session, edit dice: Dice) -> List<DogAddress> {
  pack = dice.roll(0, session.world.packs.size - 1)
  size = session.world.packs[pack].dogs.size
  tickled = List.filled_by(3, _ => DogAddress { pack, dog: dice.roll(0, size - 1) })
  for address in tickled { _ = session.apply(:tickle(:tile(address))) }

  place = plain.anywhere(edit dice)
  to = place + dice.within(40)
  move: Drag = if dice.chance(0.3) { :pull_cloud(to) } else { :lead_herd(to) }
  drag_tool(edit session, place, [move])
  tickled
}
