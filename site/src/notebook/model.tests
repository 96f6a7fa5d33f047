// A second notebook, kept the slow way from README.md's rules. It knows nothing of a step's events,
// and forgets no touch and no rally, so it catches the real one missing a rally, counting it in the
// wrong column or giving it another hunt's meal.
import ../rules/council { Rank, Stage }
import ../session { Session }
import ../sim/dice { Dice }
import ../sim/pack { Pack }
import ../sim/world { DogAddress, World }
import ../testing/visits { meddle }
import ./score { Row, Score }

// `voters` are those that were seen while it was open, and `meat` is all that its hunt killed.
data Seen {
  rank: Rank,
  voters: List<Size>,
  has_left: Bool,
  is_nudged: Bool,
  meat: Int? = none,
  is_home: Bool = false,
}

data Onlooker { stage: Stage, opened: F64, touches: List<F64> = [], rallies: List<Seen> = [] }

fn is_touched(world: World, pack: Pack) -> Bool {
  world.clouds.any(cloud => cloud.moored > 0 and (cloud.at - pack.den.at).length() < cloud.radius)
    or world.herds.any(
      herd => herd.lead is not none and herd.fright == 0 and (herd.at - pack.den.at).length() <= 14
    )
}

fn Onlooker.look(edit self, world: World, pack: Pack) {
  if is_touched(world, pack) { @touches.push(world.time) }
  (was, now) = (replace(edit @stage, pack.council.stage), pack.council.stage)
  if was is not :rallying(_) and now is :rallying(_) { @opened = world.time }
  if was is :rallying(open) and now is not :rallying(_) {
    @rallies.insert(0, Seen {
      rank: pack.council.members[open.proposer].rank,
      voters: open.voters,
      has_left: pack.hunt is not none,
      is_nudged: @touches.any(time => time >= @opened - 20.0),
    })
  }

  if @rallies.is_empty() { return }
  if pack.hunt?.has_killed == true { @rallies[0].meat = pack.larder.haul + pack.larder.left }
  if was is :away(_, _) and now is :resting { @rallies[0].is_home = true }
}

fn score(rallies: [Seen]) -> Score {
  Score { carried: rallies.count(seen => seen.has_left), closed: rallies.size }
}

fn row(rallies: [Seen]) -> Row {
  Row {
    left_alone: score(rallies.filter(seen => not seen.is_nudged)),
    nudged: score(rallies.filter(seen => seen.is_nudged)),
  }
}

fn expect_same(session: Session, onlookers: [Onlooker]) {
  all = onlookers.flat_map(onlooker => onlooker.rallies)
  expect session.notebook.all() == row(all)
  for at, rank in [Rank.alpha, :elder, :adult, :yearling] {
    expect session.notebook.rows[at] == row(all.filter(seen => seen.rank == rank))
  }

  for k, diary in session.notebook.diaries {
    rallies = onlookers[k].rallies
    expect diary.total == score(rallies) and diary.entries.size == min(rallies.size, 8)
    for at, entry in diary.entries {
      seen = rallies[at]
      expect entry.verdict.rank == seen.rank and entry.occasion.is_nudged == seen.is_nudged

      // A dog may still vote in the step that closes a rally. audit.tests counts those.
      expect entry.verdict.rally.voters[..seen.voters.size] == seen.voters
      match entry.sequel {
        :stayed => expect not seen.has_left
        :still_out => expect seen.has_left and not seen.is_home
        :came_home(meal) =>
          expect seen.is_home and meal.map(shares => Int(shares.haul + shares.left)) == seen.meat
      }
    }
  }
}

// Returns the pack, if the dog is grown and went to sleep.
fn soothe_any(edit session: Session, edit dice: Dice) -> Size? {
  k = dice.roll(0, session.world.packs.size - 1)
  dog = dice.roll(0, session.world.packs[k].dogs.size - 1)
  _ = session.apply(:soothe(:tile(DogAddress { pack: k, dog })))
  member = session.world.packs[k].council.members[dog]
  if member.rank is not :pup and member.state is :asleep { k } else { none }
}

test "through two days of meddling, the notebook agrees with an onlooker of every pack" {
  set_time_limit(5m)
  var session = Session(), dice = Dice(5)
  var onlookers = session.world.packs.map(pack => Onlooker {
    stage: pack.council.stage,
    opened: session.world.time,
  })

  for step in 0..360 * 5 {
    if step % 5 == 0 {
      for address in meddle(edit session, edit dice) {
        rank = session.world.packs[address.pack].council.members[address.dog].rank
        if rank is not :pup { onlookers[address.pack].touches.push(session.world.time) }
      }

      if soothe_any(edit session, edit dice) is some(k) {
        onlookers[k].touches.push(session.world.time)
      }

      for k, edit onlooker in onlookers { onlooker.look(session.world, session.world.packs[k]) }
    }

    session.step(0.2)
    for k, edit onlooker in onlookers { onlooker.look(session.world, session.world.packs[k]) }
    if step % 25 == 24 { expect_same(session, onlookers) }
  }

  expect session.notebook.rows.all(row => row.left_alone.carried > 10 and row.nudged.carried > 10)
  expect session.notebook.diaries.any(diary => diary.total.closed > 8)
}
