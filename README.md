# Voting by Sneeze

Some 270 packs of African wild dogs live on this plain, and each decides when to hunt by sneezing.
Every dog weighs its own hunger, heat and fatigue, and then calls a rally, joins one or turns its
back. A vote bursts like a dandelion and lights an arc of the rally's ring. A rally that falls short
leaves its ring in the dust, and one that carries streams off after antelope and brings meat home.
A day lasts three minutes, with sleep at noon and a rush of rallies at dusk.

- **Tickle** a dog to make it sneeze. That wakes a sleeper, calls a rally or casts a vote. A tickle
  that wakes a grown dog, or casts its vote, leaves a rally that's short of votes at least four
  seconds. Tickling a pup never gives a rally more time.
- A tap or Enter on any part of a dog picks that dog, or the one in front where they overlap. The meat
  in its mouth counts, but its Z, its shadow and legs that are under water don't. Trees, antelope and
  clouds never catch the tap. One that's on no dog picks the nearest within reach.
- **Move the shade** onto a pack that's too hot to stir. A press picks the cloud that it begins on, or
  the top one where they overlap, unless that cloud is more than half faded out at close zoom. Any
  other press picks the nearest shadow. The shadow comes to the pointer, and cools the dogs under it.
- **Lead antelope** past a den, to tempt a pack that isn't hungry. The calm herd that's nearest to
  where the press begins comes, however far that is, and then wanders back to its pasture. It follows
  for 15 seconds, or until just after it arrives if those don't bring it within two meters. Only a
  fright from hunters, or another lead, ends that sooner.
- **Soothe** a dog to send it to sleep, and leave a rally short of its vote.
- Drag to roam, and scroll or pinch to zoom out until the plain just fills the window. The view
  stays wholly on the plain, even as the window changes size. The card shows what one pack's dogs are
  thinking, and can follow their hunt. `?` lists the keys.
- The tile of a dog that's holding back says "not hungry" if it has ten mouthfuls or more. Otherwise it
  says "too hot" or "too tired" for the taller of those two bars, if that's at 30% or more, and heat
  wins a tie. Otherwise it says "not keen".
- Up to 700 pixels wide or 520 high, the card starts without its tiles, and **Dogs** folds them out
  and away. They stay that way when the card changes pack. The open card scrolls if it must, and
  keeps clear of the toolbar, its remark and the zoom buttons. On a small phone that's on its side,
  the folded card keeps to the left of the den's middle.
- Each grown rank has a color, which is beside its name in the tiles and the notebook. A failed
  rally's ring has soft dust of its proposer's color, with no outline, on the arcs that got a vote.
- A tag follows the watched pack's proposer until its rally closes. Pointing at a tile, or giving it
  the focus, tags that dog too. Tags never catch a press, and one that would overlap a panel is hidden.

It needs a browser with WebGPU.

    stet run      # serves it at http://127.0.0.1:8080
    stet prove    # proves the rules
    stet test     # runs the tests, some of them in Chromium

## Soothing

**Soothe**, or `4`, picks a dog as Tickle does, and turns the card to its pack. While it's chosen, a
tile soothes its dog, and with any other tool a tile tickles.

- The dog lies down where it is, without a sneeze, and sleeps for 20 of the plain's seconds. Only a
  tickle or a mouthful wakes it sooner. Its tile says "soothed" until then, and afterward it's an
  ordinary sleeper. Soothing a sleeper starts the 20 seconds afresh.
- Three kinds of dog can't be soothed, since the pack's rules need them awake, and the remark says
  why: a hunter until its hunt has ended, a dog that has voted in the open rally, and the only
  babysitter that's awake. If another grown dog is awake at home, that one minds the pups instead.
- A pack that leaves never wakes a soothed dog to babysit. If nobody else can, a voter stays behind,
  so as few as two dogs may hunt.
- Until a dog is soothed, every dog does just what it would if there were no such tool.

## The notebook

**Notebook**, or `N`, opens a record of every rally that has closed since the viewer arrived, seen or
not. It only watches. It scrolls if it must, and keeps clear of the masthead, the toolbar, its remark
and the zoom buttons. Up to 700 pixels wide, it takes the card's place while it's open.

- The table has the rallies carried of those closed, by the proposer's rank, left alone or nudged.
  Percentages round to the nearest, halves up.
- A rally is nudged if the viewer touched its pack while it was open, or in the 20 seconds of the
  plain's time before it opened. One touch can nudge two rallies. These are the touches:
  - A tickle of a grown dog, whether it's asleep, awake or out hunting.
  - Soothing a grown dog, at the moment of the tap. A tap that's refused changes nothing, so it's no
    touch.
  - The shadow of a cloud that the viewer moved, until the wind takes it back. It shades a den while
    the den's middle is within the shadow's radius, even in passing or at night.
  - A herd that's following the viewer's lead, within 14 meters of the den's middle. One that's
    bolting from hunters isn't following.
- The diary has the watched pack's total and its latest eight rallies, newest first, with their voters
  in the order counted. The day and period are the den's own at the close. The viewer arrives on
  day 1, and each dawn at that den begins another.
- A carried rally says "Still out" until its hunt ends. It then keeps that hunt's meal, or "Came back
  with nothing" if there was no kill. A rally that was open on arrival is counted, but a hunt that was
  already out has no entry.

## The rules, which are proved

Each [pack](site/src/sim/pack.stet) has a [council](site/src/rules/council.stet) and a
[larder](site/src/rules/larder.stet). Code outside those three files can only change them through
the pack's methods. It can't copy a pack, and only a new world gets new councils, larders or herds.
So these hold whatever the dogs or the viewer do. The proofs stop short of the screen: which dog a
tap reaches, and what the card, the tiles, the remarks and the notebook show, are only tested.

- A rally opens only when a dog that's awake and grown proposes one to a resting pack, and that dog is
  its proposer. The rally keeps every vote until it closes.
- When a rally closes, the council sends the pack out if the count has reached the threshold for its
  proposer's rank, and there's no other way for it to go. A more senior dog always needs fewer votes,
  and no dog's rank ever changes.
- Each dog counts once in a rally. A sneeze is counted exactly when a rally is open and the dog is
  awake, grown and not yet counted, so sleepers and pups don't vote. Nothing else adds a vote.
- No touch alters the time that a rally has left, but a tickle of one of its pack's grown dogs. One
  that wakes that dog or casts its vote leaves at least four seconds, if the rally is still short.
  It's only tested that the rally then closes on time.
- While a pack is away, a grown dog is awake and not hunting, to mind the pups. Pups never hunt.
  A pack that leaves always has a hunter.
- Only the viewer can soothe a dog. Any dog can be soothed but a hunter, a voter in the open rally or
  the only babysitter awake, and a refusal leaves the pack as it was.
- A soothed dog sleeps for 20 seconds, and is never woken to babysit. Only a tickle or a mouthful ends
  that sooner, and either one wakes it. The seconds are counted on its pack's clock, and it's only
  tested that this keeps time with the plain.
- A dog is described as "soothed" exactly while it has some of those seconds left, and as "asleep"
  whenever else it sleeps.
- No hungry dog is described as "not hungry". Whichever of the four reasons for holding back a dog is
  given, it's the one that its belly and its bars call for. Which dogs hold back is only tested.
- A pack's only new food is the meat of a carcass. Each carcass is used once, and leaves one antelope
  fewer on the plain. A kill takes one antelope from a herd, and never from a herd of three.
- While a led herd is more than two meters short, only a fright or another lead ends its lead. That it
  keeps coming, how fast, and that only hunters frighten it, are only tested.
- No belly ever holds more than 30 mouthfuls, and dogs at home are only fed until they aren't hungry.
- A pack's room is what each hunter lacks of 30, plus what each dog at home lacks of not being hungry.
  The haul is all of a carcass's meat, or the pack's room if that's less. The rest stays at the kill,
  and nobody ever eats it, so an antelope's meat is exactly the haul plus what's left.
- The pack always has room for the meat that's carried, so once the hunters are back, all of it can be
  served. A hunter only feeds another hunter when its own belly holds 30.
- Only hunters carry meat, and no dog joins or leaves a hunt partway. Nobody is fed until all of them
  are back at the den, and their hunt can't end until they're back and it has all been served.
- Each mouthful that's served comes out of the load that a hunter is carrying, and what's been served
  and what's still carried add up to the haul. All the food that a pack has had is in a belly, in a
  load or digested, and only digestion takes it out of a belly.
- No grown dog is served while a pup is hungry, and no hunter while a dog at home is.
- A haul's shares are exactly what the pups, the hunters and the other grown dogs were served, and
  what's still carried.

The proofs also cover any method that's later added to a pack, a council or a larder, and the compiler
lets only a pack's own methods propose, vote, leave, load, serve or come home. Two kinds of new code
could still get around them, so add neither:

- A plain function in pack.stet that overwrites a pack's fields, itself or through one in rules/.
- Code outside `life.step` that makes up a carcass and puts it in a pack's hunt.

These hold for the [notebook](site/src/notebook/notebook.stet), through every
[step of a visit](site/src/session.stet). Nothing else can close a rally or end a hunt.

- Each rally that closes is counted exactly once, in its proposer's row and in its pack's total, and
  as carried exactly when its pack left. Which of the two columns it goes in is only tested.
- The packs' totals add up to the table's, and a percentage is the nearest whole one, halves up.
- A diary has its pack's latest eight rallies, newest first, and a finished entry never changes.
- An entry has its rally's proposer, and exactly its votes, in order. For a failed rally, it's only
  tested that a vote at the very last moment is listed, and that no vote is made up.
- An entry is only "Still out" while its pack is away on that rally. When the hunt ends, the entry gets
  the shares of the pack's latest haul, or "Came back with nothing". Choosing between the two is only
  tested, so it isn't proved that the meal is from that very hunt.

A few things are checked as the page runs, and would stop it: that a dog belongs to the pack, that
there's a dog to babysit and it isn't a pup, that no dog begins with more than 30 mouthfuls, that a
carcass goes to a pack whose hunters are out and carry nothing yet, that a herd has from three to
eight antelope, and that the notebook has a diary for each pack.

## What's only tested

- The numbers. The thresholds are 3 for an alpha, 4 for an elder, 6 for an adult and 8 for a yearling.
  A dog is hungry below ten mouthfuls, a hunter is back once it's within nine meters of the den, and a
  grown antelope is 135 mouthfuls, give or take a fifth.
- That the dogs on the plain do what their council says. Only hunters leave the den, they run there
  and back, a carcass is one that they ran down, and each rally and each hunt ends.
- That hunters keep to the herd that they chose while it can spare an antelope, and give up after a
  25-second chase, however near they are. So a hunt may bring nothing, and leading the prey away may
  foil it.
- That the herds stay spread over the plain, wherever they're chased or led.
- That the viewer sees what happened: a dandelion for each vote, a ring for each failed rally, a
  morsel for each mouthful that's shared, and the right count and shares on the card. A haul's line
  ends with any meat that was left, and if all of it was, the news is that they were too full. The
  hunters' tiles say "sharing" while they're at the den with a haul.
- Which dog a tap tickles or soothes. Thousands of taps, on and around dogs, are compared with what
  the scene's shaders paint there.
- That a soothed dog lies still without a sneeze, and that its seconds follow Pause and Hurry. That an
  unused Soothe changes nothing is tested by a day's table from before there was one, and by the
  checksum below.
- Which rallies are nudged, an entry's day and period, and the notebook's words and bars.
- That the notebook only watches. Its methods can only read the world, and a test has a checksum of a
  day's rallies, with and without touches, from before there was one.
- The ranks' colors, the rings' soft arcs, the tags, and that the panels keep clear of each other, at phones' sizes and on
  each side of the layout's limits.
- That the view stays on the plain, through any mix of drags, zooms and changes of size.
- Which cloud or herd a press picks, and that a small screen's tiles can be reached.
- How moods, shade and antelope sway a pack, that each dog feels the heat of the place where it is,
  and that the hungriest pup eats first.
- The picture and the page. Tests look in the canvas for dens, dogs, antelope, dandelions, both kinds
  of ring, dust, meat, clouds and night. They read the card and the masthead, and drag, pinch and turn
  the wheel. They use a GPU that's drawn in software, so the frame rate on a real one hasn't been
  measured. The shaders for wading, panting and a falling antelope are only tested on the CPU.

[audit.tests](site/src/audit.tests) checks two packs after every step, from many seeds, and counts
their votes, kills, mouthfuls and seconds of soothing for itself. If it fails, new opening `luck` won't
help. Another test runs the whole plain for a day while it tickles dogs and drags clouds and herds at
random. [model.tests](site/src/notebook/model.tests) keeps a second, slow notebook through two days of
that, and soothes dogs too.

## The code

It's all in site/src. rules/ has the council and the larder, in whole numbers, and sim/pack.stet ties
them to the dogs. sim/ moves the world on the CPU, and world.stet and life.stet are the places to
start. art/ draws it, beginning at scene.stet, and has no images, since shaders cut each shape out of
a quad. notebook/ records the events that each step returns, and has its own panel. The page is
app.stet and the files beside it. The picture tests pause the page, and use a twin of its world to
know where to look. A change to the simulation changes that world, so it usually needs new `luck` in
session.stet: one that begins with a rally, and leaves those tests a clear view of what they look for.
The seed lays out the plain and its clouds, and can stay. It also needs new checksums in
session.tests, a new day's table in notebook.tests, and the opening rally's dogs in the tests of the
notebook's panel and of the tags.

The page uses Stet's look, icons, dialog, tooltips, shortcuts and gestures, extra/zoomable's zoom
rules and buttons, and extra/data_table for the notebook's table. It leaves these parts, which might
have fitted:

- The `Zoomable` frame enlarges markup, and this canvas has to be drawn afresh at each scale.
- Toasts would pile up as the viewer tickles dog after dog, so one line says what each sneeze did.
- The card's dogs are a grid of buttons to press, and not a data table.
- A dialog or a sheet would be modal, and the plain has to keep working while the notebook is open.
- A floating panel or a tooltip stays in the window and above the page. A tag has to go off the edge
  with its dog, and hide from the panels.
