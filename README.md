# Voting by Sneeze

This web page lets you watch, and sway, how African wild dogs decide when to hunt. Some 270 packs
live on one plain. Every dog weighs its own hunger, heat and fatigue, and then calls a rally, joins
one or turns its back. A sneeze is a vote, and a rally with enough of them streams off after antelope
and brings meat home. A day lasts three minutes, with sleep at noon and a rush of rallies at dusk.

## Running it

You need Stet, and a browser with WebGPU.

    stet run      # serves the page at http://127.0.0.1:8080
    stet prove    # proves the claims
    stet test     # runs the tests, which takes 10 to 20 minutes and needs Chromium

To send a pack hunting, open the page in a window of about 1280 by 800.

1. Press `P` to pause as soon as the plain appears. Kagiso calls a rally after 2.8 seconds, so reload
   if you're too late. The card shows the Marula Bend pack, and Tickle is already chosen.
2. Press the tiles of Farai, Kagiso and Sefu on the card. These remarks appear in turn:

       Farai the alpha calls a rally, and needs 3 votes.
       Kagiso sneezes, and that's a vote.
       Sefu sneezes, and that's a vote.

   The card now says "3 votes, and 3 were enough".
3. Press `P` again. Three seconds later, the card says "9 hunters are after the antelope." There may
   be 7 or 8, depending on the instant that you paused. The card's **Follow** takes you along.

The keys `1` to `4` choose a tool. **Tickle** makes a dog sneeze, which wakes it, calls a rally or
casts a vote. **Shade** brings a cloud to a pack that's too hot to stir. **Antelope** leads a herd
past a den, to tempt a pack that isn't hungry. **Soothe** sends a dog to sleep, to leave a rally short
of its vote. Drag to roam, and scroll or pinch to zoom. `N` opens the **Notebook**, which records the
rallies, and `?` lists the keys.

## What's proved

These rules hold whatever the dogs or the viewer do. The proofs stop short of the screen.

### Votes

- A rally opens only when a dog that's awake and grown proposes one to a resting pack, and that dog is
  its proposer. The rally keeps every vote until it closes.
- When it closes, the pack leaves if the count has reached the threshold for its proposer's rank, and
  there's no other way for it to go. A more senior dog always needs fewer votes, and no rank changes.
- A sneeze is counted exactly when a rally is open and the dog is awake, grown and not yet counted.
  Nothing else adds a vote.
- No touch alters the time that a rally has left, but a tickle of one of its pack's grown dogs. One
  that wakes that dog or casts its vote leaves at least four seconds, if the rally is still short.
- A pack that leaves always has a hunter, and pups never hunt. While it's away, a grown dog is awake
  and not hunting, to mind the pups.

### Soothing

- Only the viewer can soothe a dog. Any dog can be soothed but a hunter, a voter in the open rally or
  the only babysitter that's awake, and a refusal leaves the pack as it was.
- A soothed dog sleeps for 20 seconds of its pack's clock, which start afresh if it's soothed again.
  It's never woken to babysit. Only a tickle or a mouthful ends that sooner, and either one wakes it.

### Food and herds

- A pack's only new food is the meat of a carcass. Each carcass is used once, and leaves one antelope
  fewer on the plain. A kill takes one antelope from a herd, and never from a herd of three.
- No belly ever holds more than 30 mouthfuls, and dogs at home are only fed until they aren't hungry.
  A pack's room is what each hunter lacks of 30, plus what each dog at home lacks of not being hungry.
- The haul is all of a carcass's meat, or the pack's room if that's less, so it can always be served.
  The rest stays at the kill, and nobody ever eats it.
- Only hunters carry meat, and no dog joins or leaves a hunt partway. Nobody is fed until all of them
  are back at the den, and their hunt can't end until they're back and it has all been served.
- No grown dog is served while a pup is hungry, and no hunter while a dog at home is. A hunter only
  feeds another hunter when its own belly holds 30.
- Each mouthful that's served comes out of a hunter's load. A haul's shares are exactly what the pups,
  the hunters and the other grown dogs were served and what's still carried, and they add up to it.
- All the food that a pack has had is in a belly, in a load or digested, and only digestion takes it
  out of a belly.
- While a led herd is more than two meters short, only a fright or another lead ends its lead.

### How a dog is described

- A dog is "soothed" exactly while it has some of its 20 seconds left, and "asleep" whenever else it
  sleeps.
- When a dog is given a reason for holding back, that's "not hungry" if it has ten mouthfuls or more.
  Otherwise it's "too hot" or "too tired" for the taller of those two bars, if that's at 30% or more,
  and heat wins a tie. Otherwise it's "not keen".

### The notebook

- Each rally that closes after the viewer arrives is counted exactly once, seen or not, in the row of
  its proposer's rank and in its pack's total. It counts as carried exactly when its pack left.
- The packs' totals add up to the table's, and a percentage is the nearest whole one, halves up.
- A pack's diary has its latest eight rallies, newest first, and a finished entry never changes.
- An entry has its rally's proposer, and exactly its votes, in order. For a failed rally, it's only
  tested that a vote at the very last moment is listed, and that no vote is made up.
- A carried rally's entry says "Still out", and only while its pack is away on that rally. When the
  hunt ends, the entry gets the shares of the pack's latest haul, or "Came back with nothing".

### What the proofs rest on

Each [pack](site/src/sim/pack.stet) has a [council](site/src/rules/council.stet) and a
[larder](site/src/rules/larder.stet), which other code can only change through the pack's methods. A
pack can't be copied, and only a new world gets new councils, larders or herds. Only a
[step of a visit](site/src/session.stet) can close a rally or end a hunt once the viewer has arrived.
[routes.stet](site/src/routes.stet) has the claims about which code may call what. The proofs cover any
method that's later added to a pack, a council or a larder, but two kinds of new code could get around
them, so add neither:

- A plain function in pack.stet could overwrite a pack's fields, itself or through one in rules/.
- Code outside `life.step` could make up a carcass and put it in a pack's hunt.

A few things are checked as the page runs, and would stop it: that a dog belongs to the pack, that
there's a dog to babysit and it isn't a pup, that no dog begins with more than 30 mouthfuls, that a
carcass goes to a pack whose hunters are out and carry nothing yet, that a herd has from three to
eight antelope, and that the notebook has a diary for each pack.

## What's only tested

### The dogs

- An alpha needs 3 votes, an elder 4, an adult 6 and a yearling 8. A dog is hungry below ten
  mouthfuls, a hunter is back once it's within nine meters of the den, and a grown antelope is 135
  mouthfuls, give or take a fifth.
- Moods, shade and antelope decide which dogs hold back. Each dog feels the heat of the place where it
  is, and the hungriest pup eats first.
- The dogs do what their council says. Each rally closes on time, and each hunt ends. Only hunters
  leave the den, they run there and back, and a carcass is one that they ran down.
- Hunters keep to the herd that they chose while it can spare an antelope, and give up after a
  25-second chase, however near they are. So a hunt may bring nothing, and leading the prey away may
  foil it.
- The herds stay spread over the plain, wherever they're chased or led.

### The tools

- With Tickle or Soothe, a tap or Enter on any part of a dog picks that dog, or the front one where
  they overlap, and turns the card to its pack. The meat in its mouth counts, but its Z, its shadow and
  legs that are under water don't. Trees, antelope and clouds never catch the tap. One that's on no dog
  picks the nearest within reach.
- A tile soothes its dog while Soothe is chosen, and tickles it with any other tool.
- A soothed dog lies down where it is, without a sneeze. Its seconds are the plain's, so they follow
  Pause and Hurry, and afterward it's an ordinary sleeper. The remark says why a dog refuses. Until a
  dog is soothed, every dog does just what it would if there were no such tool.
- A babysitter that's soothed hands the pups to another grown dog that's awake at home. If nobody else
  can mind them when a pack leaves, a voter stays behind, so as few as two dogs may hunt.
- With Shade, a press picks the cloud that it begins on, or the top one where they overlap, unless that
  cloud is more than half faded out at close zoom. Any other press picks the nearest shadow. The shadow
  comes to the pointer, and cools the dogs under it.
- With Antelope, the calm herd that's nearest to where the press begins comes, however far that is. It
  follows for 15 seconds, or until just after it arrives if those don't bring it within two meters, and
  then wanders back to its pasture. Only hunters frighten it.

### The notebook's columns and words

- The notebook only watches. Its table has the rallies carried of those closed, left alone or nudged.
- A rally is nudged if the viewer touched its pack while it was open, or in the 20 seconds of the
  plain's time before it opened. One touch can nudge two rallies. These are the touches:
  - Tickling a grown dog is one, whether it's asleep, awake or out hunting.
  - Soothing a grown dog is one, at the moment of the tap, unless the dog refuses.
  - A cloud that the viewer moved is one, until the wind takes it back, while the den's middle is
    within its shadow's radius, even in passing or at night.
  - A herd that's following the viewer's lead is one, within 14 meters of the den's middle. A herd
    that's bolting from hunters isn't following.
- The diary and the total are the watched pack's. An entry's day and period are the den's own at the
  close. The viewer arrives on day 1, and each dawn at that den begins another.
- An entry's meal is from its own hunt, which "Came back with nothing" if there was no kill. A hunt
  that was already out on arrival has no entry.

### The picture and the page

- A vote bursts like a dandelion and lights an arc of the rally's ring, and a morsel flies for each
  mouthful that's shared. A rally that falls short leaves its ring in the dust.
- Each grown rank has a color, which is beside its name in the tiles and the notebook. A failed
  rally's ring has soft dust of its proposer's color, with no outline, on the arcs that got a vote.
- The card shows what one pack's dogs are thinking, and its count or its shares. A haul's line ends
  with any meat that was left, and if all of it was, the news is that they were too full. The hunters'
  tiles say "sharing" while they're at the den with a haul.
- A tag follows the watched pack's proposer until its rally closes. Pointing at a tile, or giving it
  the focus, tags that dog too. Tags never catch a press, and one that would overlap a panel is hidden.
- The view zooms out until the plain just fills the window. It stays wholly on the plain, even as the
  window changes size.
- Up to 700 pixels wide or 520 high, the card starts without its tiles, and **Dogs** folds them out
  and away. They stay that way when the card changes pack. On a small phone that's on its side, the
  folded card keeps to the left of the den's middle.
- The open card and the notebook scroll if they must, and keep clear of the masthead, the toolbar, its
  remark and the zoom buttons. Up to 700 pixels wide, the open notebook takes the card's place.

Three quirks are left as they are: holding `H` turns Hurry on and off with each repeat, the card can
cover part of a den at the east edge, and a long pack name pushes Follow out of the card at 480 by 320.

[audit.tests](site/src/audit.tests) checks two packs after every step, from many seeds, and
[model.tests](site/src/notebook/model.tests) keeps a second, slow notebook through two days of random
touches. Thousands of taps are compared with what the shaders paint. The picture tests use a GPU
that's drawn in software, so the frame rate on a real one hasn't been measured. The shaders for
wading, panting and a falling antelope are only tested on the CPU.

## The code

It's all in site/src, and the page is app.stet and the files beside it.

- rules/ has the council and the larder, in whole numbers.
- sim/ moves the world on the CPU. Start at world.stet and life.stet. timing.stet says how long a
  rally and the lull after it last.
- art/ draws the world, beginning at scene.stet. It has no images, since shaders cut out each shape.
- notebook/ records the events that each step returns, and has its own panel.
- testing/ has the helpers that tests share. One that needs a module's private fields is in that
  module's own .tests file.

The picture tests pause the page, and use a twin of its world to know where to look. So a change to
the simulation usually needs new `luck` in session.stet, one that begins with a rally and leaves those
tests a clear view. The seed can stay. It also needs new checksums in session.tests, a new day's table
in notebook.tests, and new names and times in the example above and in the tests that follow a real
visit. If audit.tests fails, new luck won't help.

`stet needs` reports one opt-out, `markup.attribute_text`, which lets text go in an attribute that
HTML doesn't define. It comes from extra/data_table, which draws the notebook's table, and this
project's own code never calls it.

The page also uses Stet's look, icons, dialog, tooltips, shortcuts and gestures, and extra/zoomable's
zoom rules and buttons. It leaves these parts, which might have fitted:

- The `Zoomable` frame enlarges markup, and this canvas has to be drawn afresh at each scale.
- Toasts would pile up as the viewer tickles dog after dog, so one line says what each sneeze did.
- The card's dogs are a grid of buttons to press, and not a data table.
- A dialog or a sheet would be modal, and the plain has to keep working while the notebook is open.
- A floating panel or a tooltip stays in the window and above the page. A tag has to go off the edge
  with its dog, and hide from the panels.
