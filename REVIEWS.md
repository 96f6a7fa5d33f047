# Reviews

## 2027-01-09, at 4336c97

Two bugs, both in what the viewer's tools reach. None in the votes, the food, soothing or the
notebook's counts.

### Bugs

**1. A tap on a dog's nose often tickles or soothes its neighbor.**

- Input: in a 1280 by 800 window, pause at the opening. Drag from (300, 650) to (945, 77), and press
  Zoom in twice, which shows Ebony Pan at the closest zoom. Press `4`, and tap (640, 400) or
  (645, 398). Both are on the muzzle of Amara, the elder who lies awake with her head up, in front of
  the sleeping Pili.
- Right answer: "Amara settles down to sleep." She's the dog that's drawn under the pointer. SPEC.md
  has the viewer tickle a nose, and the hint is "Tap a dog to send it to sleep."
- What it did: "Pili sleeps on." With Tickle, the same tap gives "A sneeze in your sleep isn't a vote.
  But Pili is awake now." A tap on Amara's back does get Amara.
- It can open the wrong rally. Paused at the opening, with no drag or zoom, tickle (691, 406), which is
  the nose of Sefu the yearling. The remark is "Kagiso the elder calls a rally, and needs 4 votes."
  It should be Sefu's rally, which needs 8.
- It's common. At five moments of the first day, I tried each dog on the plain at points where the
  shader paints that dog and no other. Another dog was picked for 1,928 of 16,283 noses (12%), and for
  803 of 16,452 taps on the middle of the face (5%). Zooming in doesn't help. The two examples were
  seen in Chromium, and the counts are from `World.dog_near`.

**2. A herd that's led a long way turns back before it arrives.**

- Input: in a 1280 by 800 window, pause at the opening, and choose Show all and Antelope. Drag quickly
  from the calm herd at (141, 385) to (912, 397), at Marula Bend's den, 264 meters away. Let go, and
  unpause.
- Right answer: the herd reaches the den. README.md says that the herd "comes, and then wanders back
  to its pasture", with no limit on the distance.
- What it did: it stopped 69 meters short and turned for home, though no hunter scared it, and nothing
  said so. A herd led 315 meters stopped 120 short, and one led 90 meters arrived. The distances are
  from giving a `Session` the same touches.

### For the owner to decide

- **Touching only a pup can carry a rally that the notebook calls "left alone".** A tickle that wakes
  any sleeper, even a pup, gives a rally that's short at least four more seconds, which README.md
  doesn't mention. Soothe can now put that pup back to sleep, as often as the viewer likes. At the
  first noon, a yearling's rally at Jackalberry Hollow fails with 3 votes after 10 seconds. When I
  soothed and tickled one pup every three seconds, it stayed open for 166 seconds, and carried with 8
  votes on day 2. It wasn't marked as nudged. The tickets do say that a pup is no touch. Should waking
  one still hold a rally open?
- **Soothe can't take back a vote.** It refuses a voter, a hunter and the only babysitter awake, as
  README.md says, though the ticket names no exception. Each refusal that I checked told the truth.
- At 480 by 320 on a touch screen, a long name such as Camelthorn Pan pushes the edge of Follow out of
  the folded card. It fits at 568 by 320 and at 320 by 568.

### What else I tried

- Half an hour of the plain's time, with 31,941 soothings among random tickles, clouds and herds. Each
  soothed dog lay still for its 20 seconds unless it was tickled or fed, and its tile agreed with the
  remark.
- The proved rules, counted afresh through 5,132 rallies and 1,869 meals with random touches:
  thresholds, one vote each, no sleeping voter, a babysitter, bellies, shares and the table's total.
- An untouched hour. All 7,354 hunts made a kill, the longest took 66 seconds, and every pack hunted.
  With herds dragged about, 53 of 4,221 came back with nothing, which README.md allows.
- In Chromium: keys before anything has the focus, a soothing through Pause, Hurry and a lost GPU, 60
  random steps, and the card, the notebook and the help at phones' sizes. There's no real GPU here.
- Four slips in a scratch copy, all of which `stet prove` passed: a hunt that counts as having killed
  from its start, a failed rally's entry without the votes of its last step, every tile showing the
  first dog's state, and packs that live at twice the plain's pace. None is in the program, and I
  didn't run the tests on them. They show where README.md called too much proved.

## 2027-01-09, at ca6482b

This one looked where the last didn't: at the reasons on the tiles, the hunts that bring nothing, the
camera, the keys and the page's speed. It found three more bugs, each seen in Chromium. The code
hasn't changed, so the two above are still there.

### Bugs

**1. A hungry dog's tile says "not hungry".**

- Input: open the page in a 1280 by 800 window, touch nothing, and read Marula Bend's card after 112
  seconds, at dusk. A rally there has just failed.
- Right answer: Moyo's tile gives a reason that's true of Moyo, who holds 3 mouthfuls. README.md says
  that a dog is hungry below ten, and the ticket says that the tile tells the truth about the dog.
- What it did: the tile says "not hungry", beside a hunger bar that's 70% full. The bars for heat and
  fatigue are empty. Zuri's says the same with 5 mouthfuls.
- It's common. I read every tile's report once a second through the first day. Of the 50,122 that said
  "not hungry", 18,721 (37%) were of a dog with fewer than ten mouthfuls. In 1,208 the dog had four or
  fewer, and hunger was its tallest bar.
- It can point to the wrong tool. In 2,457 of the 50,122, the same dog without its heat would have
  been "keen to go", but README.md offers shade for a hot pack and antelope for one that isn't hungry.

**2. Hunters give up with prey in reach, once their herd has been led.**

- Input: in a 1280 by 800 window, pause at the opening, and choose Show all and Antelope. Drag from
  (674, 25) to (1170, 25), which leads the herd that Leadwood End's nine hunters are after. To watch
  them, press `4`, tap the hunter at (649, 58), who refuses, and press `F`. Zoom in, and unpause.
- Right answer: a kill. README.md says that a hunt makes one when there's prey within reach, and that
  hunters give up if no herd that can spare an antelope is within a 25-second run. Three such herds
  were within 30 meters of their den, and only one of them was led.
- What it did: they passed up the other two, and ran for 24 seconds until they were in among the led
  herd, which could still spare one. Then they turned for home, with "The antelope got away."
- I gave a `Session` 35 such drags, of up to 170 meters, in the first ten seconds. Eleven of the hunts
  brought nothing, and ten of those gave up within ten meters of a herd that could spare one.
- The last review took empty hunts like these to be allowed. If leading the prey away is meant to foil
  a hunt, it's README.md that's wrong.

**3. Turning a phone leaves the view partly off the plain, with Show all disabled.**

- Input: at 390 by 844, press Show all on arrival, and then turn the phone to 844 by 390.
- Right answer: the plain fills the window, as README.md says that it does when zoomed all the way out.
- What it did: the plain ends 637 pixels across. The last quarter of the screen is ground with no
  dens, trees or animals, and the plain's western quarter is out of sight. Show all and Zoom out are
  both disabled. It stays so until the viewer moves the view, and then a drag of 10 pixels to the left
  makes the picture jump 207 to the right.

### For the owner to decide

- Holding `H` down turns Hurry on and off with each repeat of the key, so where it ends is luck.
- A den at the east edge can't be dragged clear of the card at the opening zoom. At 1280 by 800, the
  card covers Aloe Grove's northeast quarter, even with the view as far east as it goes.

### What else I tried

- The built site in Chromium, on the real clock, with the GPU's draw calls stubbed out, since there's
  no real GPU here. It was ready in 1.6 seconds, and ran at 56 to 60 frames a second, even with Hurry,
  Show all and the notebook. With those and Follow, between 400 presses of Find a rally, it ran at 36
  to 48. Its heap went from 6 to 8 MB in all.
- Three untouched hours of the plain, in Hurry's longer steps: 49,985 rallies, none marked as nudged,
  and 21,669 kills. The diary reached day 61, as it should.
- Find a rally, twelve times from noon on. It found an open rally each time, and one had just begun
  somewhere at every second of the first day.
- 300 taps of Antelope on dens. The herd came within nine meters in six seconds for 288 of them.
- A drag that ends over the card, a right click, keys while the help is open or a disabled button has
  the focus, the notebook at 568 by 320 and the tiles at 320 by 568. None went wrong.
