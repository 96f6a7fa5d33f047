# Reviews

## 2027-01-09, at 4336c97

Two bugs, both in what the viewer's tools reach. None in the votes, the food, soothing or the
notebook's counts.

### Bugs

**1. A tap on a dog's nose often tickles or soothes its neighbor.**

- Input: in a 1280 by 800 window, pause at the opening. Drag from (300, 650) to (945, 77), and press
  Zoom in twice, which shows Ebony Pan at the closest zoom. Press `4`, and tap (640, 400) or
  (645, 398). Both are on the muzzle of Amara, the elder who lies awake with her head up, in front of
  the sleeping Pili.
- Right answer: "Amara settles down to sleep." She's the dog that's drawn under the pointer. SPEC.md
  has the viewer tickle a nose, and the hint is "Tap a dog to send it to sleep."
- What it did: "Pili sleeps on." With Tickle, the same tap gives "A sneeze in your sleep isn't a vote.
  But Pili is awake now." A tap on Amara's back does get Amara.
- It can open the wrong rally. Paused at the opening, with no drag or zoom, tickle (691, 406), which is
  the nose of Sefu the yearling. The remark is "Kagiso the elder calls a rally, and needs 4 votes."
  It should be Sefu's rally, which needs 8.
- It's common. At five moments of the first day, I tried each dog on the plain at points where the
  shader paints that dog and no other. Another dog was picked for 1,928 of 16,283 noses (12%), and for
  803 of 16,452 taps on the middle of the face (5%). Zooming in doesn't help. The two examples were
  seen in Chromium, and the counts are from `World.dog_near`.

**2. A herd that's led a long way turns back before it arrives.**

- Input: in a 1280 by 800 window, pause at the opening, and choose Show all and Antelope. Drag quickly
  from the calm herd at (141, 385) to (912, 397), at Marula Bend's den, 264 meters away. Let go, and
  unpause.
- Right answer: the herd reaches the den. README.md says that the herd "comes, and then wanders back
  to its pasture", with no limit on the distance.
- What it did: it stopped 69 meters short and turned for home, though no hunter scared it, and nothing
  said so. A herd led 315 meters stopped 120 short, and one led 90 meters arrived. The distances are
  from giving a `Session` the same touches.

### For the owner to decide

- **Touching only a pup can carry a rally that the notebook calls "left alone".** A tickle that wakes
  any sleeper, even a pup, gives a rally that's short at least four more seconds, which README.md
  doesn't mention. Soothe can now put that pup back to sleep, as often as the viewer likes. At the
  first noon, a yearling's rally at Jackalberry Hollow fails with 3 votes after 10 seconds. When I
  soothed and tickled one pup every three seconds, it stayed open for 166 seconds, and carried with 8
  votes on day 2. It wasn't marked as nudged. The tickets do say that a pup is no touch. Should waking
  one still hold a rally open?
- **Soothe can't take back a vote.** It refuses a voter, a hunter and the only babysitter awake, as
  README.md says, though the ticket names no exception. Each refusal that I checked told the truth.
- At 480 by 320 on a touch screen, a long name such as Camelthorn Pan pushes the edge of Follow out of
  the folded card. It fits at 568 by 320 and at 320 by 568.

### What else I tried

- Half an hour of the plain's time, with 31,941 soothings among random tickles, clouds and herds. Each
  soothed dog lay still for its 20 seconds unless it was tickled or fed, and its tile agreed with the
  remark.
- The proved rules, counted afresh through 5,132 rallies and 1,869 meals with random touches:
  thresholds, one vote each, no sleeping voter, a babysitter, bellies, shares and the table's total.
- An untouched hour. All 7,354 hunts made a kill, the longest took 66 seconds, and every pack hunted.
  With herds dragged about, 53 of 4,221 came back with nothing, which README.md allows.
- In Chromium: keys before anything has the focus, a soothing through Pause, Hurry and a lost GPU, 60
  random steps, and the card, the notebook and the help at phones' sizes. There's no real GPU here.
- Four slips in a scratch copy, all of which `stet prove` passed: a hunt that counts as having killed
  from its start, a failed rally's entry without the votes of its last step, every tile showing the
  first dog's state, and packs that live at twice the plain's pace. None is in the program, and I
  didn't run the tests on them. They show where README.md called too much proved.
