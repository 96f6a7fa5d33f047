# Voting by Sneeze

Some 270 packs of African wild dogs live on this plain, and each decides when to hunt by sneezing.
Every dog weighs its own hunger, heat and fatigue, and then calls a rally, joins one or turns its
back. A vote bursts like a dandelion and lights an arc of the rally's ring. A rally that falls short
leaves its ring in the dust, and one that carries streams off after antelope and brings meat home.
A day lasts three minutes, with sleep at noon and a rush of rallies at dusk.

- **Tickle** a dog to make it sneeze. That wakes a sleeper, calls a rally or casts a vote.
- **Move the shade** by dragging a cloud over a pack that's too hot to stir.
- **Lead antelope** past a den, to tempt a pack that isn't hungry.
- Drag to roam, and scroll or pinch to see the whole plain. The card shows what one pack's dogs are
  thinking, and can follow their hunt. `?` lists the keys.

It needs a browser with WebGPU.

    stet run      # serves it at http://127.0.0.1:8080
    stet prove    # proves the rules
    stet test     # runs the tests, some of them in Chromium

## The rules, which are proved

Each pack has a [council](site/src/rules/council.stet) and a [larder](site/src/rules/larder.stet).
No other code can write to them except through their methods, so these hold whatever the dogs or the
viewer do.

- When a rally closes, the council sends the pack out if the count has reached the threshold for its
  proposer's rank, and never otherwise. A more senior dog always needs fewer votes.
- Each dog counts once in a rally. A sneeze is counted exactly when a rally is open and the dog is
  awake, grown and not yet counted, so sleepers and pups don't vote.
- While a pack is away, a grown dog is awake and not hunting, to mind the pups.
- Each mouthful that's served comes out of the load that a dog is carrying, and what's been served
  and what's still carried add up to the haul. All the food that a pack has had is in a belly, in a
  load or digested.
- No grown dog is served while a pup is hungry, and no hunter while a dog at home is.

## What's only tested

- The thresholds themselves, which are 3 for an alpha, 4 for an elder, 6 for an adult and 8 for a
  yearling.
- That the dogs on the plain do what their council says: only hunters leave the den, a haul comes
  only from a kill, the larder is told rightly who hunted and who is a pup, and each hunt ends. One
  test runs the whole plain for a day while it tickles dogs and drags clouds and herds at random.
- How moods, shade and antelope sway a pack, and that a herd keeps at least three antelope.
- The picture and the page. Tests look in the canvas for dens, dogs, antelope, dandelions, both kinds
  of ring, dust, meat, clouds and night, and read the card and the masthead. They use a GPU that's
  drawn in software, so the frame rate on a real one hasn't been measured.

## The code

It's all in site/src. rules/ has the proved rules, in whole numbers. sim/ moves the world on the CPU,
and world.stet and life.stet are the places to start. art/ draws it, beginning at scene.stet, and
has no images, since shaders cut each shape out of a quad. The page is app.stet and the files beside
it. The picture tests pause the page, and use a twin of its world to know where to look.

The page uses Stet's look, icons, dialog, tooltips, shortcuts and gestures, and extra/zoomable's zoom
rules and buttons. It leaves three parts that might have fitted:

- The `Zoomable` frame enlarges markup, and this canvas has to be drawn afresh at each scale.
- Toasts would pile up as the viewer tickles dog after dog, so one line says what each sneeze did.
- extra/data_table is for rows to sort and filter. The card's dogs are a grid of buttons to press.
