// The only routes by which the page may reach the functions that its rules rest on. `except` lets
// off all that the listed functions call, at any depth. This is a part of app.stet so that the
// claims cover the whole page.
part of app

import ./notebook/notebook { Notebook }
import ./rules/council { Council }
import ./rules/larder { Larder }
import ./sim/carcass { Carcass }
import ./sim/herd { Herd }
import ./sim/hunt { Hunt }
import ./sim/life
import ./sim/pack { Pack }
import ./sim/world { World }

// A pack gets its council and its larder when the world is made, and never gets others. Nor can a
// herd be made up for it to eat.
claim never uses Council.new except [World.new]
claim never uses Larder.new except [World.new]
claim never uses Herd.new except [World.new]
claim never uses World.new except [Session.new]

// Each of these goes through the pack's own method, which has the claims about when it may happen.
claim never uses Council.propose except [Pack.propose]
claim never uses Council.sneeze except [Pack.sneeze]
claim never uses Council.close except [Pack.close_rally]
claim never uses Council.come_home except [Pack.come_home]
claim never uses Larder.load except [Pack.load]
claim never uses Larder.serve except [Pack.serve]
claim never uses Carcass.new except [Herd.lose_one]

// Meat only comes in by `Hunt.carry_home`, and that only runs within `life.step`. The claims of
// those two tie it to one antelope that a herd has lost.
claim never uses Pack.load except [Hunt.carry_home]
claim never uses Hunt.carry_home except [life.step]

// A rally only closes, and a hunt only ends, in a step that the notebook watches or before the
// viewer arrives. The notebook never starts again.
claim never uses Pack.close_rally except [life.step]
claim never uses Pack.come_home except [life.step]
claim never uses life.step except [World.step]
claim never uses World.step except [World.new, Session.step]
claim never uses Notebook.watch except [Session.step]
claim never uses Notebook.new except [Session.new]

// Only the viewer soothes a dog, and only a tickle, a mouthful or time brings that to an end.
claim never uses Council.soothe except [Pack.soothe]
claim never uses Pack.soothe except [Session.apply]
claim never uses Pack.rouse except [World.tickle, Pack.serve]
claim never uses World.tickle except [Session.apply]
claim never uses Pack.wear_off_soothing except [life.step]
