# Sheepdog at the Wedding

The reception is on a tippy pontoon, the best man has been talking for forty minutes, and you are a
sheepdog. Herd the guests to balance an awning full of rain, tip it over the speaker, and then sit,
looking innocent, for the photograph. There are five speeches, and the couple must stay dry.

The game is a web page on a 2D canvas, written in Stet. Stet's pages are experimental, and this one
has only been run in Chromium.

## Start the game

You need Stet, and Node 22.15 or later. Run this in the project's folder, and open
http://127.0.0.1:8080.

    stet run --watch

## Win the first speech

It takes 200 liters to stop the best man, who stands on the left. A bark sends the guests to the
side opposite you, and their weight tips the awning that way. You start opposite him.

1. Press Enter to slip the leash. Leave the mouse alone for now, since the dog runs wherever you
   point.
2. Wait about half a minute, until "In the awning" has turned green and reads 215 L.
3. Press Space to bark. The guests run to the best man, and the pool comes down on him.
4. When a gold circle appears, click in it, and the dog runs there and sits. Click again to take the
   photograph, which says "Speech over."

That wins about four tries in five. If the pool spills early or misses, press P and restart. To hold
a bigger pool, herd the guests toward the high side of the deck while the awning fills.

This command plays the first three steps in Chromium, the same way each time:

```sh
stet eval site/src/app.stet <<'END'
tab = open_tab("/"); tab.set_frame_rate(4); tab.press("enter"); wait(31s); tab.press("space"); wait(15s); tab.texts(css("#explanation"))
END
```

Its answer is `["You delivered 246 L, too much for the towel. The couple are bone dry."]`.

## The finer rules

### The controls

| | Mouse | Keys | Touch |
|-|-|-|-|
| Lead the dog | Point | Arrows or WASD | Drag |
| Bark, and later sit | Click | Space | The big button |
| Snap, once sitting in the gold circle | Click in the circle | Space | The big button, or tap in the circle |
| Pause or restart | The pause button | P or Escape | The pause button |

Barking, sitting and snapping each take one **press**. A held key is only one press. A right click
isn't a press, and nor is a click or a tap in the first half second after a card.

The big button, Pause and the sound button all work while another finger is on the deck. A card's
buttons need that finger lifted.

The buttons beside a photograph or the album wait for a second and a half, so that a stray press
can't cost you. A photograph's main button then takes the focus, and comes into view unless you've
scrolled the card. "Crash another wedding" never takes it.

### Herding and barking

Aunts move as a flock, children chase you, and the uncle backs away. Each later speech adds someone
new. A gold arrow shows where a guest is about to go. On the round gauge, the gold dot is the low
side of the deck and the pink circle is the pool.

Some lines of a speech move all the grown-ups, three seconds after the caption says which way. After
their glance, they give up any other walk and go 85 cm that way, as far as the floor allows. Nobody
is listening for seven seconds after a bark, even one that moves no one.

The dotted line shows where a bark would send everyone. It's red, and ends in a cross, when it
points less than 21 degrees round the deck from midway between the bride and groom. Elsewhere it
turns green when it points at the speaker. Barking works whatever the color, and no color promises a
dry couple, since a pool that's off center swings wide.

### Stopping a speaker

A speech lasts 70 seconds, and the speaker has a towel. Their **soaking** is what has hit them in
this try, less what they've toweled off. Sixty times a second, the towel takes 200 mL or all that
there is, and then whatever hits is added. They mop while there's something to mop, and stop talking
when the soaking reaches the target, which is 200, 210, 220, 230 and then 240 liters. The rain and
the towel stop with the talking. If you miss, the awning fills again.

Everything inside the speaker's green ring scores, though that's wider than the painted figure, and
toweled water still counts. A single drop from the awning on the couple loses the speech, though
their umbrella copes with the ordinary rain. Landed water weighs nothing, though its puddles stay.

### The pose and the photograph

After the talking, barking ends and you have five seconds to **pose**. Sitting in the gold circle
earns a halo and a kinder caption. The big button then reads "Snap!", and another press takes the
photograph without the rest of the countdown, win or lose. Neither earns any points.

**A dog that's told to sit in the gold circle keeps its seat,** even while it's still on its way,
until you lead it away on purpose. An arrow does that. So does a click or a tap outside the circle,
which sits it there instead, and a finger that's dragged out of the circle and a meter from the
seat. Moving the mouse doesn't, and nor does a click or a tap that isn't a press, however the finger
slides. Nor does a finger that has been on the deck since before a card, or since before another
finger. A dog that's sitting anywhere else gets up when the mouse moves a meter.

**Nothing is won until the photograph.** The pool goes on sloshing and spilling throughout the pose,
and what lands can still win a speech whose 70 seconds have run out, or wet the couple and lose one
that was won. Whatever is left in the awning stays there, so don't snap if you're hoping for a late
spill.

**The pose and the photograph both wait until there's no water in the air,** so a snap can't cut a
pour short. If you snap during one, the countdown drops to 0, the dog holds its pose wherever you
point, and the photograph comes as the last drop lands.

### Rosettes and the album

A photographed win earns a **rosette** by its final soaking, which is gold from 320 liters, silver
from 270, and otherwise bronze. The awning's figure turns green when it and the soaking, in the
whole liters that they show, add up to the target, and it names the rosette that this sum would
earn. That's no promise, since the towel goes on working while the water pours, some may miss, and
the figure takes no notice of a wet couple.

You can retry a speech until you move on, and again by "Try for more" in the final album. Your best
try counts, which is the win with the most water on the speaker, whatever its rosette. While you're
replaying one that you've won tonight, the pause card also offers "Keep my best try". That abandons
the try in progress, however well it's going, and shows the best try's photograph and tally again.

Your best total, each speech's best rosette ever and the sound setting are saved, but a reload
starts a new wedding. A rosette is saved even if the album keeps another try.

## What's proved, and what's only tested

    stet prove           # proves the claims
    stet test            # runs the tests, and needs Chromium
    stet test --scripts  # also crashes Chromium's graphics under the page, and needs Python 3

A round is one try at a speech, and a tick is one step of it, a sixtieth of a second.

**The tilt follows from where the people and the water are.** It's never stored, but worked out from
them each time.
- Proved: a round's slope is in proportion to the sum of each weight times its distance from the
  middle, to the nearest millimeter, and the heavier side goes down. The weights are every guest,
  the band, the couple, the speaker, the dog and the pool, where they are now. Water that has left
  the awning doesn't count.
- Proved: in every tick up to the photograph, the pool is sloshed by that slope, gains the rain, and
  loses exactly what goes over the hem. Running, barking, sitting and snapping move no water by
  themselves.
- Only tested: how the pool sloshes, when and how fast it spills, and that the deck, the pool and
  the gauge are drawn to match.

**Every drop that leaves the awning lands somewhere.**
- Proved: to the milliliter, all the rain is in the awning, in the air or counted where it landed.
  No drop in the air is older than a fall takes.
- Proved: whatever the dog does, a speech that keeps ticking reaches its photograph in the end. The
  pose never begins until the speaker is stopped, the couple are wet or 70 seconds have passed.
- Only tested: how soon the photograph comes, where drops leave the hem, how they fall, and whether
  one that hits nobody is on the deck or in the harbor.

**Only a snap brings the photograph forward, and falling water always holds it back.**
- Proved: the dog has at least five seconds to pose, unless you snap. A press during the pose snaps
  just when the dog is already sitting within 90 cm of the circle's middle. Nothing else snaps.
- Proved: no photograph is taken with water in the air. After a snap, it's taken as soon as there's
  none, which may be at once, and the dog is still sitting in the circle for it.
- Only tested: what sits the dog down, which keys, clicks and taps count as a press, and the words
  on the button and the hint.

**The dog keeps its seat.** The rules know an arrow, a click or a tap as a firm lead.
- Proved: once the dog has been told to sit within 90 cm of the circle's middle, only a firm lead or
  a drag outside the circle can change that order or that place. A firm lead always gets it up,
  unless you've snapped or the photograph has been taken.
- Only tested: which clicks, taps and keys the page passes on as firm leads, and which moves as
  drags. So are how far a drag has to go, that the dog runs to its seat, and what gets up a dog
  that's sitting elsewhere.

**A try is photographed and counted once, and an abandoned one changes neither album nor record.**
- Proved: nothing changes a round after its photograph. The album only holds photographed tries,
  with one page for a speech, and the page only takes the photograph of a round that has reached it.
- Checked by the compiler: nothing else on the page offers a try to the album.
- Checked on every call: the page only takes a photograph during play.
- Only tested: that taking it ends play, that further presses leave the picture up, and that
  restarting and "Keep my best try" drop the try and leave the album as it was.

**You score only what hits the speaker, and the couple must stay dry.**
- Proved: the speaker's count and the couple's grow by exactly the drops that hit them in each tick.
  A speech is won just when the soaking has reached its target and the couple's count is zero.
- Proved: the total adds up the whole liters of won speeches, once each. The best try counts, and a
  retry never lowers it.
- Proved: a drop hits someone just when it's inside an upright cylinder where they stand. Its radius
  is 0.6 m for the speaker, and 0.36 m for the bride and the groom. A drop that's inside several
  is the couple's first, and then the speaker's. One that hits someone else on its way, such as the
  dog, never reaches them.
- Only tested: that the page offers each photographed try to the album.

**The soaking and what was toweled off add up to what has hit the speaker.**
- Proved: that always holds, to the milliliter, and neither is negative. Both start at zero.
- Proved: the towel works for just as long as it rains. It takes the share that's given above,
  before any more lands. The highest soaking is the most that any tick ended with, and a soaking
  that has reached its target never falls.
- Only tested: the mopping and the wet look, the figures at the top and beside the photograph, and
  that barking every five seconds from the dog's starting place never wins.

**Only a photographed win earns a rosette, and a saved one is never lost or lowered.**
- Proved: a try has a rosette just when it's a photographed win, and it's the one given above for
  its soaking.
- Proved: when a try's rosette is added to your best ones, its speech keeps the better of the old
  and the new, and the other speeches keep theirs.
- Only tested: that each photograph adds its rosette to what's saved, even if another tab changed
  that meanwhile, and that the pictures and the welcome card show the right rosettes.

**Guests glance before they move.** The uncle never looks round, so he raises his hands instead.
The vicar stops swaying for a glance, so that his lean can be read.
- Proved: a round starts with its speech's cast, standing still. Every tick, bark and line of the
  speech leaves the same guests aboard, moved only by their own steps, one in each tick.
- Proved: a guest only steps toward their goal, and only gets a goal from a glance that has lasted
  half a second. Herding and whims never cut a glance short, though a bark or a line can.
- Proved: a guest who's neither walking nor glancing never starts a glance at a place less than
  25 cm away. One who's about to arrive somewhere still can, for a bark or a line.
- Proved: until the photograph, an arrowhead is painted for every glance. Its place, its size and
  the way that it points aren't proved.
- Only tested: the geometry of a step, who reacts to what, that cornered guests come to rest, that
  heads turn and hands go up, that a glancing guest leans the way they'll go, and that arrows show
  on the page, with or without a bark.

**A line of a speech never sends a guest against its caption,** from the end of its glance until
their next. That's only tested, on generated guests and on whole speeches.

**The dotted line is never green when it points within 21 degrees of the couple.**
- Proved: an aim counts as at the couple, and not at the speaker, whenever it's less than 21 degrees
  from the front of the deck. No other aim counts as at the couple.
- Only tested: that the couple stand on either side of that point, that a bark sends the guests
  along the line, where an aim counts as at the speaker, and the painting of the colors and the
  cross.

**Each speaker stands nearer the couple.** That's proved of their angles from the front of the deck,
and tested in meters from the couple.

**No card scrolls back on you, and only you can choose to throw the album away.** That's only
tested, by pressing keys on the album, and by scrolling every card but the pause card in a small
window.

**A graphics reset loses no picture and changes no figure.** Each canvas is painted again as soon as
the browser gives it back. A save waits for the graphics if it has to, and is never blank.
- Checked on every save: that the picture's corner was still painted once its file had been made.
- Only tested: the rest, by test/graphics_reset.py. It crashes Chromium's graphics process on each
  screen and just before a save, and compares every pixel. That Chromium paints in software, and no
  real graphics driver has been reset.

**Your saved record never goes down.**
- Checked by the compiler: only a photograph and the sound button save anything.
- Only tested: that a photograph keeps the higher total, even if another tab saved it meanwhile.
  Browsers don't lock this storage, so if two tabs save within a few milliseconds, one's record or
  rosette can still be lost.

**Where the proofs stop.** They count time in ticks, and only cover calls that return, so they don't
rule out a panic. Indexes and overflow are checked at run time wherever they aren't proved. The
rules about the page, on arrowheads, the album and saving, also rely on Stet's experimental model of
one. The sums that give a distance, an angle or a drop's height are only tested, and no proof says
that anything is painted where the rules have it, whether a person or the gold circle.

That the page runs 60 ticks a second, and slows down when its frames stall, is only tested. So are
the controls, the figures and the caption's warnings. A dog that plays by itself shows that every
speech, and its gold, can be won by herding. A few pixels of the scene are tested, and the rest was
checked by eye. The sounds run in the tests, but nobody has listened to them.

That the deck shows above the caption is tested with one long line, in windows from 320 pixels wide.
One that's both under about 560 wide and under 500 high is too small, and on the smallest phones the
figures overlap the back of the awning.

## The code

The program is in site/src, and rules/round.stet is the place to start.

| Where | What's there |
|-|-|
| rules/ | The game and its claims, with no vars or views |
| game.stet | The page's state, the loop that runs a round, and what's saved |
| pointer.stet | The rules for a mouse, a finger and a pen |
| keys.stet | The rules for the keys |
| sound.stet | The noises |
| paint/ | A round, drawn on a canvas |
| views/ | The stage, the figures round it, a file for each card, and the parts that cards share |
| app.stet | The page, which chooses the card to show |

Tests lie beside their file, or are named for a subject, such as pausing.tests. The page's share
helpers.tests. The round's are in rules/round/, and share fixtures.tests and bot.tests in rules/. At
the project's top, test/ has the script that drives the built page.

Some things look like copies because they're checks, and have to stay apart from what they check.
Those are `leverage`, `is_within`, `is_seated` and `pool_after_tick` in round.stet, the numbers that
claims spell out, the sums in tests, and the measurements in helpers.tests.

The cards use Stet's dialog, and the page uses its look, icons and shortcuts. The keys for running
are handled by hand, since shortcuts has no held keys. So is P in the pause card, as keys don't
leave a dialog.
