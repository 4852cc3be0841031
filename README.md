# Sheepdog at the Wedding

The reception is on a tippy pontoon, the best man has been talking for forty minutes, and you are a
sheepdog. Herd the guests to balance an awning full of rain, tip it over the speaker, and then sit,
looking innocent, for the photograph. There are five speeches, and the couple must stay dry.

It's a web page on a 2D canvas, written in Stet. Stet's pages are experimental, and this one has
only been run in Chromium.

    stet run --watch     # serves it, and needs Node 22.15 or later
    stet test            # the page's tests need Chromium
    stet test --scripts  # also crashes Chromium's graphics under the page, and needs Python 3
    stet prove

## How to play

| | Mouse | Keys | Touch |
|-|-|-|-|
| Run | Point | Arrows or WASD | Drag |
| Bark, and later sit | Click | Space | The big button |
| Snap, once sitting in the gold circle | Click in the circle | Space | The big button, or tap in the circle |
| Pause or restart | The pause button | P or Escape | The pause button |

- **Herd.** Aunts move as a flock, children chase you, and the uncle backs away. Each later speech
  adds someone new. A gold arrow shows where a guest is about to go. On the round gauge, the gold
  dot is the low side of the deck and the pink circle is the pool.
- **Listen.** Some lines move all the grown-ups, three seconds after the caption says which way.
  After their glance, they give up any other walk and go 85 cm that way, as far as the floor allows.
  For seven seconds after a bark, even one that moves no one, nobody is listening.
- **Bark.** Everyone runs to the side opposite you. The dotted line is red, and ends in a cross,
  when it points less than 21 degrees round the deck from midway between the bride and groom.
  Elsewhere it turns green when it points at the speaker. Barking works whatever the color, and no
  color promises a dry couple: a pool that's off center swings wide, and can still reach them from a
  green line.
- **Sit** in the gold circle. It earns a halo and a kinder caption, but no points. Once you've been
  told to sit there, even if you're still on your way, moving the mouse doesn't call you off, and
  nor does a right click. An arrow does, and so does a finger that's dragged out of the circle and a
  meter from your seat. Anywhere else, moving the mouse a meter gets you up.
- **Snap.** Once you're sitting there, the big button reads "Snap!", and another press takes the
  photograph without the rest of the countdown, win or lose. A click or a tap outside the circle
  leads you there to sit instead. Being quick earns no points, and whatever is left in the awning
  stays there, so wait if you're hoping for a late spill.

The big button, Pause and the sound button all work while another finger is on the deck. A card's
buttons need that finger lifted.

A click or a tap doesn't bark, sit or snap in the first half second after a card, or call you from
your seat in the gold circle, however the finger slides. Nor can a finger drag you from that seat if
it has been on the deck since before a card, or since before another finger. A held key is only one
press, and the buttons beside a photograph or the album wait for a second and a half. That's all so
a stray press can't cost you. After that wait, a photograph's main button takes the focus, and comes
into view unless you've scrolled the card. "Crash another wedding" never takes it.

A speech lasts 70 seconds, and the speaker has a towel. Their **soaking** is what has hit them in
this try, less what they've toweled off. Sixty times a second, for as long as the rain falls, the
towel takes 200 mL or all that there is, and then whatever hits is added. They mop while there's
something to mop, and stop talking when the soaking reaches the target: 200, 210, 220, 230 and then
240 liters. Toweled water still scores. If you miss, the awning fills again.

Everything inside the speaker's green ring scores, though that's wider than the painted figure. A
single drop from the awning on the couple loses the speech, though their umbrella copes with the
ordinary rain. Landed water weighs nothing, though its puddles stay.

A photographed win earns a **rosette** by its final soaking: gold from 320 liters, silver from 270,
and otherwise bronze. The awning's figure turns green when it and the soaking, in the whole liters
that they show, add up to the target, and it names the rosette that this sum would earn. That's no
promise. The towel goes on working while the water pours, some may miss, and the figure takes no
notice of a wet couple.

You can retry a speech until you move on, and again by "Try for more" in the final album. Your best
try counts, which is the win with the most water on the speaker, whatever its rosette. While you're
replaying one that you've won tonight, the pause card also offers "Keep my best try". That abandons
the try in progress, however well it's going, and shows the best try's photograph and tally again.

Your best total, each speech's best rosette ever and the sound setting are saved, but a reload starts
a new wedding. A rosette is saved even if the album keeps another try.

Nothing is won until the photograph. The rain and the towel stop with the talking, and once there's
no water in the air, the photographer calls and barking ends. But the pool goes on sloshing and
spilling for as long as the pose lasts, and the photograph waits for what's falling. Water that
lands during the pose counts. It can still win a speech whose 70 seconds have run out, or wet the
couple and lose one that was won.

A snap waits for what's falling too, so it can't cut a pour short. If you press with water in the
air, the countdown drops to 0, the dog holds its pose wherever you point, and the photograph comes
as the last drop lands.

## The rules that it keeps

A round is one try at a speech, and a tick is one step of it, a sixtieth of a second.

**The tilt follows from where the people and the water are.** It's never stored, but worked out from
them each time.
- Proved: a round's slope is in proportion to the sum of each weight times its distance from the
  middle, to the nearest millimeter, and the heavier side goes down. The weights are every guest,
  the band, the couple, the speaker, the dog and the pool, where they are now. Water that has left
  the awning doesn't count.
- Proved: in every tick up to the photograph, the pool is sloshed by that slope, gains the rain, and
  loses exactly what goes over the hem. Running, barking, sitting and snapping move no water by
  themselves.
- Only tested: how the pool sloshes, when and how fast it spills, and that the deck, the pool and
  the gauge are drawn to match.

**Every drop that leaves the awning lands somewhere.**
- Proved: to the milliliter, all the rain is in the awning, in the air or counted where it landed.
  No drop in the air is older than a fall takes, and the photograph is never taken with one there.
- Proved: whatever the dog does, a speech that keeps ticking reaches its photograph in the end. The
  pose never begins until the speaker is stopped, the couple are wet or 70 seconds have passed.
- Only tested: how soon the photograph comes, where drops leave the hem, how they fall, and whether
  one that hits nobody is on the deck or in the harbor.

**Only a press made while sitting in the gold circle brings the photograph forward.**
- Proved: the dog has at least five seconds to pose, unless you snap. A press during the pose snaps
  just when the dog is already sitting within 90 cm of the circle's middle. Nothing else snaps.
- Proved: a snap takes the photograph at once if there's no water in the air, and otherwise as soon
  as there's none. The dog is still sitting in the circle for it.
- Only tested: what sits the dog down, which keys, clicks and taps count as a press, and the words on
  the button and the hint.

**A dog that you've sat in the gold circle stays there until you deliberately lead it away.**
- Proved: once it's been told to sit within 90 cm of the circle's middle, it keeps that order and
  that seat. Only a deliberate call, or a drag outside the circle, can change either. A deliberate
  call always gets it up, unless you've snapped or the photograph has been taken.
- Only tested: which clicks, taps and keys the page counts as deliberate calls, and which moves as
  drags. So are how far a drag has to go, that the dog runs to its seat, and what gets up a dog
  that's sitting elsewhere.

**A try is photographed once and counted once.**
- Proved: no press changes a round after its photograph, and the album has one page for a speech.
- Checked on every call: the page only takes a photograph during play.
- Only tested: that taking it ends play, and that further presses leave the picture up.

**You score only what hits the speaker, and the couple must stay dry.**
- Proved: the speaker's count and the couple's grow by exactly the drops that hit them in each tick,
  and a round never changes after its photograph. A speech is won just when the soaking has
  reached its target and the couple's count is zero.
- Proved: the total adds up the whole liters of won speeches, once each. The best try counts, and a
  retry never lowers it.
- Proved: a drop hits someone just when it's inside an upright cylinder where they stand. Its radius
  is 0.6 m for the speaker, and 0.36 m for the bride and the groom. A drop that's inside several
  is the couple's first, and then the speaker's. One that hits someone else on its way, such as the
  dog, never reaches them.
- Only tested: that the page offers each photographed try to the album.

**The soaking and what was toweled off add up to what has hit the speaker.**
- Proved: that always holds, to the milliliter, and neither is negative. Both start at zero.
- Proved: the towel works for just as long as it rains. In each tick it takes 200 mL, or all that's
  there if that's less, before any more lands. The highest soaking is the most that any tick ended
  with, and a soaking that has reached its target never falls.
- Only tested: the mopping and the wet look, the figures at the top and beside the photograph, and
  that barking every five seconds from the dog's starting place never wins.

**Only a photographed win earns a rosette, and a saved one is never lost or lowered.**
- Proved: a try has a rosette just when it's a photographed win. That's gold from a soaking of 320
  liters, bronze under 270, and silver between.
- Proved: when a try's rosette is added to your best ones, its speech keeps the better of the old and
  the new, and the other speeches keep theirs.
- Only tested: that each photograph adds its rosette to what's saved, even if another tab changed
  that meanwhile, and that the pictures and the welcome card show the right rosettes.

**Guests glance before they move.** The uncle never looks round, so he raises his hands instead.
The vicar stops swaying for a glance, so that his lean can be read.
- Proved: a round starts with its speech's cast, standing still. Every tick, bark and line of the
  speech leaves the same guests aboard, moved only by their own steps, one in each tick.
- Proved: a guest only steps toward their goal, and only gets a goal from a glance that has lasted
  half a second. Herding and whims never cut a glance short, though a bark or a line can.
- Proved: a guest who's neither walking nor glancing never starts a glance at a place less than
  25 cm away. One who's about to arrive somewhere still can, for a bark or a line.
- Proved: until the photograph, an arrowhead is painted for every glance. Its place, its size and
  the way that it points aren't proved.
- Only tested: the geometry of a step, who reacts to what, that cornered guests come to rest, that
  heads turn and hands go up, that a glancing guest leans the way they'll go, and that arrows show
  on the page, with or without a bark.

**A line of a speech never sends a guest against its caption,** from the end of its glance until
their next. That's only tested, on generated guests and on whole speeches.

**The dotted line is never green when it points within 21 degrees of the couple.**
- Proved: an aim counts as at the couple, and not at the speaker, whenever it's less than 21 degrees
  from the front of the deck. No other aim counts as at the couple.
- Only tested: that the couple stand on either side of that point, that a bark sends the guests
  along the line, where an aim counts as at the speaker, and the painting of the colors and the cross.

**Each speaker stands nearer the couple.** That's proved of their angles from the front of the deck,
and tested in meters from the couple.

**A try that's abandoned before its photograph changes neither the album nor the saved record.**
- Proved: the album only holds photographed tries, and the page only takes the photograph of a round
  that has reached it.
- Checked by the compiler: nothing else on the page offers a try to the album.
- Only tested: that restarting and "Keep my best try" drop the try and leave the album as it was.

**No card scrolls back on you, and only you can choose to throw the album away.** That's only
tested, by pressing keys on the album, and by scrolling every card but the pause card in a small
window.

**A graphics reset loses no picture and changes no figure.** The scene and the pictures are painted
again as soon as the browser gives their canvases back. A save never gives a blank file, and waits
for the graphics if it has to.
- Checked on every save: that the picture's corner was still painted once its file had been made.
- Only tested: the rest, by test/graphics_reset.py. It crashes Chromium's graphics process on each
  screen and just before a save, and compares every pixel. That Chromium paints in software, and no
  real graphics driver has been reset.

**Your saved record never goes down.**
- Checked by the compiler: only a photograph and the sound button save anything.
- Only tested: that a photograph keeps the higher total, even if another tab saved it meanwhile.
  Browsers don't lock this storage, so if two tabs save within a few milliseconds, one's record or
  rosette can still be lost.

**Where the proofs stop.** They count time in ticks, and only cover calls that return, so they don't
rule out a panic. Indexes and overflow are checked at run time wherever they aren't proved. The rules
about the page, on arrowheads, the album and saving, also rely on Stet's experimental model of one.
The sums that give a distance, an angle or a drop's height are only tested, and no proof says that
anything is painted where the rules have it, whether a person or the gold circle.

That the page runs 60 ticks a second is only tested, as are the controls, the figures and the
caption's warnings. A dog that plays by itself shows that every speech, and its gold, can be won by
herding. A few pixels of the scene are tested, and the rest was checked by eye. The sounds run in the
tests, but nobody has listened to them.

That the deck shows above the caption is tested with one long line, in windows from 320 pixels wide.
One that's both under about 560 wide and under 500 high is too small, and on the smallest phones the
figures overlap the back of the awning.

## The code

In site/src, rules/ is the game, with no vars or views, and round.stet is the place to start.
paint/ draws a round on a canvas, and views/ has what's around it. game.stet holds the state, and
controls.stet and sound.stet are the input and the noise. test/ has the one script, which drives the
built page in Chromium.

The cards use Stet's dialog, and the page uses its look, icons and shortcuts. The keys for running
are handled by hand, since shortcuts has no held keys. So is P in the pause card, as keys don't
leave a dialog.
