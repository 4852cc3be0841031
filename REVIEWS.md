# Reviews

## 2027-01-08, at cafe408

I found four bugs, all in the controls. None changes a score, a rosette or what's saved.

### What I tried

- The built page in Chromium, by mouse, keys and emulated touch: a whole wedding, retries, "Keep my
  best try", a second wedding, and saving a picture. Each card was opened at seven sizes, from 320 by
  480 to 1280 by 800. Most runs had their frames stepped by hand.
- Held keys, double clicks, two thumbs, a burst of presses at the snap, and a pause just before the
  photograph. No try was photographed twice.
- Two tabs, saved values that were cut short, and storage that was full or blocked. The higher record
  and rosette survived the other tab, and a save that failed said so.
- Several thousand tries on the rules alone, with a dog that herded, idled, barked in rhythm or ran
  at random. Each reached its photograph without a panic, and the water added up in the 1,000 random
  ones, where I checked it. Neither idling nor barking from the start ever won.

I didn't try another browser or a real phone, and didn't listen to the sounds.

### Bugs, worst first

Each but the last begins by stopping the best man. Places are in meters from the deck's middle, to
the right and to the front, and the gold circle's middle is at (1.5, 4.35).

1. **Clicking "Snap!" with a mouse takes no photograph, and costs the halo.**
   - Input: at 1280 by 800, click the middle of the gold circle once the dog is there. The big button
     reads "Snap!". Move the mouse straight to that button, in a fifth of a second, and click it.
   - Right: the photograph at once, with "Nobody suspects a thing." The ticket for snapping counts
     the big button as a press, and the hint says "Press again for the photograph."
   - Seen: the dog got up and followed the mouse, and the button went back to "Sit!" before the
     click. The countdown ran out, and the album got "The dog declined to pose. Suspicious."
2. **A double tap on "Carry on" takes a sitting dog out of the circle.**
   - Input: on a phone, 375 by 553, sit in the gold circle and pause. Tap "Carry on" twice, about a
     tenth of a second apart, and touch nothing else.
   - Right: the dog stays sitting, and keeps its halo, as it does after one tap. README.md says that
     a tap in the first half second after a card is held back "so a stray press can't cost you".
   - Seen: the dog ran to (-2.0, 2.7), where the button had been, and the album got "The dog declined
     to pose. Suspicious."
3. **A click in the gold circle doesn't snap if it's over a meter from the dog.**
   - Input: with a mouse, sit the dog at (0.75, 4.35), which is inside the circle, so that the button
     reads "Snap!". Move to (1.8, 4.35), which is 30 cm from the middle, and click at once.
   - Right: the photograph. README.md and the ticket's case 4 both say that a click in the circle
     takes it.
   - Seen: the dog got up, ran there and sat again, and the countdown went on.
4. **The pause button does nothing while a thumb is leading the dog.**
   - Input: on a phone, during a speech, keep one finger on the deck and tap Pause with another.
   - Right: the pause card. Dragging is how a phone plays, and a second finger does work on "Bark!".
   - Seen: the speech went on.

### For the owner to decide

These are known gaps, and look deliberate, but each can hurt a player.

- **Should a snap be at once when there's water in the air?** The ticket says "at once", and that
  what's left in the awning stays there. README.md has it wait, and the awning goes on emptying
  meanwhile. In 125 snaps made as a late spill began, the wait was up to 5 seconds, up to 521 L left
  the awning after the press, and 38 tries then wet the couple. Nine became wins.
- **Should a tap on the sitting dog snap?** On a 375 by 553 phone the circle is only about 30 pixels
  deep. A tap on the dog's head, 28 pixels above its middle, sent the dog 1.8 m away and cost the halo.
- **Is the last speech's green line fair?** After 40 seconds of the tests' herding, a bark straight at
  the speaker, on a green line, wet the couple in 12 of 100 tries. In the fourth speech it wet them in
  none. README.md says that no color is a promise.
- **Should a small phone show all of the photograph's buttons?** At 375 by 553, a lost try's "Save the
  photograph" is half below the fold. At 320 by 480, none of a win's three buttons shows in full
  without a scroll.

## 2027-01-08, a second look, at be131af

I found two more bugs. Neither changes a score, a rosette or the record. The code is as it was for
the review above, so I didn't try its four bugs again.

### What I tried

- The built page in Chromium, with the browser changing under it: a graphics reset, large text,
  forced colors, windows from 1 by 1 to 5120 by 2880, and going Back to a speech in progress.
- Several whole weddings, with the speeches' frames stepped by hand and the cards in real time. I
  tried double presses on Pause and "Next speech", repeated Escapes, scrolling the album, Space after
  clicking a button, Caps Lock, and a Russian keyboard.
- Posing at the gold circle's edge in all five speeches, where the dog was always in the picture.
  Nothing covered the circle in the first, second or last speech, at 14 sizes that README.md allows.
- The guests' rules and the tilt, in every tick of 300 tries with a random dog, on the rules alone.
  Nobody set off without a full glance, left the floor or stepped against a caption. The slope
  matched my own sum of the weights, and the soaking and the towel added up.

I didn't try another browser, a real phone or two tabs saving at the same instant, and didn't listen
to the sounds.

### Bugs, worst first

1. **After the browser resets its graphics, the scene stays broken, and a photograph saves blank.**
   A browser can do this when a graphics driver restarts or memory runs short. I forced it with the
   DevTools protocol's `Browser.crashGpuProcess`, and don't know how often a player would meet it.
   - Input: at 1280 by 800, with two device pixels to a pixel, pause a speech, reset the graphics and
     carry on. Separately, stop the best man, reset the graphics while his photograph is up, and
     choose "Save the photograph".
   - Right: the same scene and the same picture as before. The game itself survives the reset, and
     the obvious remedy, a reload, throws the wedding away.
   - Seen: the scene was painted at half size in the window's top left quarter, so it no longer lined
     up with the pointer. The town, its neon and the dance floor were gone, as they also were with
     one device pixel to a pixel, and the rain smeared over a black sky. "Restart this speech" didn't
     mend it, though resizing the window did. The photograph vanished from its card, and the saved
     file was 960 by 800 transparent pixels, with no warning.
2. **The album jumps back to its top while you're looking through it.**
   - Input: on a phone, 375 by 553, stop all five speeches. Tap "Open the album", and swipe up at
     once to see the pictures.
   - Right: the album stays where you scrolled it. On a phone, scrolling is the only way to the later
     pictures and their "Try for more".
   - Seen: it scrolled 415 pixels, and then jumped back to the top about a second and a half after it
     had opened. That brings back "Crash another wedding", which discards the album without asking.
     It also jumped at 390 by 664.

### For the owner to decide

- **Should the first three speeches be won without herding?** Leave the dog where it starts, and bark
  once, at 32 seconds. On the rules alone, that won 28, 21, 36, 4 and 0 of 40 tries at the five
  speeches. On the page it won the first speech in three tries of four, with bronze. The towels
  stopped wins by dribbling, but a winning pool still gathers by itself.
- **Should "Crash another wedding" ask first?** It takes the focus by itself, so Space on "Open the
  album", and Space again two seconds later, discards all five pictures for good. The album has no
  way to save them. The record and the rosettes stay.
- **Should the caption give way in a small window, or with large text?** README.md calls a window
  under 560 by 500 too small, but the page gives no warning. At 480 by 320 the caption hides most of
  the couple and the whole gold circle, while telling you to run to it. At 1280 by 720, with the
  browser's text at 24 pixels, the best man's fourth line hides the front of the deck.
- **Should an arrow that's held through a pause still run?** Hold Left, and press P twice. The dog
  stands still, with the speech going on, until you let go and press Left again.
- **Should P pause on any keyboard?** The running keys go by their places, but with a Russian layout
  the P key neither pauses nor carries on. Escape does both.
