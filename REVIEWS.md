# Reviews

## 2027-01-08, at cafe408

I found four bugs, all in the controls. None changes a score, a rosette or what's saved.

### What I tried

- The built page in Chromium, by mouse, keys and emulated touch: a whole wedding, retries, "Keep my
  best try", a second wedding, and saving a picture. Each card was opened at seven sizes, from 320 by
  480 to 1280 by 800. Most runs had their frames stepped by hand.
- Held keys, double clicks, two thumbs, a burst of presses at the snap, and a pause just before the
  photograph. No try was photographed twice.
- Two tabs, saved values that were cut short, and storage that was full or blocked. The higher record
  and rosette survived the other tab, and a save that failed said so.
- Several thousand tries on the rules alone, with a dog that herded, idled, barked in rhythm or ran
  at random. Each reached its photograph without a panic, and the water added up in the 1,000 random
  ones, where I checked it. Neither idling nor barking from the start ever won.

I didn't try another browser or a real phone, and didn't listen to the sounds.

### Bugs, worst first

Each but the last begins by stopping the best man. Places are in meters from the deck's middle, to
the right and to the front, and the gold circle's middle is at (1.5, 4.35).

1. **Clicking "Snap!" with a mouse takes no photograph, and costs the halo.**
   - Input: at 1280 by 800, click the middle of the gold circle once the dog is there. The big button
     reads "Snap!". Move the mouse straight to that button, in a fifth of a second, and click it.
   - Right: the photograph at once, with "Nobody suspects a thing." The ticket for snapping counts
     the big button as a press, and the hint says "Press again for the photograph."
   - Seen: the dog got up and followed the mouse, and the button went back to "Sit!" before the
     click. The countdown ran out, and the album got "The dog declined to pose. Suspicious."
2. **A double tap on "Carry on" takes a sitting dog out of the circle.**
   - Input: on a phone, 375 by 553, sit in the gold circle and pause. Tap "Carry on" twice, about a
     tenth of a second apart, and touch nothing else.
   - Right: the dog stays sitting, and keeps its halo, as it does after one tap. README.md says that
     a tap in the first half second after a card is held back "so a stray press can't cost you".
   - Seen: the dog ran to (-2.0, 2.7), where the button had been, and the album got "The dog declined
     to pose. Suspicious."
3. **A click in the gold circle doesn't snap if it's over a meter from the dog.**
   - Input: with a mouse, sit the dog at (0.75, 4.35), which is inside the circle, so that the button
     reads "Snap!". Move to (1.8, 4.35), which is 30 cm from the middle, and click at once.
   - Right: the photograph. README.md and the ticket's case 4 both say that a click in the circle
     takes it.
   - Seen: the dog got up, ran there and sat again, and the countdown went on.
4. **The pause button does nothing while a thumb is leading the dog.**
   - Input: on a phone, during a speech, keep one finger on the deck and tap Pause with another.
   - Right: the pause card. Dragging is how a phone plays, and a second finger does work on "Bark!".
   - Seen: the speech went on.

### For the owner to decide

These are known gaps, and look deliberate, but each can hurt a player.

- **Should a snap be at once when there's water in the air?** The ticket says "at once", and that
  what's left in the awning stays there. README.md has it wait, and the awning goes on emptying
  meanwhile. In 125 snaps made as a late spill began, the wait was up to 5 seconds, up to 521 L left
  the awning after the press, and 38 tries then wet the couple. Nine became wins.
- **Should a tap on the sitting dog snap?** On a 375 by 553 phone the circle is only about 30 pixels
  deep. A tap on the dog's head, 28 pixels above its middle, sent the dog 1.8 m away and cost the halo.
- **Is the last speech's green line fair?** After 40 seconds of the tests' herding, a bark straight at
  the speaker, on a green line, wet the couple in 12 of 100 tries. In the fourth speech it wet them in
  none. README.md says that no color is a promise.
- **Should a small phone show all of the photograph's buttons?** At 375 by 553, a lost try's "Save the
  photograph" is half below the fold. At 320 by 480, none of a win's three buttons shows in full
  without a scroll.
