# Reviews

## 2027-01-08, at 0de8b52

Three bugs were found, and none is in the patterns, the tally or the links. The program wasn't
changed.

### What was tried

- **The built site, in Chromium,** by mouse, finger and keyboard, from 320 to 1400 pixels wide. Moves
  were refused, called off and dragged off the table. 70 random drags on a plate with marks repeated
  all round were checked against a model, undone, redone, sent as a link and brought back from a print.
- **The proved rules, on the page:** the order, the blends on offer and the tally, for all twelve
  patterns of each preset.
- **Links** with odd characters, after a query, opened in a tab that's in use, and followed by Back.
- **Prints:** double clicks, deleting seven and putting them back, two tabs, a frozen tab, a tab that
  Back restored, full storage and a reload in the middle of a save (both warn), and 15 prints of four
  full layers, which load in 5 seconds.
- **The rules, outside the page.** On 2,500 shapes that lean to the dials' ends, no dashed pin by a
  free rim cut a piece loose. On 500 crowded plates, each after 400 random moves, no pattern was
  missed and every link read back exactly.

The sound and other browsers weren't tried.

### Bugs, worst first

**1. Overprinting from two tabs loses a layer, without a word.**

- *Input.* On the Drum, sprinkle until the plate is full, keep a print and overprint it once. Choose
  No. 4. Open the page in a second tab, and choose No. 2 there. Press Overprint in the first tab, and
  a second later in the second.
- *Right answer.* The print has four layers: Nos. 11, 11, 4 and 2. README.md says that an overprint
  adds its layer and keeps the others, and that a print lasts.
- *What it did.* The print has Nos. 11, 11 and 2, in both tabs and after a reload. No. 4 is on no
  sheet, and neither tab says so. One of the two layers was lost in all seven runs with a gap of 0.3
  to 1.5 seconds, and in neither run with 2 or more. On a print of one layer of the opening sand, a
  gap of 0.1 seconds lost one and 0.3 didn't. This browser had no GPU, so the times may differ.

**2. Escape doesn't call a move off while a tooltip shows.**

- *Input.* The ticket's case 7: on the Drum with a pin in the middle and Move in hand, Tab to the
  plate, and press Enter, Right, Right and Shift+Down. Let the mouse come to rest on Undo, Overprint
  or the speaker until its tooltip shows. Press Escape, and then Enter.
- *Right answer.* The pin is still in the middle, at 251, 350 and 350 Hz, as it is with no tooltip.
  README.md and the tool's own advice say that Escape calls a move off.
- *What it did.* After Escape the pin was still in hand. Enter put it 2 right and 5 down, at 249, 350
  and 356 Hz.

**3. On a phone that's been scrolled, the reason for a refused move can't be seen.**

- *Input.* At 360 by 740, on the Drum with a pin in the middle, choose Move. Scroll down and choose
  No. 6. The plate stays in sight. Drag the pin 39 cells to the right, and lift the finger.
- *Right answer.* The pin stays, and she's told why, as the ticket and README.md say.
- *What it did.* The pin stayed, and nothing on the screen said why. "That's too near the edge, so it
  stays put." was 199 pixels above the top of the window. It's out of sight once the page is scrolled
  by 200 pixels, and so whenever the thumbnails are in view.

### For the owner to decide

1. **Should pins be drawn over the sand?** Sand gathers on a pin and can hide it. On a phone, move the
   Flower's pin 10 right and 10 up, and let No. 11 settle. Only the thumbnails then show where to
   press to move it again.
2. **Should a move spill sand for good?** A large hole that was moved across the Drum spilled 1,500
   of 24,000 grains, and Undo brought back only the hole. That follows the settled limit that loose
   sand isn't kept, though README.md doesn't name moves there.
3. **Should a dial that's turned away and back leave a step to undo?** It leaves one that changes
   nothing, where a move that ends where it began leaves none.
