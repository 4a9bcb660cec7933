# Reviews

## 2027-01-08, at 0de8b52

Three bugs were found, and none is in the patterns, the tally or the links. The program wasn't
changed.

### What was tried

- **The built site, in Chromium,** by mouse, finger and keyboard, from 320 to 1400 pixels wide. Moves
  were refused, called off and dragged off the table. 70 random drags on a plate with marks repeated
  all round were checked against a model, undone, redone, sent as a link and brought back from a print.
- **The proved rules, on the page:** the order, the blends on offer and the tally, for all twelve
  patterns of each preset.
- **Links** with odd characters, after a query, opened in a tab that's in use, and followed by Back.
- **Prints:** double clicks, deleting seven and putting them back, two tabs, a frozen tab, a tab that
  Back restored, full storage and a reload in the middle of a save (both warn), and 15 prints of four
  full layers, which load in 5 seconds.
- **The rules, outside the page.** On 2,500 shapes that lean to the dials' ends, no dashed pin by a
  free rim cut a piece loose. On 500 crowded plates, each after 400 random moves, no pattern was
  missed and every link read back exactly.

The sound and other browsers weren't tried.

### Bugs, worst first

**1. Overprinting from two tabs loses a layer, without a word.**

- *Input.* On the Drum, sprinkle until the plate is full, keep a print and overprint it once. Choose
  No. 4. Open the page in a second tab, and choose No. 2 there. Press Overprint in the first tab, and
  a second later in the second.
- *Right answer.* The print has four layers: Nos. 11, 11, 4 and 2. README.md says that an overprint
  adds its layer and keeps the others, and that a print lasts.
- *What it did.* The print has Nos. 11, 11 and 2, in both tabs and after a reload. No. 4 is on no
  sheet, and neither tab says so. One of the two layers was lost in all seven runs with a gap of 0.3
  to 1.5 seconds, and in neither run with 2 or more. On a print of one layer of the opening sand, a
  gap of 0.1 seconds lost one and 0.3 didn't. This browser had no GPU, so the times may differ.

**2. Escape doesn't call a move off while a tooltip shows.**

- *Input.* The ticket's case 7: on the Drum with a pin in the middle and Move in hand, Tab to the
  plate, and press Enter, Right, Right and Shift+Down. Let the mouse come to rest on Undo, Overprint
  or the speaker until its tooltip shows. Press Escape, and then Enter.
- *Right answer.* The pin is still in the middle, at 251, 350 and 350 Hz, as it is with no tooltip.
  README.md and the tool's own advice say that Escape calls a move off.
- *What it did.* After Escape the pin was still in hand. Enter put it 2 right and 5 down, at 249, 350
  and 356 Hz.

**3. On a phone that's been scrolled, the reason for a refused move can't be seen.**

- *Input.* At 360 by 740, on the Drum with a pin in the middle, choose Move. Scroll down and choose
  No. 6. The plate stays in sight. Drag the pin 39 cells to the right, and lift the finger.
- *Right answer.* The pin stays, and she's told why, as the ticket and README.md say.
- *What it did.* The pin stayed, and nothing on the screen said why. "That's too near the edge, so it
  stays put." was 199 pixels above the top of the window. It's out of sight once the page is scrolled
  by 200 pixels, and so whenever the thumbnails are in view.

### For the owner to decide

1. **Should pins be drawn over the sand?** Sand gathers on a pin and can hide it. On a phone, move the
   Flower's pin 10 right and 10 up, and let No. 11 settle. Only the thumbnails then show where to
   press to move it again.
2. **Should a move spill sand for good?** A large hole that was moved across the Drum spilled 1,500
   of 24,000 grains, and Undo brought back only the hole. That follows the settled limit that loose
   sand isn't kept, though README.md doesn't name moves there.
3. **Should a dial that's turned away and back leave a step to undo?** It leaves one that changes
   nothing, where a move that ends where it began leaves none.

## 2027-01-08, a second look, at 4e50d1f

This looked where the review above didn't. It found four more bugs, numbered on from that review's
three, which haven't been fixed. None of the four loses work or breaks a rule of SPEC.md. The program
wasn't changed.

### What was tried

All of it was in the built site, in Chromium.

- **The sound,** measured at the page's output: pitch, loudness, blends, ringing down and switching off.
- **The frequencies, against a separate solver** on 240 by 240 cells, for about 240 plates without
  pins. A third had their dials at the ends, and a third were packed with holes. All were within about
  3%, but for free rims with the dials at the ends (question 6).
- **Where the sand rests** on 16 awkward plates, by eye, and a downloaded print of four layers.
- **1,248 random steps** that seldom waited for the patterns: presets, dials, blends, links, sand, Undo
  and Redo. The history matched a model, the patterns stayed in order and the tally added up. Ctrl+Z
  also works from a slider, with Caps Lock and on a Russian layout.
- **A poor setting:** the server lost during a visit, a worker that won't load, plain http, storage
  that's blocked (it warns), and no WebAssembly.
- **Short windows,** marks repeated at the least distance allowed, and 81 prints, which load in 4 seconds.

No other browser was tried, so neither was opening one browser's link in another.

### Bugs, worst first

**4. A blend of twin patterns sounds at a random loudness, and sometimes all but silent.**

- *Input.* On the Drum, switch the sound on. Choose No. 1, then No. 2, and blend with No. 3, which
  gives "Nos. 2 + 3 · 350 Hz · 50% No. 3". Repeat those three presses several times.
- *Right answer.* The same figure sounds the same each time, and can be heard. README.md says that the
  speaker lets you hear a blend's patterns, and the sand is shaking just as hard each time.
- *What it did.* In 30 tries, the blend's amplitude ran from 4% to 100% of No. 2's alone, which never
  varied. It was under 10% in four. It held steady at that level, so it was no beat, and Flip didn't
  change it. The opening Flower's Nos. 11 + 12 gave 23% to 95% in twelve visits.

**5. On a phone that's on its side, Punch's choices are out of sight, even when they have the focus.**

- *Input.* At 740 by 360, choose Punch, and scroll to find Once, Mirrored and All round. Or, at 720 by
  360, as on a laptop at double zoom, choose Punch and Tab on from Remove.
- *Right answer.* They come into view with a short scroll, and a control that has the focus can be
  seen. README.md says that tabbing through the controls is tested, though not at this size.
- *What it did.* The three stayed below the window while the page scrolled by 1,083 of its 1,133
  pixels, and nothing showed that they were there. Each took the focus while wholly out of sight. At
  740 by 300 and 844 by 300, Small, Medium and Large were hidden in the same way.

**6. "All round" punches some of a ring's holes and refuses others that have the same room.**

- *Input.* On the Drum, turn Sides to 6 and punch a large hole in the middle. Choose Medium and All
  round, and press 14 cells right of the middle, which is the nearest that a medium hole may go.
- *Right answer.* Six holes, since each leaves the same cell and a half beside the large one. A press
  at 15 gives six, with Nos. 2 and 3 both at 325 Hz, and one at 13 gives none.
- *What it did.* It punched four, left out those at the upper and lower right, and said "One didn't
  fit." The plate was lopsided, with Nos. 2 and 3 at 305 and 326 Hz, too far apart to blend. With
  Sides at 8 it punched six of eight, and of small holes at 12 cells, four of eight.

**7. One turn of a dial takes two Undos, if a dial had the keyboard's focus.**

- *Input.* On the Drum, Tab to Sides. With the mouse, press Waist at 28, drag it round to 72 and let
  go. Press Undo.
- *Right answer.* Waist is 0, as it is after the same turn with no dial focused. README.md says that
  Undo brings back the figure as it was just before a change.
- *What it did.* Waist was 28, where the turn only began. A second Undo gave 0.

### For the owner to decide

4. **Should the page say when it can't run?** With WebAssembly off (Chromium's `--js-flags=--jitless`),
   it's wholly blank. README.md doesn't say that it's needed.
5. **Should "All round" punch far from the press?** With Sides at 8, a large hole that's asked for 22
   cells from the Drum's middle becomes one hole in the middle, since its copies would crowd. That's
   deliberate, but neither the page nor README.md says so, and a finger gets no ring beforehand.
6. **Should the limit on a free rim's narrow gaps be put more widely?** README.md gives 25%, with all six
   dials at an end. The worst here was 29%: 435 Hz for 337, at Sides 8, Corners, Petals and Waist 100,
   and Twist and Stretch -100. Sides 8 with just Petals, Twist and Stretch at an end was 9% off.
