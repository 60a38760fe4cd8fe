# Reviews

The three bugs below have since been mended, and the owner has settled the questions. README.md says what holds today.

## 2027-01-08, after hints (1dd0006)

One bug was found, and it takes damaged storage. None was found in hints, the seedling or the garden.

### Tried

- The served page in Chromium, by mouse, keys and touch: hints with Undo, a shower and Try again, a dialog that opens during a drag, two fingers, a canceled touch and double clicks. Pictures of puzzles 5, 6 and 8, at sizes from 568 by 320 to 1000 by 600, and at 390 by 800.
- Saving: a reload, two windows, the bests from before hints, full storage (the page warns), and saved text that's cut short or altered.
- 128,000 random gestures over the eight puzzles, many during a drag. The limit held, each hint altered one leaf at most and one Undo took it back, the hints always ran out, and every arrangement that was sampled could be read back. Each of a solution's hints has dots.
- Eight gardens for about half an hour each, with random gestures. There was no panic and no stuck drop.
- 18,355 changes to one leaf in puzzles 4 to 8, on both sides, at each key press of tilt and each snip. None earns a star, and the highest scores 140.

### Bug: one saved tilt of "NaN" stops every best from being kept

- **Input.** Put this in local storage under `bests`, and reload. No way was found to make the page write it.

      {"bests":{"wrong_way":{"score":25,"changes":[null,null,null,null,null,null,null,null,null,null,null,null,{"facing":-1,"tilt":"NaN","kept":1},null]}}}

  Open puzzle 2, press H, H and R, and wait for the score.
- **Right answer.** Puzzle 1 shows no best, and 1164 is a new best for puzzle 2 that survives a reload. README.md says that "Checking…" lasts a second or two, and that a saved best which doesn't earn its score is dropped. The puzzles' ticket (case 8) says that a new best can still be kept after such damage.
- **What it did.** Puzzle 1 says "Checking…" for good. Puzzle 2 shows "Score 1164" with no "New best!", the list says "No best yet", and nothing is saved. There's no warning. Solving puzzle 1 (1171) doesn't clear it, and nor does a reload. With the same tilt put in site/src/bests_before_hints.json, the seven sound bests stay at "Checking…" too.

### For the owner to decide

README.md gives the first five as rules or limits. All seven were seen.

1. **A nudge of the mouse loses a hint's leaf.** In puzzle 4, rest the mouse on the wettable leaf under the cloud, press H, and move the mouse one pixel. The hint's advice is gone and the leaf under the mouse is picked instead, so B no longer puts the hinted one back. The ticket keeps the advice "until I next do something". Should that count?
2. **A hint can do nothing that's seen.** In puzzle 1, press H, Down, Down, Up, Up and H. The advice says "The child tilted this leaf up", though it differed only by rounding.
3. **A hint can make a better answer worse.** In puzzle 1, H and Down score 1179. After Try again, H changes that to the solution, which scores 1171. Undo brings it back.
4. **Two windows can lose a best.** With showers that ended in the same millisecond or so, both said "New best!", and only one was saved. With showers started 30 ms or more apart, both were.
5. **Choosing the puzzle that's already open wipes its arrangement and its Undo,** without asking.
6. **One unreadable best hides all eight.** With one score saved as `"25"`, in quotes, every puzzle says "No best yet". A score that's merely wrong drops only its own.
7. **A double click on "Let it rain" starts the shower and cancels it,** since the button becomes "Try again". One on "Try again" starts another shower.

## 2027-01-08, a second look (238e1a0)

Two more bugs were found, and ordinary play meets both. The code hasn't changed since the review above, so its bug is still open too.

### Tried

- Leaves against the roof, and each solution's dots against where its water really goes. Most of each leaf's dots lead where most of its water does, except for one leaf of puzzle 8, whose dots show just one of its two streams.
- The garden's and a puzzle's layout at 22 sizes, by touch or by mouse, including phones less the browser's own bars.
- The garden for four hours untouched (243 plants, each replaced within two minutes), and for eight with the child's help off. On 400 plants with every leaf turned at random and some cut, she always earned the flower. After 750 replantings at random moments, the next pot was always dry and no plant earned two flowers.
- A best made by dragging and trimming in each puzzle, then a reload and Show my best. All eight gave the same score and deliveries. Bests also held up with the worker blocked, storage denied (the page warns) or cleared, and leaving the page during a shower and coming back.
- Keys with a dialog open, with the focus on the switch or on a button that has just been disabled, and in capitals. Windows from 1 to 9,000 pixels wide, and a real crash of Chromium's GPU process, after which the picture came back.
- The site that `stet release` builds. It lists the bests from before hints, and the hints earn three stars in all eight puzzles.

It was all in Chromium or in native tests, and the picture was only seen on the software GPU.

### Bug 1: on a small phone held sideways, the garden's toolbar covers the pot and the lowest leaves

- **Input.** Open the page on a touch screen of 568 by 320. Try to drag the long leaf above the pot, at (424, 221), and then tap it near its tip, at (470, 226).
- **Right answer.** The pot is in view, and the leaf can be dragged, as it can at 800 by 390. That leaf is the last step to the pot. README.md says that the page fits small screens, and the tests count this size as one. Its limit about a sideways phone only covers leaves behind the panel, which can still be touched.
- **What it did.** The toolbar takes two rows, which is 101 of the 320 pixels. It lies over the pot, the child and the four lowest leaves, and takes the touches there, so the drag picks up nothing. The tap pressed "Grow a new plant", and the plant was pulled up without asking.
- **Other sizes.** At 640 by 300, the middle of that leaf is under "Grow a new plant", and a tap there also lost the plant. At 640 by 360, the long leaf can be reached, but the pot and most of the three lowest leaves are covered. With this machine's fonts, there are two rows at every width from 560 to 648, and one from 652. A puzzle's toolbar keeps to one row at widths of 568 and 640, and so does the garden's with a mouse at 640 by 360.

### Bug 2: a leaf that's tilted down to the roof pours its water through it

- **Input.** Open puzzle 1. Press Right three times, which picks the wettable leaf above the eave. Press F, then Down six times, so that it's stopped just above the tiles. Press R.
- **Right answer.** Its water lands on the tiles and runs off the eave, as it does with two presses of Down. SPEC.md has the pot sheltered under the roof, and README.md says that no drop skips through the roof. Limits lets a loaded tip pass the roof, but lists no exception for water.
- **What it did.** The dots go straight through the tiles and down the inside of the shelter, and so does the water. Of the 225 specks that the leaf spills, 214 come out beneath the roof. Two of those land in the pot, and count toward the score of 41.
- **It isn't only a bowed tip.** With four presses of Down, 71 of 210 specks come through, and 63 of those do so while the whole midrib is above the roof. With five presses, 187 come through and six reach the pot.

### For the owner to decide

1. **A drag carries on behind the list.** In puzzle 8, hold a leaf with a finger, press P, and move the finger. The panel goes from 0 to 1 of 5 leaves changed while the list is open, though README.md says that nothing moves then. Should opening the list end the drag?
