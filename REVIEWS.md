# Reviews

## 2027-01-08, after hints (1dd0006)

One bug was found, and it takes damaged storage. None was found in hints, the seedling or the garden.

### Tried

- The served page in Chromium, by mouse, keys and touch: hints with Undo, a shower and Try again, a dialog that opens during a drag, two fingers, a canceled touch and double clicks. Pictures of puzzles 5, 6 and 8, at sizes from 568 by 320 to 1000 by 600, and at 390 by 800.
- Saving: a reload, two windows, the bests from before hints, full storage (the page warns), and saved text that's cut short or altered.
- 128,000 random gestures over the eight puzzles, many during a drag. The limit held, each hint altered one leaf at most and one Undo took it back, the hints always ran out, and every arrangement that was sampled could be read back. Each of a solution's hints has dots.
- Eight gardens for about half an hour each, with random gestures. There was no panic and no stuck drop.
- 18,355 changes to one leaf in puzzles 4 to 8, on both sides, at each key press of tilt and each snip. None earns a star, and the highest scores 140.

### Bug: one saved tilt of "NaN" stops every best from being kept

- **Input.** Put this in local storage under `bests`, and reload. No way was found to make the page write it.

      {"bests":{"wrong_way":{"score":25,"changes":[null,null,null,null,null,null,null,null,null,null,null,null,{"facing":-1,"tilt":"NaN","kept":1},null]}}}

  Open puzzle 2, press H, H and R, and wait for the score.
- **Right answer.** Puzzle 1 shows no best, and 1164 is a new best for puzzle 2 that survives a reload. README.md says that "Checking…" lasts a second or two, and that a saved best which doesn't earn its score is dropped. The puzzles' ticket (case 8) says that a new best can still be kept after such damage.
- **What it did.** Puzzle 1 says "Checking…" for good. Puzzle 2 shows "Score 1164" with no "New best!", the list says "No best yet", and nothing is saved. There's no warning. Solving puzzle 1 (1171) doesn't clear it, and nor does a reload. With the same tilt put in site/src/bests_before_hints.json, the seven sound bests stay at "Checking…" too.

### For the owner to decide

README.md gives the first five as rules or limits. All seven were seen.

1. **A nudge of the mouse loses a hint's leaf.** In puzzle 4, rest the mouse on the wettable leaf under the cloud, press H, and move the mouse one pixel. The hint's advice is gone and the leaf under the mouse is picked instead, so B no longer puts the hinted one back. The ticket keeps the advice "until I next do something". Should that count?
2. **A hint can do nothing that's seen.** In puzzle 1, press H, Down, Down, Up, Up and H. The advice says "The child tilted this leaf up", though it differed only by rounding.
3. **A hint can make a better answer worse.** In puzzle 1, H and Down score 1179. After Try again, H changes that to the solution, which scores 1171. Undo brings it back.
4. **Two windows can lose a best.** With showers that ended in the same millisecond or so, both said "New best!", and only one was saved. With showers started 30 ms or more apart, both were.
5. **Choosing the puzzle that's already open wipes its arrangement and its Undo,** without asking.
6. **One unreadable best hides all eight.** With one score saved as `"25"`, in quotes, every puzzle says "No best yet". A score that's merely wrong drops only its own.
7. **A double click on "Let it rain" starts the shower and cancels it,** since the button becomes "Try again". One on "Try again" starts another shower.
