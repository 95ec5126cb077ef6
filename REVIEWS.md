# Reviews

Points are x,y in steps from the top left, a slash separates strokes, and a stroke curves through a point marked ~.

## 2027-01-09, after "Tell a pupil once that his character is too small"

One bug was found. Each case whose points are given below was typed into the built program.

### Bug: a small character's straight strokes are said to cross where they only touch

- **Input.** Her 天 is 4,6 20,6 / 2,12 22,12 / 12,6 12,12 2,22 / 12,12 22,22. He draws 8,6 16,6 / 6,9 17,9 / 12,6 12,9 6,15 / 12,9 17,14. In both, the third stroke turns by just 45 degrees on the second, as the pen's diagonal keys make it.
- **Right answer.** Only "Your character is too small." A turn of 45 degrees is a corner at any size, so his overlap is 0, like hers, and rule 11 in NOTES.md allows no remark. `j` says "Stroke 3 touches stroke 2." of both drawings. His strokes at twice the size, 5,5 21,5 / 1,11 23,11 / 13,5 13,11 1,23 / 13,11 23,21, get "Every stroke is right."
- **What it did.** It also says "Stroke 3 shouldn't cross stroke 2." If his second stroke ends at 18,9, a step further from that join, the remark goes away. 10 of 57 such small 天 got it. NOTES.md allows this kind of slip only for a curve.

### For the owner to decide

README.md or NOTES.md allows each of these, but they could hurt a user.

1. **A first stroke that's right can be called missing or backward.** This is the open question in NOTES.md. A pupil who traces the first stroke of the starter's 亻 exactly, 8,2 6,8~ 2,13, and checks, gets "Your character is too small.", "Stroke 1 is missing." and "Stroke 2 is too long." The traced first strokes of 二, 六, 学, 黑 and 汉 are called missing too. Her 我 is 11,2 3,5 / 2,9 22,9 / 7,4 7,22 4,21 / 2,16 12,13 / 14,2 15,12 21,22 22,18 / 20,12 11,21 / 18,3 20,6. If he draws just its first stroke, the right way but two steps low, 11,4 3,7, he gets "Stroke 1 is missing." and "Stroke 2 is backward."
2. **A small copy's remarks can depend on where it is,** though the ticket says "wherever in the square he wrote it". Hers is 6,4 6,20~ 20,20 20,16 / 18,8 6,12. At half size, 2,14 2,22~ 9,22 9,20 / 8,16 2,18 is only too small. The same keys in the corner, 0,16 0,24~ 7,24 7,22 / 6,18 0,20, also get "Stroke 1 has a corner too many.", since the edge flattens the curve.
3. **A small curved copy with a backward stroke can get a false remark about a join or a corner,** though rule 12 says "in whatever order and direction". Hers is 7,13 11,9~ 5,11 / 15,9 7,11. He draws 5,8 7,6~ 4,7 / 5,7 9,6, and is also told "Stroke 2 shouldn't cross stroke 1." About one in 850 random two-stroke copies of this kind got a false remark.
4. **One stray dot hides that a character is too small.** The ticket's small 天, with 20,20 21,21 added, gets the eight remarks about length and place again, and none about size.
5. **A pupil can delete the teacher's drawings for good,** since there are no accounts. From practicing 人, Esc, `x` and `y` do it.

### What else was tried

- 27 characters, small and in every place in the square: copied, shaky, unfinished, and with a stroke reversed, exchanged or left out. These went through a caller of the marking that isn't committed, as did the counts above. A small attempt of 64 curves took 0.1 s.
- Correcting a component two levels down and printing, grouping twice and undoing, deleting every drawing, long and odd names on the screen and the page, and scrolling the remarks and checking again.
- Two copies at once, closing the terminal, and a library.json that was cut short, deleted or replaced, with the rescued file put back. Nothing was lost. A linked folder works. A library.json that links out of its folder is refused at the start.
- 18,000 random keys, with no panic.

## 2027-01-09, a second review of the same code

Two more bugs were found, both at full size. The one above is still open. Each case whose points are given below was typed into the built program.

### Bug: a narrow folded stroke passes when it's backward, and is called backward when it isn't

- **Input.** Her 累 is 5,2 5,10 / 5,2 19,2 19,10 / 5,6 19,6 / 12,2 12,10 / 5,10 19,10 / **12,10 7,13 13,12** / 17,11 5,17 19,16 / 17,14 20,18 / 12,17 12,23 10,22 / 8,19 4,22 / 16,19 20,22. He copies it in her order, but his sixth stroke is:
  - (a) 13,11 8,14 12,10, which starts a step from her end and ends just where she starts, or
  - (b) 11,10 8,14 13,11, which runs her way and turns to her side, with each end a step from hers.
- **Right answer.** "Stroke 6 is backward." for (a), by SPEC.md and rule 3 in NOTES.md, and no such remark for (b), by rule 4. Both attempts are within README.md's limit.
- **What it did.** (a) gets "Every stroke is right.", and so does the same stroke from its other end. (b) gets "Stroke 6 is backward." and "Stroke 6 turns the wrong way." If he obeys and turns (b) round, it's no longer called backward.
- **How often.** Seldom, and only with a narrow fold, which squeezing can also make, as with 系 in the top half. Of the 729 ways to draw a stroke of this shape with each point at most one key from hers, 18 were called backward when drawn her way. Drawn from the wrong end, 45 were called neither backward nor the wrong shape.

### Bug: a missing or wrong hook passes if the stroke has a 45-degree bend elsewhere

Pupils will meet this one more often, since the diagonal keys are an easy way to round a corner.

- **Input.** Her 儿 is 8,3 8,13~ 2,22 / 14,3 14,21 22,21 22,17, which ends in a right-angled hook of four steps. He copies the first stroke, and draws the second as 14,3 14,20 15,21 22,21, with one diagonal step at the bend and no hook.
- **Right answer.** "Stroke 2 needs a corner or a hook.", which is what 14,3 14,21 22,21 gets. SPEC.md has the program explain what differs, and NOTES.md only excuses a hook that turns by less than a right angle.
- **What it did.** "Every stroke is right." It says the same of each of these:
  - His hook points down: 14,3 14,19 16,21 22,21 22,24. With a square bend, that gets "turns the wrong way", as NOTES.md requires.
  - Hers is 14,3 14,19 16,21 22,21 22,17, and he traces it exactly but stops before the hook.
  - Her 了 is 5,4 19,4 11,9 / 11,9 13,11 13,22 9,20, and he traces it but stops at 13,22. That hook turns by 117 degrees.
  - He copies the first review's 天, but adds a hook to its third stroke: 12,6 12,12 2,22 2,19.

### For the owner to decide

1. **A hook that points straight up from a curve may be left out.** Her 心 is 4,10 2,16 / 8,7 9,19~ 18,20 18,16 / 11,4 14,8 / 19,8 22,13. If he stops its second stroke at 18,20, every stroke is right. NOTES.md allows it, since the curve leaves a turn of only 80 degrees, but nothing tells her that the hook won't be asked for.
2. **己 and 已 pass for each other at full size.** Her 己 is 5,4 18,4 18,11 / 5,11 18,11 / 5,11 5,21 21,21 21,17, and 已 starts its third stroke at 5,7. That follows the rules for joins and length, but README.md only warns of tiny look-alikes.
3. **A one-step correction to a flat component is greatly magnified.** Place 一, 4,12 20,12, with `5`. Corrected to 4,12 20,11, it rises by seven steps in the character. Redrawn as 4,1 20,1, it lies in the middle, but as 4,0 20,0 it jumps up eleven steps. README.md says that drawing a component elsewhere "hardly shows", and NOTES.md doesn't say that the margin stops at the square's edge.
4. **`u` after correcting a component undoes something else.** Place a component, press `e`, redraw a stroke, and press Esc to see the result. `u` then takes the component out of the character. The correction can no longer be undone, and there's no redo. NOTES.md's rule for undo allows that.

### What else was tried

- 25 characters at full size, many with hooks or folds: moved, shaky, and with a stroke reversed. Also 18 traced to the nearest step, whole and squeezed five ways, which got no remark about a stroke. These 370,000 attempts went through a caller of the marking that isn't committed, as did the counts above.
- The look-alikes 未 and 末, 刀 and 力, 干 and 于, 干 and 千, 日 and 曰, and 已 and 巳, which were all told apart.
- Nine screens and dialogs, resized from 1 by 1 to 500 by 200 and back. Ctrl-Z before a save, and then `fg` and Ctrl-C, or closing the terminal. Nothing was lost.
- A library of 3,000 drawings, nearly all in the lesson. Printing took 0.2 s, and 100 keys 0.3 s.
- A library.json edited by hand to have a repeated id, a cycle, an unknown field, a one-point stroke or a point off the square. A folder that's a file, no terminal, and a sheet.html that can't be written. Each is refused with a message.
