# Reviews

Points are x,y in steps from the top left, a slash separates strokes, and a stroke curves through a point marked ~.

## 2027-01-09, after "Tell a pupil once that his character is too small"

One bug was found. Each case whose points are given below was typed into the built program.

### Bug: a small character's straight strokes are said to cross where they only touch

- **Input.** Her 天 is 4,6 20,6 / 2,12 22,12 / 12,6 12,12 2,22 / 12,12 22,22. He draws 8,6 16,6 / 6,9 17,9 / 12,6 12,9 6,15 / 12,9 17,14. In both, the third stroke turns by just 45 degrees on the second, as the pen's diagonal keys make it.
- **Right answer.** Only "Your character is too small." A turn of 45 degrees is a corner at any size, so his overlap is 0, like hers, and rule 11 in NOTES.md allows no remark. `j` says "Stroke 3 touches stroke 2." of both drawings. His strokes at twice the size, 5,5 21,5 / 1,11 23,11 / 13,5 13,11 1,23 / 13,11 23,21, get "Every stroke is right."
- **What it did.** It also says "Stroke 3 shouldn't cross stroke 2." If his second stroke ends at 18,9, a step further from that join, the remark goes away. 10 of 57 such small 天 got it. NOTES.md allows this kind of slip only for a curve.

### For the owner to decide

README.md or NOTES.md allows each of these, but they could hurt a user.

1. **A first stroke that's right can be called missing or backward.** This is the open question in NOTES.md. A pupil who traces the first stroke of the starter's 亻 exactly, 8,2 6,8~ 2,13, and checks, gets "Your character is too small.", "Stroke 1 is missing." and "Stroke 2 is too long." The traced first strokes of 二, 六, 学, 黑 and 汉 are called missing too. Her 我 is 11,2 3,5 / 2,9 22,9 / 7,4 7,22 4,21 / 2,16 12,13 / 14,2 15,12 21,22 22,18 / 20,12 11,21 / 18,3 20,6. If he draws just its first stroke, the right way but two steps low, 11,4 3,7, he gets "Stroke 1 is missing." and "Stroke 2 is backward."
2. **A small copy's remarks can depend on where it is,** though the ticket says "wherever in the square he wrote it". Hers is 6,4 6,20~ 20,20 20,16 / 18,8 6,12. At half size, 2,14 2,22~ 9,22 9,20 / 8,16 2,18 is only too small. The same keys in the corner, 0,16 0,24~ 7,24 7,22 / 6,18 0,20, also get "Stroke 1 has a corner too many.", since the edge flattens the curve.
3. **A small curved copy with a backward stroke can get a false remark about a join or a corner,** though rule 12 says "in whatever order and direction". Hers is 7,13 11,9~ 5,11 / 15,9 7,11. He draws 5,8 7,6~ 4,7 / 5,7 9,6, and is also told "Stroke 2 shouldn't cross stroke 1." About one in 850 random two-stroke copies of this kind got a false remark.
4. **One stray dot hides that a character is too small.** The ticket's small 天, with 20,20 21,21 added, gets the eight remarks about length and place again, and none about size.
5. **A pupil can delete the teacher's drawings for good,** since there are no accounts. From practicing 人, Esc, `x` and `y` do it.

### What else was tried

- 27 characters, small and in every place in the square: copied, shaky, unfinished, and with a stroke reversed, exchanged or left out. These went through a caller of the marking that isn't committed, as did the counts above. A small attempt of 64 curves took 0.1 s.
- Correcting a component two levels down and printing, grouping twice and undoing, deleting every drawing, long and odd names on the screen and the page, and scrolling the remarks and checking again.
- Two copies at once, closing the terminal, and a library.json that was cut short, deleted or replaced, with the rescued file put back. Nothing was lost. A linked folder works. A library.json that links out of its folder is refused at the start.
- 18,000 random keys, with no panic.
