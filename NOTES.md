# Notes

## Rules that must always hold

1. Each practice box adds exactly one stroke, in the teacher's order.
2. Correcting a component corrects every character that uses it.
3. A stroke of the right shape drawn backward or out of turn is reported as that mistake, and is never called missing. But where the marking goes by which strokes sit on the teacher's, each of his is judged only against the one that it sits on, and any other is extra.
4. A pupil isn't told that a stroke is backward or out of turn when it wasn't.
5. A pupil who writes in the teacher's order, each stroke in its place, isn't told that anything is out of turn because one stroke is crooked. README.md gives the limits of this rule and the two before.
6. A pupil whose strokes all sit on the teacher's, in her order, isn't told that any is out of turn, but for the one exception in README.md.
7. A stroke is never called missing while he drew one of its shape that isn't counted as the right shape for another.
8. A character never loses a component that it uses, and never contains itself.
9. The teacher's drawings are never lost or overwritten without her being told.
10. The teacher never leaves without her changes being in library.json, or being told where they are.
11. A pupil is told of every join that differs from hers by the rules in README.md, and of no other, unless rule 12 or 14 forbids it.
12. A copy of her strokes gets no remark about a join, in whatever order and direction he draws them. That holds even if two of hers are so alike that his copies are matched the wrong way round.
13. Joins only add remarks. They never change how strokes are matched, or what's said about each.
14. A pupil whose character is a copy of hers to scale, but too small, is told that and nothing else, wherever in the square he wrote it.
15. An attempt that isn't too small is judged just as he drew it.
16. Enlarging never overrides rules 3 to 6. If an attempt, as drawn, is within README.md's limit for them, and enlarging it would change what's called backward or out of turn, he's told that it's too small and it's judged as drawn.
17. A stroke that a pupil traced exactly is never called missing because he hasn't finished. But one that only lands on hers because all of his strokes are moved alike isn't a tracing. README.md gives that limit.
18. A bend elsewhere in a stroke never hides a missing, extra or wrong hook.
19. While rescued drawings lie in her folder, the teacher is told so at every start.

## Other rules that a user would notice

- The pen moves on a grid of 24 by 24 steps.
- Any drawing can be a component of another, and any can be in the lesson.
- A component always fills the area that it was given: its strokes, with a margin of one step, are stretched to it. A correction that makes it larger or smaller, or moves it, is fitted into the same area.
- A group is a run of consecutive strokes or components. Going past the last one selects from the first one to where she began. Undoing the grouping leaves the new component in the library.
- Undo goes back as far as the opening of that drawing. Deleting a drawing asks first and can't be undone.
- New characters start in the lesson, and components made from a group don't. The sheet follows the order of the library, with ten empty boxes under each character.
- Printing means writing a page that a browser prints on A4. Nothing is sent to a printer.
- A character that's too small is enlarged to hundredths of a step, rounding down, and its strokes are matched and its joins measured after that. Its corners, and the ways that they turn, are taken from the strokes as he drew them.
- A copy to scale has her strokes in her order and direction, with each point within a twentieth of a step, at his size, of where hers would be. That covers the pen's rounding of a curve, but not a curve that the edge of the square has flattened. Any other small attempt keeps the pen's rounding, which can tip a borderline corner or join of a curve.
- Each of the pupil's strokes stands for just one of the teacher's. When strokes are matched by shape, and several are alike, it's chosen by where it is within his character, wherever in the square he drew that. If he draws two lines of 三, the other is missing.
- Nearness is the root mean square of the distance between two pens that go along the strokes together, to a hundredth of a step. A stroke that's equally near to two of the teacher's is in the place of neither.
- A stroke has the right shape if its heading is within about 30 degrees of the teacher's on average, or 45 for a dot, wherever it is and whatever its size. Place, length and hooks are separate remarks.
- A hook is a stroke's first or last leg, if that's at most two fifths of the stroke. One that's left out or added gets a remark only if it turns by a right angle or more at one corner, and not in two blunt turns. So a plain upright is accepted for 12,3 12,21 9,22.
- A stroke gets one remark about corners, and a hook's comes before any other. A turn of less than a right angle can stand for a hook if it hangs from the same leg, and is in the last third of the stroke or within three steps of the hook's place. Otherwise it's a bend elsewhere.
- A stroke turns the wrong way if it has a corner or a hook in place of one of hers, but to the other side, at the other end, or pointing more than a right angle away, or about 60 degrees at the stroke's start. At the other end, both have to turn by a right angle or more, or both by less. One that was squeezed to less than a step doesn't count.
- A stroke may be three steps out of place, and its length may be off by three steps or a third of the shorter one's, without a remark.
- When strokes are matched by shape, one of the wrong shape within seven steps of an unmatched one of the teacher's is a try at it. Further off, it's extra.
- An attempt that's in order and in place has no seven-step limit. So any one stroke for 一 is a try at it, however far off. If only other strokes are out of order, the one that's in its turn has no limit either.
- Two lines that tilt into each other's places count as exchanged. For 5,13 19,13 / 2,16 22,16, a pupil who draws 5,13 19,17 / 2,16 22,10 is told that both are out of turn.
- Of two strokes in the wrong order, the one that's further from its turn is reported, or both if it's a tie. Missing and extra strokes don't put others out of turn.
- An overlap is rounded toward zero, to a hundredth of a step.
- The points where a shared stretch begins and ends are part of it, and count as 0. Straight pieces that stay less than two hundredths of a step apart for a whole step run along each other too, so the rounding in a squeeze doesn't make them cross.
- Remarks about joins follow all the others, sorted by the higher stroke number and then the lower. Each counts as a difference, and turns both of his strokes red.
- `j` lists the joins when the pen is up and nothing else is under way, such as redrawing or grouping. No key changes the drawing while the list shows, and `j` or Esc goes back with the selection and undo as they were.
- There are no accounts, so a pupil who leaves practice mode can edit the drawings. His attempts aren't saved.
- Changes are saved within a quarter of a second, not counting time that the program is suspended by Ctrl-Z. A damaged library.json stops the program from starting, and is left as it is.
- If library.json is gone when she leaves, it's written again. If it's damaged or can't be read by then, that counts as a failed save.
- If library.json is sound when she leaves, but no longer holds her drawings in her order, it's left alone. That counts as a failed save if her drawings differ from those that she started with, even if a second copy of the program made the change. Otherwise she leaves quietly, unless an undo wasn't saved. Writing the starter's drawings isn't a change of hers, even if another library got there first.
- If she undid a saved change, and another program kept the undo from being saved, her drawings are rescued, though they're as she started with them. The file may still hold the change that she took back.
- If a save fails, or would overwrite another program's change to library.json, a warning stays on the screen until one works. A failed save may still have changed the file, so it's tried again even if she undoes her change. On leaving, the drawings go to `unsaved-N.json` in the same folder, or else are printed, and the exit code is 1. Rename that file to library.json to use it.
- Any file that's named `unsaved-`, digits and `.json` counts as a rescue, whatever it holds. If the folder can't be listed, she's told that, and the program still starts. Any refusal to start names a rescue, even for want of a terminal.
- After a signal such as SIGTERM, the program has five seconds to save. It then ends by that signal, or with 1 if the save failed.
