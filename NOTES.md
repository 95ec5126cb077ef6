# Notes

## Rules that must always hold

README.md gives the limits of those about checking an attempt.

1. Each practice box adds exactly one stroke, in the teacher's order.
2. Correcting a component corrects every character that uses it.
3. A character never loses a component that it uses, and never contains itself.
4. A stroke of the right shape drawn backward or out of turn is reported as that mistake, and no stroke is called either when it wasn't. A stroke is never called missing while he drew one of its shape that isn't counted as the right shape for another. If an attempt is settled by place, each stroke of his is judged only against the one in whose place it lies, a crooked one puts nothing out of turn, and enlarging never changes what's called backward or out of turn.
5. A stroke that a pupil traced exactly is never called missing because he hasn't finished.
6. A bend elsewhere in a stroke never hides a missing, extra or wrong hook.
7. A pupil whose character is a copy of hers to scale, but too small, is told that and nothing else, wherever in the square he wrote it.
8. A pupil is told of every join that differs from hers by the rules in README.md, and of no other. But a copy of her strokes gets no remark about a join, in whatever order and direction he draws them, even if two of hers are so alike that his copies are matched the wrong way round. Nor does a small copy, by rule 7.
9. The teacher's drawings are never lost or overwritten without her being told. When she leaves, her changes are in library.json or she's told where they are, and while rescued drawings lie in her folder, she's told so at every start.

## Other rules that a user would notice

### Drawing

- A group is a run of consecutive strokes or components. Going past the last one selects from the first one to where she began. Undoing the grouping leaves the new component in the library.
- New characters start in the lesson, and components made from a group don't.
- Deleting a drawing asks first, and can't be undone.
- `j` lists the joins only when the pen is up and nothing else is under way, such as redrawing or grouping. No key changes the drawing while the list shows, and she goes back with the selection and undo as they were.

### Shape, length and place

- A stroke has the right shape if its heading is within about 30 degrees of the teacher's on average, or 45 for a dot, wherever it is and whatever its size.
- A stroke may be three steps out of place, and its length may be off by three steps or a third of the shorter one's, without a remark.
- Enlarging rounds each point down, and strokes are matched and joins are measured after that.
- A copy to scale has her strokes in her order and direction, with each point within a twentieth of a step, at his size, of where hers would be. That covers the pen's rounding of a curve.

### Corners

- A stroke gets one remark about corners, and a hook's comes before any other. A corner with a leg that was squeezed to less than a step doesn't count.
- A hook is a stroke's first or last leg, if that's at most two fifths of the stroke. One that he adds, like one that he leaves out, gets a remark only if it bends by a right angle or more at one corner.
- A bend of less than a right angle can stand for a hook if it hangs from the same leg, and is in the last third of the stroke or within three steps of the hook's place. Otherwise it's a bend elsewhere.
- A stroke "turns the wrong way" if it has a corner or a hook in place of one of hers, but to the other side, at the other end, or pointing more than a right angle away. At the stroke's start, the limit is about 60 degrees. At the other end, both have to bend by a right angle or more, or both by less.

### Matching and order

- Nearness is measured to a hundredth of a step. A stroke that's equally near to two of the teacher's is in the place of neither.
- Each of the pupil's strokes stands for just one of the teacher's. If he draws two lines of 三, the other is missing.
- When strokes are matched by shape, one of the wrong shape within seven steps of an unmatched one of the teacher's is a try at it. Further off, it's extra. But one stroke for 一 is settled by place, so it's a try however far off it is.
- Two lines that tilt into each other's places count as exchanged. For 5,13 19,13 / 2,16 22,16, a pupil who draws 5,13 19,17 / 2,16 22,10 is told that both are out of turn.
- Missing and extra strokes don't put others out of turn.

### Joins

- An overlap is rounded toward zero, to a hundredth of a step.
- The points where a shared stretch begins and ends are part of it, and count as 0. Straight pieces that stay less than two hundredths of a step apart for a whole step run along each other too, so the rounding in a squeeze doesn't make them cross.
- Remarks about joins are sorted by the higher stroke number, and then the lower. Each counts as a difference, and turns both of his strokes red.

### Starting, saving and leaving

- A library.json that's damaged, or is a link to a file outside its folder, stops the program from starting, and is left as it is.
- Any file that's named `unsaved-`, digits and `.json` counts as a rescue, whatever it holds. If the folder can't be listed, she's told that, and the program still starts. Any refusal to start names a rescue, even for want of a terminal.
- Changes are saved within a quarter of a second, not counting time that the program is suspended by Ctrl-Z. If a save fails, or would overwrite another program's change, a warning stays on the screen until one works. A failed save may still have changed the file, so it's tried again even if she undoes her change.
- When she leaves, a library.json that's gone is written again, and one that's damaged or can't be read leads to a rescue. A sound one that no longer holds her drawings in her order is left alone, even if a second copy of the program changed it. Her drawings are then rescued if they differ from those that she started with, or if she undid a saved change and that couldn't be saved. Otherwise she leaves quietly. Writing the starter's drawings isn't a change of hers, even if another library got there first.
- After a signal such as SIGTERM, the program has five seconds to save. It then ends by that signal, or with 1 if the save failed.
