# Notes

## Open questions about the spec

- **What does "prints" mean?** The boxes are shown on the screen, and written as a page that a browser prints on A4. Nothing is sent to a printer.
- **Is a component a different thing from a character?** Not here: 女 is both, so any drawing can be squeezed into another, and any can be in the lesson.
- **What if several strokes have the same shape, as in 三?** Each stroke of the pupil's stands for just one of the teacher's, chosen by where it is. So if he draws two of the three, the third is missing.

## Rules that must always hold

1. Each practice box adds exactly one stroke, in the teacher's order.
2. Correcting a component corrects every character that uses it.
3. A stroke of the right shape drawn backward or out of turn is reported as that mistake, and is never called missing.
4. A pupil isn't told that a stroke is backward or out of turn when it wasn't.
5. A character never loses a component that it uses, and never contains itself.
6. The teacher's drawings are never lost or overwritten without her being told.

## Other rules that a user would notice

- The pen moves on a grid of 24 by 24 steps.
- A component's strokes, with a margin of one step, are stretched to fill the area that it was given. A correction that makes it larger is fitted into the same area.
- A group is a run of consecutive strokes or components. Undoing the grouping leaves the new component in the library.
- Undo goes back as far as the opening of that drawing. Deleting a drawing asks first and can't be undone.
- New characters start in the lesson, and components made from a group don't. The sheet follows the order of the library, with ten empty boxes under each character.
- A stroke has the right shape if its heading is within about 30 degrees of the teacher's on average, or 45 for a dot, wherever it is and whatever its size. Place, length and hooks are separate remarks.
- A stroke may be three steps out of place, and its length may be off by three steps or a third, without a remark.
- A stroke of the wrong shape within seven steps of an unmatched one of the teacher's is a try at it. Further off, it's extra.
- Of two strokes in the wrong order, the one that's further from its turn is reported, or both if it's a tie. Missing and extra strokes don't put others out of turn.
- There are no accounts, so a pupil who leaves practice mode can edit the drawings. His attempts aren't saved.
- Changes are saved within a quarter of a second. A damaged library.json stops the program from starting, and is left as it is.
- If a save fails, or would overwrite another program's change to library.json, a warning stays on the screen. On leaving, the drawings go to `unsaved-N.json` in the same folder, or else are printed, and the exit code is 1. Rename that file to library.json to use it.
