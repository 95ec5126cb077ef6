# Notes

## Open questions about the spec

- **What does "prints" mean?** The boxes are shown on the screen, and written as a page that a browser prints on A4. Nothing is sent to a printer.
- **Is a component a different thing from a character?** Not here: 女 is both, so any drawing can be squeezed into another, and any can be in the lesson.
- **What if several strokes have the same shape, as in 三?** Each stroke of the pupil's stands for just one of the teacher's, chosen by where it is. So if he draws two of the three, the third is missing.

## Rules that must always hold

1. Each practice box adds exactly one stroke, in the teacher's order.
2. Correcting a component corrects every character that uses it.
3. A stroke of the right shape drawn backward or out of turn is reported as that mistake, and is never called missing.
4. A pupil isn't told that a stroke is backward or out of turn when it wasn't.
5. A character never loses a component that it uses, and never contains itself.
6. The teacher's drawings are never lost or overwritten without her being told.
