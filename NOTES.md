# Notes

## Open questions
- **How exact is "rotating leaves the map the same"?** A file rounds its coordinates to 0.001 Å, so saving a rotated shape moves its distances by up to 0.002 Å. A pair that close to the cutoff or the tolerance can land on the other side, and no viewer can undo that. We make sure that rounding alone never shows as a gained or lost contact.
- **May a rigid run cross a missing stretch?** We say no, since its distances there are unknown.

## Rules that must always hold
1. A residue is only ever compared with the one that has the same label, and is shown under that label.
2. A missing residue never counts as a lost contact, or as a gained one.
3. Rotating or moving either shape leaves the map the same.
4. A run is called rigid only if all its internal distances stay within tolerance.
5. Every contact that's gained or lost is colored at any zoom, and I can jump to its patch.
6. The residue numbers that I read off belong to the pair under the cursor.
