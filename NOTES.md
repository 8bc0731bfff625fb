# Notes

## Rules that must always hold
1. A residue is only ever compared with the one that has the same label, and is shown under that label.
2. A missing residue never counts as a lost contact, or as a gained one.
3. Rotating or moving either shape leaves the map the same, apart from what the file's own rounding does to a pair within 0.002 Å of a threshold. A shape never gains or loses a contact against a rotated copy of itself.
4. A run that's called rigid is one unbroken stretch of the chain, with all its internal distances within tolerance.
5. Every contact that's gained or lost shows at any zoom, even under the cursor, and the keys can jump to its patch.
6. The residue numbers that the user reads off belong to the pair under the cursor.
7. A hinge is listed only where the chain goes from one run to the next, and every such place that swings enough is listed.
8. The order of a file's records never changes which residues of the chosen chain and model are matched, or which contacts are gained or lost.
9. What's saved agrees with the viewer at that moment: every gained or lost contact is in the figure and in contacts.tsv exactly once, under its own labels, and no other pair is shown as changed.
10. Saving never changes or removes a file that was already there.
11. Skipping never changes the distances of a pair that remains, or whether its contact is gained, lost or kept.
12. A skipped number takes no room on the axes, and is in no contact, patch, run or table row. The axes begin and end at a residue that remains.
13. Swapping the letters of alternate places never changes which residues count, or where they are, unless their occupancies tie.
14. A distant ligand such as SAH never changes the answer, as an ATOM or a HETATM, whether it's numbered after the chain or shares a residue's number.
15. No `.` or `:` ever touches a distance that's printed on the map, apart from its own decimal point.

## Other rules
### Reading the files
- A label is the author's residue number and insertion code, or the serial number in an mmCIF chain that has none of the author's.
- One chain of each file is compared. The second file's is the one with the same name, or its only one, unless `--second-chain` says otherwise.
- Residues with one label but different names are still matched, as a mutation would be. The header counts them.
- The program exits with 1 for a damaged alpha carbon record, a label that's used twice, an mmCIF chain in which only some residues have the author's label, a coordinate beyond 100,000 Å, or shapes with no label in common.

### Ligands and alternate places
- Modified residues count, but ions and ligands don't, wherever TER is. An ATOM that has no name, or is named as one of the 20 standard amino acids or UNK, always counts. Any other ATOM, or a HETATM, is a residue if its stretch of bonded neighbors has one that always counts or at least three residues. In mmCIF, one with no number is a ligand.
- Two neighbors by label are bonded if any place of one is within 4.3 Å of any place of the other.
- Records with one label are one residue's alternate places if they have letters, one name and one kind of record, or else if they're within 4.3 Å. Otherwise each has to count by its own bonds. The most occupied place is used, or the one with the earliest letter if they tie.
- Two alpha carbons of the chosen chain and model with one label, name, kind of record and alternate letter are a label used twice, if either alone would count as a residue. Where several labels are repeated, that's so if any choice of one record for each would make it count. Otherwise they're ligands.

### The axes and the chain's order
- The list of runs is in the axes' order, whatever the file's, and `r` and `R` follow the axes too.
- Between two residues that remain, the first 20 numbers that neither shape has and that aren't skipped show as a missing stretch. Insertion codes that are passed over show as one missing residue. A jump from -1 to 1 isn't a gap.
- The chain's order is the first file's order of the numbers that have a residue in an ATOM record in both files, in the chosen chain and model. Each counts at its first such record. If that order is simply rising, the second file's is used. Any other number follows the next lower one along the chain, or comes first if none is lower. The insertion codes of one number are in label order, however they're listed.

### Skipping
- The numbers of `--skip` are digits with an optional minus sign, and fit in 64 bits. A space or a plus sign makes an item malformed.
- The files are read whole before anything is skipped. So `--skip` changes neither the chain's order, nor which records are ligands, nor whether a file is refused. It's blamed for leaving no label in common only if there was one.

### Contacts, patches, runs and hinges
- Neighbors along the chain can be a contact, like any other pair.
- Each pair of a patch is within 3 steps of another on both axes.
- A run ends at a skipped residue, and at a missing stretch, even one that's skipped. It also ends wherever the next residue on the axes isn't the next along the chain, among the residues that both shapes have, skipped or not.
- The longest run is taken first, and then the longest of what's left.
- A hinge names the earlier run's last residue and then the later run's first, and `b` and `B` go to that pair. The widest is listed first, and equal ones in the chain's order.

### The screen
- When a tile covers several pairs, it shows a contact in any of them, and is shaded by one near its middle. It's drawn as missing only if all of them are. The cursor is still on one exact pair, which the axes describe at its row and column. Elsewhere they describe a tile's first residue.
- A label that the window is too narrow for is left off the axes, and never cut short.
- The map starts in symbols if the terminal has fewer than 256 colors. The lists beside it need 64 columns, or more if they have to widen for long labels.
- In symbols, the closest zoom has a space for the shading's `.` and `:`, in all three shadings and on the diagonal too. The legend is the same as at other zooms.

### Saved files
- Zoom, cursor, shading, symbols and window size make no difference to a save's bytes.
- A save that fails leaves no part of itself, and the viewer carries on. `Saved DIR/N`, or `Not saved:` and why, covers the screen's last line until the next key, and wraps if it's long.
- In the figure, no text overlaps other text or is cut off. The triangle grows once the names beside it need more lines than it's tall, so the text gets smaller at a given width.
- A long list of skipped items wraps in the caption, between items. A range of one number, such as `5-5`, is written as `5`.
- The figure's axes are numbered where the numbering starts or jumps, and then at round numbers, as there's room. A band has its piece and its range, or just its piece, or no name, as there's room. The pieces' colors repeat after six, as on screen.
- A marked number that neither shape has is named in the figure, but has no row in residues.tsv.
- Odd characters in names never break a saved file. A tab is saved as a space, a mark of text direction is left out, and any other control character is `?`. A table's field that begins with `"` is quoted as spreadsheets expect, and no other is.
