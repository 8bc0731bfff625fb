# Protein contact map

A full-screen terminal viewer for two shapes of one protein chain. It plots every pair of residues by distance in a zoomable triangle, colors the contacts that the second shape gains (blue) or loses (orange), and marks the runs that move as rigid pieces and the hinges between them.

    stet build
    tmp/main samples/closed.pdb samples/open.pdb
    tmp/main samples/closed.pdb samples/open.pdb --chain A --cutoff 10 --tolerance 1.5

Each file is PDB or mmCIF, and `--help` lists the options. The samples are a made-up protein with a lid that opens and a tail that folds in.

| Key | What it does |
|-|-|
| arrows or `h` `j` `k` `l` | Move the cursor, or pan with Shift |
| `+` `-` `0` | Zoom in, zoom out, show the whole map. The closest zoom prints both distances of each pair, the first shape's on top |
| `n` `p` | Go to the next or previous patch of changed contacts, and list its residues that are most worth labeling |
| Enter | Zoom to the patch nearest the cursor |
| `b` `B`, `r` `R` | Go to the next or previous hinge, or rigid run |
| `g` | Go to a residue or a pair by label, such as `116` or `24 57` |
| Space | Mark the pair's residues. They're printed when you leave |
| `v` | Shade by the first shape, the second, or the change between them, in which rigid pieces show as blocks |
| `c` `C`, `t` `T` | Lower or raise the contact cutoff (8 Å between alpha carbons), or the rigid tolerance (1 Å) |
| `s` | Switch between colors and symbols |
| `?`, `q` | List the keys, quit |

Each axis has a band with a letter along each rigid run, `·` outside the runs, and `?` where a shape lacks the residue. Runs with the same letter move together. Pieces after `z` have longer names, such as `aa`, which are in the list of runs, and the band shows `=` for all of them.

A chain of 5,000 residues takes about half a second to load or to change a threshold. That grows with the square of the length, to about 20 seconds for 35,000.

## What's proved
These are about the comparison of two chains once they've been read, with distances rounded to 0.001 Å.
- Residues are paired only by equal labels. That every label is on the axes once, in order, is only tested.
- A pair with a residue missing from either shape is never listed as a gained, lost or kept contact.
- Given a pair's two distances, it's gained or lost exactly when it crosses the cutoff and moves by more than 0.004 Å. The search for contacts skips no pair.
- A distance is the true one to the nearest 0.001 Å. A rotation and shift doesn't change it, if the new coordinates need no rounding. That the whole map then stays the same is only tested, and so are rotations that need rounding.
- In a run that's called rigid, both shapes have every residue, and every pair's distance stays within the tolerance. That the longest runs are the ones found is only tested, against a full search.

## What's only tested
Reading files; grouping into patches, pieces and hinges; that every change is colored at any zoom and can be jumped to; and all of the screen and its keys, including the labels shown for the cursor. The tests use made-up structures, and none from the Protein Data Bank. Indexes and arithmetic that aren't proved safe are checked at run time.
