# Protein contact map

This program shows where a protein opens like a hinge, and which residues are worth labeling in a figure. You give it two shapes of the same chain, each in a PDB or mmCIF file. It fills the terminal with a zoomable triangle that has a square for every pair of residues, colors what changes between the shapes, and saves that map as a figure.

## What the map shows
Residues are matched between the shapes by their *label*, which is their number and any insertion code, as in 52A. So a stretch that one file lacks never shifts the numbering, and never counts as a change. All distances are between alpha carbons.

- A **contact** is a pair of residues that are no farther apart than the *cutoff*, which starts at 8 Å. It's *gained* (blue) if only the second shape has it, *lost* (orange) if only the first does, and *kept* if both do.
- A **patch** is a group of gained contacts, or of lost ones, that lie close together on the map. The residues that are in the most of its contacts are the ones worth labeling.
- A **run** is an unbroken stretch of the chain that stays rigid. No distance inside it changes by more than the *tolerance*, which starts at 1 Å.
- A **piece** is one or more runs that move together, so that the distances between them stay within the tolerance too. Each piece has a letter, which its runs share. Two halves of a domain can have different letters until you raise the tolerance.
- A **hinge** is where the chain goes from one run to the next, if some distance between the two changes by more than twice the tolerance. The largest such change is its *swing*.

## Finding a hinge in the samples
The samples are a made-up protein with a lid that opens and a tail that folds in. From this folder, build the program and open them:

    stet build
    tmp/main samples/closed.pdb samples/open.pdb

The map appears with 15 patches, 3 hinges and 5 runs listed beside it. The cursor starts in the largest patch, on `LEU 24 × ALA 57`.

**1. Press `b` to go to the widest hinge, and then Space to mark its two residues.** In a window of 80 by 24, you'll see this. It's drawn here in symbols, and if your terminal shows colors instead, `s` switches between them.

    closed.pdb:A → open.pdb:A                            170 matched  shading: first
      1 ?##                                         Patches: 15, cutoff 8 Å
        a.###   a 3–43                              ▸21 lost 24–40 × 43–61
     25 a#+####                                      21 lost 101–117 × 122–140
        a#.  .-*+                                    17 gained 125–136 × 162–177
     49 c ..---.###
        c   -.   ####  c 45–79                      Worth labeling (contacts lost)
     73 c    ...###.###                              LEU 24 (4)      GLU 28 (3)
        c    . ....###:##                            MET 31 (3)      ALA 35 (3)
     97 c  ...   ##*#. .#+#  c 85–118                GLN 39 (3)      LEU 46 (3)
    120 b......#+##..#.##.##⊕
    121 b##. ##-:..  ...  .-*##                     Hinges: 3
        b.####+ ..:... ..--- .###  b 120–160        ▸118–120 swings 21.0 Å
    145 b.##...   .      ... .#####                  43–45 swings 20.3 Å
        b##   ..           ..+#. .#*+                160–165 swings 15.2 Å
    169 d                    +++ +++-##  d 165–177
         ?aaaaaaaccccccccccccbbbbbbb·dd             Rigid runs: 5, within 1 Å
         └1      └49        └118 └145                 c  85–118
                                                    ▸ b  120–160
                                                      d  165–177
    PRO 118 × GLY 120  6.033 Å → 5.500 Å  contact kept
    Marked 2: PRO 118, GLY 120
    + gained  - lost  * both  # kept  :.   near to far  ? missing
    arrows move  + - zoom  n p patches  Enter close-up  b hinges  ? keys  q quit

The hinge `118–120` lies between the runs 85–118 and 120–160, and swings by 21.0 Å. Below the map are the cursor's pair, with its distance in each shape, and your marks.

**2. Press `w` to save.** The last line says `Saved contactmap-out/1`.

**3. Press `q` to leave.** The program prints the residues that you marked:

    PRO 118
    GLY 120

**4. Open contactmap-out/1/map.svg** in a browser or a drawing program. It has the whole triangle, with 46 gained contacts in blue and 46 lost ones in orange. The three hinges, `PRO 118` and `GLY 120` are named beside its diagonal. The two tables in that folder have the numbers behind it.

## Options and keys
For your own protein, name its two files in place of the samples. Options choose the chain, the model and the thresholds, and `--help` lists them all. A run needs 8 residues unless `--min-run` says otherwise.

    tmp/main samples/closed.pdb samples/open.pdb --chain A --cutoff 10 --tolerance 1.5

| Key | What it does |
|-|-|
| arrows or `h` `j` `k` `l` | Move the cursor, or pan with Shift |
| `+` `-` `0` | Zoom in, zoom out, show the whole map. The closest zoom prints both distances of each pair, the first shape's on top |
| `n` `p` | Go to the next or previous patch of changed contacts, and list its residues that are most worth labeling |
| Enter | Zoom to the patch nearest the cursor |
| `b` `B`, `r` `R` | Go to the next or previous hinge, or rigid run |
| `g` | Go to a residue or a pair by label, such as `116` or `24 57` |
| Space | Mark the pair's residues. They're printed when you leave |
| `v` | Shade by the first shape, the second, or the change between them, in which rigid pieces show as blocks |
| `c` `C`, `t` `T` | Lower or raise the cutoff, or the tolerance |
| `s` | Switch between colors and symbols |
| `w` | Save the figure and its two tables |
| `?`, `q` | List the keys, quit |

Where the cursor would hide a change, it's drawn as `⊕` for a gain, `⊖` for a loss or `⊛` for both.

Each axis has a band with the piece's letter along each run, `·` outside the runs, and `?` where a shape lacks the residue. Pieces after `z` have longer names, such as `aa`, which are in the list of runs, and the band shows `=` for all of them.

The axes are in label order, but runs and hinges follow the chain. The two differ in a *fusion*, where another protein is spliced into the chain. If that's listed as 2–208, 1001–1106, 219–305, the hinges may read `208–1001` and `1106–219`.

A chain of 5,000 residues takes about half a second to load or to change a threshold. That grows with the square of the length, to about 25 seconds for 35,000. A trajectory needs MODEL records. Without them it's refused for repeating a label, in a time that grows in step with the file's size.

## Leaving residues out
`--skip RANGES` leaves a floppy tail or a fused protein off the map, as in `--skip 1-12,80,1001-1106`. Each item is a residue number, or a range with both ends included. Numbers may be negative, as in `-5--1`, and each covers its insertion codes. Items may overlap, come in any order, and cover numbers that neither shape has. Several `--skip`s act as one, joined with commas in the order given.

Skipped numbers take no room on the axes, and are in no list or table. Patches, runs, pieces and hinges are worked out for what remains. A run ends at a skipped part of the chain, unless that part is a fusion that only one shape has. A patch or a hinge may reach across any skipped part. The header says how many of either shape's labels were skipped, and the figure's caption lists the items.

The program exits with 2 for an empty or malformed item or a range that goes backwards, and with 1 if no label in common remains.

## Saving
`w` saves three files into a new folder `DIR/N`, where N is the lowest number from 1 that names nothing there. DIR is `contactmap-out`, unless you give `--out DIR`. A save covers all of the chain that isn't skipped, with the thresholds and marks in use.

- **map.svg** is the triangle on white, with the runs along its axes, the hinges and marked residues named beside its diagonal, and a caption. Each gained or lost square has its cursor line as a tooltip, and is at least 3 pixels wide when the figure is 1,000. That enlarges them once a chain has more than about 250 residues, and then it's purple where blue and orange overlap.
- **contacts.tsv** has a row for each gained or lost contact, by patch and then in the axes' order: `patch change label1 name1 label2 name2 first second`. The last two are its distance in each shape.
- **residues.tsv** has a row for each label of either shape that isn't skipped: `label name in piece hinge gained lost marked`. `in` is `both`, `first` or `second`. A hinge covers its two ends and the residues between them along the chain. `hinge`, `gained` and `lost` are empty unless both shapes have the residue.

Patches and hinges are numbered from 1, as they're listed on screen.

Saving 5,000 residues takes under a quarter of a second at the usual cutoff. It grows with the number of contacts, to about 0.7 seconds and a figure of 70 MB at 20 Å.

## Limits
### Reading the files
- A placeholder with occupancy 0 counts as a real position, so its contacts can show as gained or lost.
- An mmCIF file that's cut inside its last value is accepted. If a last coordinate of `76.000` is cut to `7`, the residue is read as being there.
- A five-digit number in a PDB file ends the chain, because it spills into the column of the chain's name. Of residues 9981–10020, only those up to 9999 are read.
- Two molecules without chain names are one chain if their numbers go on, as from 1–20 to 21–40, even with a TER between them. A run or a hinge may then join the two.
- If a rotated shape was written with three decimals, the rounding may tip a pair that is within 0.002 Å of a threshold.

### Residues, ligands and ions
- A modified residue with a gap on both sides is left out, since it looks just like a bound amino acid. So is an ATOM there whose name, such as HIE, isn't one of the 20 standard amino acids or UNK.
- A free standard amino acid in an ATOM record counts as a residue, so its contacts can show as gained or lost.
- An ATOM with no residue name always counts, even if it's really a ligand.
- A ligand or an ion counts if its `CA` atom is within 4.3 Å of the alpha carbon that's next to it by label, since it looks bonded. That's so however far the numbers jump, as from residue 20 to an ion at 302. Calcium is the exception: a record never counts if its residue name is `CA`, or if it's in a PDB file and its element is `CA`.
- Bonds are looked for between neighbors by label. A ligand whose label falls between two of them hides their bond, unless it's more than 4.3 Å from every other `CA` atom of the chain. So a distant dipeptide can take a modified residue off the chain.

### Gaps and the chain's order
- Gaps go by labels, and not by whether two neighbors are close enough to be bonded. A numbering that skips by convention, as antibodies' does, ends a run. A residue 0 or a last insertion (52B in 52A, 53) that both shapes lack goes unnoticed.
- The chain's order is taken from the files, so a fusion that both files have sorted by number is read in that order.
- A modified residue in a HETATM record just after a jump in the chain is put after the next lower number. So in a fusion listed as 1–20, 1001–1020, 21–40, an MSE at 1001 goes after 40, and a bend there reads `20–1002`.
- Insertion codes that run backwards can misplace a hinge, because the codes of one number are always read in label order. A chain that's listed as 1H, 1G, … 1A, 1, 2 and bends at 1A gets the hinge `1H–2`.
- A run can cross a fusion that only one shape has, whether or not it's skipped. The fusion above, against a copy without 1001–1020, is the one run `1–40`.
- A hinge across a skipped stretch doesn't say so. If that fusion bends at 1011, `--skip 1001-1020` lists the hinge `20–21`, which reads as a bend between two neighbors.

### The figure and saving
- The caption has file names without their folders, so closed/model.pdb and open/model.pdb look the same there. Long names shrink the triangle.
- If a save had to make folders above DIR, as `new` for `--out new/figs`, and then fails, they stay, empty. The program may remove nothing outside DIR.
- If the program is killed during a save, or the disk also refuses to remove a failed one, its folder may be left with only some of the files.
- An input can't be read through a link that's inside DIR and leads out of it, as may happen with `--out .`. Give its real path, or another DIR.

## What's proved
In short, the main rules of the comparison are proved. Reading the files and showing the results are only tested, and so are which contacts share a patch and that the longest runs are chosen.

It's proved that residues are paired only by equal labels, and that a missing residue never counts as a gained or lost contact. Every gained or lost contact is found, and is in a patch. Every distance inside a run stays within the tolerance, and there's a hinge exactly where two consecutive runs swing by more than twice the tolerance. Rotating a shape changes no distance or contact, if its new coordinates need no rounding. Saving never changes or removes a file that was already there.

The proofs hold for the residues that aren't skipped and at the thresholds in use, even after a key has changed them. Coordinates are rounded to nine decimals, and distances to 0.001 Å.

Every rule below relies on three jobs that are only tested:

- **Reading the files.** That includes telling modified residues from ligands, and choosing among a residue's alternate places. A mistake there can drop a residue or show a false change.
- **Working out the chain's order.** Where that's wrong, as in the limits on gaps and the chain's order, a run may cross a break in the chain, and a hinge may name the wrong residues.
- **Showing the results,** on the screen and in the saved files.

| Proved | Where the proof stops, and tests take over |
|-|-|
| Leaving out ligands changes no record, and never drops one of those that always count. | That those are the ATOMs with a standard name or none, and which of the other records count. |
| Every residue that was read from the chosen chain and model is kept, under its own label, and no other is. | Which chain and model the options choose, and when a file is refused. |
| Residues are paired only by equal labels. Every label of either shape that isn't skipped has one place on the axes, in order. A jump in the numbers leaves a missing stretch, unless it passes only 0 and skipped numbers. So does a missing insertion code, as from 52A to 52C. | How wide that stretch is, that there's none anywhere else, and the numbers that are printed on the axes. |
| A skipped number has no place on the axes, and so is in no contact, patch or run. The axes begin and end at a residue that remains. A pair that remains has the same distances as without `--skip`, and is gained, lost or kept just the same. | Reading the option, that residues.tsv and `g` have only what's on the axes, the header's counts and the caption. |
| No run crosses a break. A break is a jump in the numbers other than from -1 to 1, a skipped residue in label order, or a skipped residue along the chain if both shapes have it. | |
| A pair is gained or lost exactly when its distance crosses the cutoff and moves by more than 0.004 Å. Of the pairs that both shapes have, each that touches in either is listed once, and nothing else is. So a missing residue is never in a gained, lost or kept contact. | That the options and keys set the thresholds that you asked for. |
| Every gained or lost contact is in a patch, and no other pair is. | Which pairs share a patch, that none is counted twice, whether a patch is called gained or lost, its residues that are worth labeling, and that the keys reach every patch. |
| At any zoom, a tile (one square of the map on screen) is marked with a gain or a loss exactly when one of the pairs that it covers has one. | Which tiles are in view, the color or symbol that's drawn for one, and the shading of the other tiles. |
| A distance is the true one to the nearest 0.001 Å. Rotating and shifting either shape leaves the distances, the contacts and the rigid stretches the same, if the new coordinates need no rounding. | That the chosen runs and the rest of the screen stay the same, and rotations that need rounding, as nearly all do. |
| In a run that's called rigid, both shapes have every residue, and every pair's distance stays within the tolerance. It's one unbroken stretch of the chain, among the residues that both shapes have. Runs are at least the minimum length and don't overlap. No stretch outside them could have been a run by these rules. | That the longest runs are the ones chosen, which is tested against a full search. |
| Runs are in one piece only if every distance between them stays within the tolerance. A run is in a later piece only if that fails for some run of each earlier piece. No two pieces have the same letter for the band. | The pieces' full names, and where the letters are drawn. |
| There's a hinge between runs that are consecutive along the chain exactly when some distance between them changes by more than twice the tolerance, and nowhere else. Its swing is the largest such change. It goes from the earlier run's last residue to the later run's first, and the chain passes through no run in between. | That no hinge is listed twice, the order of hinges that swing equally, and how hinges are listed and jumped to. |
| If the residues that both shapes have are in the same positions, nothing is gained or lost, there's no hinge, and all runs are in one piece. | |
| Each gained or lost contact gets exactly one row of contacts.tsv, under a patch that has it, and no other pair gets one. | The rows' order, and writing their labels, names and distances. |
| In the figure, each gained, lost or kept contact gets one square of its kind, and no other pair gets one. Each square covers its own pair's place, however it's enlarged. | Their colors, sizes and tooltips, and writing them into the figure. |
| A residue's `gained` and `lost` count exactly its contacts of that kind. Its `hinge` is one that covers it, and is empty only if none does. | Writing those into residues.tsv, leaving them empty, and its other columns. |
| The names beside the figure's diagonal are placed at least a line apart, between the triangle's top and bottom. | That no other text overlaps or is cut off, which goes by generous guesses at a font's widths. |
| No file that was already there is changed or removed. The program only makes folders, saves under names that are free, and removes an empty folder or the one that the same save made. | Which number is chosen, and that a failed save is removed. |

## What's only tested
All that's in the right-hand column is only tested, and so are the parsing of files, the screen and its keys. The example above is a test too. Each option is tested through the whole program. Every number on the axes, both bands and every change, even under the cursor, are checked on generated screens, for a chain with negative numbers, insertion codes and a wide gap. Runs and hinges are checked against a full search on generated chains, whose stretches are numbered in any order, with and without some skipped. That shuffling a file's records leaves its residues and their positions the same is tested too. So are swapping the letters of alternate places and adding distant ligands, on generated chains, and how long it takes to refuse a trajectory. Saving is tested with each of the disk's calls failing in turn, and with several saves at once. The tests use made-up structures, and none from the Protein Data Bank.

Indexes and arithmetic that aren't proved safe are checked at run time. It isn't proved that the program never panics.
