# Reviews

## 2027-01-07, of edefda3
Three bugs, all with modified residues in HETATM records, and all without a warning.

In the inputs below, residue n is an ALA in an ATOM record at (3.8n, 0, 0), and the options are the defaults, unless it says otherwise.

### Bugs, worst first
**1. A modified residue's less occupied place is used, and a contact is falsely lost.**
- *Input.* Both files have residues 1–20, where n is at (15.2, 3.8(n − 4), 0) from 5 on. The first file has these two records for residue 1, each 3.8 Å from residue 2. The second has one HETATM MSE 1, at place A.

      HETATM    1  CA AMSE A   1       3.800   0.000   0.000  0.70
      HETATM    1  CA BMSE A   1       7.600   3.800   0.000  0.30

- *Right answer.* No patch, and the run `a 1–20`. NOTES.md says that the most occupied place is used, and then the shapes are the same. The program gives this answer if the letters A and B are swapped, or if the two records are ATOMs.
- *What it did.* It shows `MSE 1 × ALA 5  7.600 Å → 12.017 Å  contact lost` and the run `a 2–20`. `w` saves that loss in contacts.tsv.

**2. A modified residue that's bonded on both sides is called missing, when it and its neighbors have alternate places.**
- *Input.* Both files have residues 1–20, with a HETATM MSE at 10. In the first, 9, 10 and 11 each have a place A at (3.8n, 0, 0) with occupancy 0.70, and a place B at (3.8n − 0.6, 0, 0) with 0.30.
- *Right answer.* `20 matched`, and the run `a 1–20`. Under either letter, MSE 10 is 3.8 Å from an ATOM on each side, so by NOTES.md it's a residue. The program gives this answer if the letters are swapped.
- *What it did.* `19 matched`, the runs `a 1–9` and `a 11–20`, and `ALA 9 × MSE 10  missing → 3.800 Å  not compared`.

**3. A distant ligand takes a modified residue off the end of the chain.** This needs a ligand that shares a residue's number, so it's rarer.
- *Input.* Both files have residues 1–20, with a HETATM MSE at 20. The first also has a HETATM alpha carbon for SAH 19 of the same chain, at (0, 50, 0), listed last.
- *Right answer.* `20 matched`, and the run `a 1–20`. By NOTES.md ligands don't count, and MSE 20 is 3.8 Å from ALA 19.
- *What it did.* `19 matched`, the run `a 1–19`, and `ALA 19 × MSE 20  missing → 3.800 Å  not compared`.

### For the owner to decide
The *fusion* is listed as 1–20, 1001–1020, 21–40, with its residues 3.8 Å apart in that order.

- **An mmCIF file that's cut inside a row's last value is accepted.** With residue n of 1–20 at (0, 0, 3.8n) and `Cartn_z` as the last column, cutting the final `76.000` to `7` gave 3 lost and 2 gained contacts against the whole file. A PDB file cut there is refused. Only the missing final newline shows the cut. Should such a file be refused?
- **The accepted limit on a modified residue after a jump also breaks rule 4.** In the fusion with an MSE at 21, the runs include `a 1–21`, though the fused protein lies between 20 and 21. It's the same with `--skip 1001-1020`. If just the fused part moves, the hinges read `21–1001` and `1020–22`, where the chain has `20–1001` and `1020–21`.
- **A hinge across a skipped stretch doesn't say so.** With the fusion bent only at 1011, `--skip 1001-1020` lists `20–21 swings 65.6 Å`, which reads as a bend between two neighbors.
- **A run does cross a skipped fusion that only one shape has.** The fusion against a copy without 1001–1020, with those skipped, gives `a 1–40`. README.md says that a run ends wherever a part of the chain is skipped. This belongs with the open question in NOTES.md.
- **These limits in README.md hold as written, and give no warning.** A fusion bent at 1001 that both files have sorted gets the hinge `20–21`. An MSE between two gaps is left out. A numbering that skips splits a run.

### What else I tried, and found right
All of it was through the built program, in tmux.

- 300 random pairs of chains, PDB against mmCIF, with fusions, gaps, insertion codes, negative numbers and `--skip`, and 40 random keys before each save. The header's counts, residues.tsv, the figure's tooltips and contacts.tsv, apart from its patch numbers and order, agreed with a model that I wrote from NOTES.md. In 27 pairs nothing in common remained, and the program exited with 1.
- Malformed and 64-bit ranges, skipping down to one residue, and extreme thresholds.
- Files that are empty, doubled, cut short, piped in by `<(…)`, replaced while open or oddly named, and remarks and text fields that look like records.
- Saving through a link and a dangling one, and ten saves from two viewers at once. An input linked from inside DIR is refused, as README.md says.
- Windows from 1×1 to 300×100, and typing `w` and `q` into the `g` dialog.
- 5,000 noisy residues loaded in under a second and saved in under a second, even at 20 Å or with 2,500 skipped items. Two of a file's 2,000 models loaded in 1.5 seconds.

I read the figure as XML, and didn't see it drawn. Every structure was made up.

## 2027-01-07, a second review, of 0c56bbb
Three more bugs. The code is as it was for the review above, and so are the conventions for inputs. The *samples* are closed and then open.

### Bugs, worst first
**1. A ligand or an ion that isn't marked HETATM counts as a residue, and its contacts are reported as lost.** There's no warning.
- *Input.* Both files have residues 1–20, then TER, and then an ATOM alpha carbon for SAH 21 of the same chain. It's at (19, 6, 0) in the first and (19, 40, 0) in the second, so at least 57 Å from residue 20.
- *Right answer.* `20 matched`, no patch, and the run `a 1–20`. NOTES.md says that ions and ligands don't count, wherever TER is. The program gives this answer if the record is a HETATM.
- *What it did.* `21 matched` and the patch `3 lost 4–6 × 21`, with `SAH 21` first among the residues worth labeling. `w` saves the three losses. The first file against itself gives the run `a 1–21`.
- *Likewise* for an ion in that place, as an ATOM named `CA` with the residue name `CA2+` and no element. And likewise for an mmCIF table with no `group_PDB` column, where SAH 301 has a `label_asym_id` of its own and `.` for its `label_seq_id`.

**2. In symbols, the closest zoom's distances run together and read as other numbers.** Symbols are the default in a terminal with few colors.
- *Input.* The samples at 80×24. Press `s`, zoom all the way in, and go to `120 164`.
- *Right answer.* From the cursor rightward, the second shape's distances can be read as 10, 9.4, 9.7, 8.3 and 9.7. README.md says that this zoom prints both distances of each pair.
- *What it did.* It prints `10.9.4.9.7.8.3.9.7`, so the cursor's 10.135 Å reads as 10.9. Row 162 ends with `10.8.5`.

**3. Refusing a trajectory that has no MODEL records takes minutes.**
- *Input.* The first file has 5,000 frames of residues 1–300, each followed by `END` (119 MB). The second has one frame.
- *Right answer.* Exit with 1 for the repeated label on line 302, within seconds. With MODEL and ENDMDL around each frame, it loads in 0.6 seconds.
- *What it did.* It gave that refusal after 211 seconds. 1,000 frames took 8 seconds, and 2,000 took 31.

### For the owner to decide
- **A second `--skip` silently replaces the first.** The samples with `--skip 1-44 --skip 161-177` show `17 skipped`, where `--skip 1-44,161-177` shows 61. NOTES.md says that it's given once. Should a second be refused, or added?
- **Insertion codes that run backwards get a hinge in the wrong place.** A chain listed as 1H, 1G, … 1A, 1, 2–20 and bent at 1A lists `1H–2 swings 22.1 Å`, though 1H is its free end. That follows NOTES.md on insertion codes, but breaks its rule 7, and README.md's limits don't mention it.
- **Two molecules without chain names are read as one chain, if their numbers go on.** With 1–20 in segment PROA, TER, and then 21–40 in PROB, 30 Å away, the file against itself gives `a 1–40`. If PROB moves by 24 Å, there's a hinge `20–21 swings 24.0 Å`. This follows from gaps going by labels, but breaks rule 4.
- **A placeholder with occupancy 0 counts as a real position.** If the second file has 10 and 11 at (9999, 9999, 9999) with occupancy 0.00, six contacts are lost, such as `3.800 Å → 17299.053 Å`. Should those residues be missing?
- **A PDB number that spills into the chain's column ends the chain.** With 9981–10020 in columns 22–26, the header has `19 matched`, with no warning. Such a file is outside the format.
- **File names can spoil the figure.** closed/model.pdb and open/model.pdb are captioned `model.pdb:A → model.pdb:A`, which doesn't say which way the change goes. With names of 77 characters, the samples' triangle shrinks from 68% of the figure's width to 37%, and its text to 8 pixels.

### What else I tried, and found right
All of it was through the built program, in tmux.

- 4,000 screens of 80 random pairs, after random keys and resizes, in colors and in symbols. Each cell's gains and losses, the axes' numbers and the cursor's labels agreed with a model of mine.
- For those pairs, the model also agreed on which contacts share a patch, the patches' order by size, that `n` lands in its patch, and the residues worth labeling. In their figures, every changed square, axis number and hinge's line was at its own label's place.
- 30 rotated copies of 400 residues, rounded to three decimals, each gave one run and no change.
- Choosing chains and models, a blank chain name, model 0, and alternates with different residue names. Two of the 1,300 chains in a 190 MB mmCIF file loaded in 3 seconds.
- Renaming, removing and remaking DIR between saves, and many keys in one write. The marks are printed after Ctrl-C, SIGTERM and SIGHUP.

I checked the figure by its coordinates, and didn't see it drawn either. Every structure was made up.
