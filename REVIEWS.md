# Reviews

## 2027-01-07, of edefda3
Three bugs, all with modified residues in HETATM records, and all without a warning.

In the inputs below, residue n is an ALA in an ATOM record at (3.8n, 0, 0), and the options are the defaults, unless it says otherwise.

### Bugs, worst first
**1. A modified residue's less occupied place is used, and a contact is falsely lost.**
- *Input.* Both files have residues 1–20, where n is at (15.2, 3.8(n − 4), 0) from 5 on. The first file has these two records for residue 1, each 3.8 Å from residue 2. The second has one HETATM MSE 1, at place A.

      HETATM    1  CA AMSE A   1       3.800   0.000   0.000  0.70
      HETATM    1  CA BMSE A   1       7.600   3.800   0.000  0.30

- *Right answer.* No patch, and the run `a 1–20`. NOTES.md says that the most occupied place is used, and then the shapes are the same. The program gives this answer if the letters A and B are swapped, or if the two records are ATOMs.
- *What it did.* It shows `MSE 1 × ALA 5  7.600 Å → 12.017 Å  contact lost` and the run `a 2–20`. `w` saves that loss in contacts.tsv.

**2. A modified residue that's bonded on both sides is called missing, when it and its neighbors have alternate places.**
- *Input.* Both files have residues 1–20, with a HETATM MSE at 10. In the first, 9, 10 and 11 each have a place A at (3.8n, 0, 0) with occupancy 0.70, and a place B at (3.8n − 0.6, 0, 0) with 0.30.
- *Right answer.* `20 matched`, and the run `a 1–20`. Under either letter, MSE 10 is 3.8 Å from an ATOM on each side, so by NOTES.md it's a residue. The program gives this answer if the letters are swapped.
- *What it did.* `19 matched`, the runs `a 1–9` and `a 11–20`, and `ALA 9 × MSE 10  missing → 3.800 Å  not compared`.

**3. A distant ligand takes a modified residue off the end of the chain.** This needs a ligand that shares a residue's number, so it's rarer.
- *Input.* Both files have residues 1–20, with a HETATM MSE at 20. The first also has a HETATM alpha carbon for SAH 19 of the same chain, at (0, 50, 0), listed last.
- *Right answer.* `20 matched`, and the run `a 1–20`. By NOTES.md ligands don't count, and MSE 20 is 3.8 Å from ALA 19.
- *What it did.* `19 matched`, the run `a 1–19`, and `ALA 19 × MSE 20  missing → 3.800 Å  not compared`.

### For the owner to decide
The *fusion* is listed as 1–20, 1001–1020, 21–40, with its residues 3.8 Å apart in that order.

- **An mmCIF file that's cut inside a row's last value is accepted.** With residue n of 1–20 at (0, 0, 3.8n) and `Cartn_z` as the last column, cutting the final `76.000` to `7` gave 3 lost and 2 gained contacts against the whole file. A PDB file cut there is refused. Only the missing final newline shows the cut. Should such a file be refused?
- **The accepted limit on a modified residue after a jump also breaks rule 4.** In the fusion with an MSE at 21, the runs include `a 1–21`, though the fused protein lies between 20 and 21. It's the same with `--skip 1001-1020`. If just the fused part moves, the hinges read `21–1001` and `1020–22`, where the chain has `20–1001` and `1020–21`.
- **A hinge across a skipped stretch doesn't say so.** With the fusion bent only at 1011, `--skip 1001-1020` lists `20–21 swings 65.6 Å`, which reads as a bend between two neighbors.
- **A run does cross a skipped fusion that only one shape has.** The fusion against a copy without 1001–1020, with those skipped, gives `a 1–40`. README.md says that a run ends wherever a part of the chain is skipped. This belongs with the open question in NOTES.md.
- **These limits in README.md hold as written, and give no warning.** A fusion bent at 1001 that both files have sorted gets the hinge `20–21`. An MSE between two gaps is left out. A numbering that skips splits a run.

### What else I tried, and found right
All of it was through the built program, in tmux.

- 300 random pairs of chains, PDB against mmCIF, with fusions, gaps, insertion codes, negative numbers and `--skip`, and 40 random keys before each save. The header's counts, residues.tsv, the figure's tooltips and contacts.tsv, apart from its patch numbers and order, agreed with a model that I wrote from NOTES.md. In 27 pairs nothing in common remained, and the program exited with 1.
- Malformed and 64-bit ranges, skipping down to one residue, and extreme thresholds.
- Files that are empty, doubled, cut short, piped in by `<(…)`, replaced while open or oddly named, and remarks and text fields that look like records.
- Saving through a link and a dangling one, and ten saves from two viewers at once. An input linked from inside DIR is refused, as README.md says.
- Windows from 1×1 to 300×100, and typing `w` and `q` into the `g` dialog.
- 5,000 noisy residues loaded in under a second and saved in under a second, even at 20 Å or with 2,500 skipped items. Two of a file's 2,000 models loaded in 1.5 seconds.

I read the figure as XML, and didn't see it drawn. Every structure was made up.
