// The options that choose chains, models and thresholds, through the whole program.
import ./files { Record, pdb_of, record_at }
import ./main { made_up, run_command, samples, screen_after }

with main

// A PDB file with models 1 to 3, each with chains A to C of 12 residues in a line. A residue's name
// says where it's from, so FB2 is in chain B of model 2 of the file whose letter is F.
fn ensemble(letter: Char, spacing: F64) -> Text {
  var text = ""
  for model in 1..=3 {
    text.add("MODEL        {model}\n")
    for chain_id in "ABC".chars {
      line = List.filled_by(12, at => record_at(at + 1, (spacing * F64(at + 1), 0.0, 0.0)))
      name = "{letter}{chain_id}{model}"
      text.add(pdb_of(line.map(record => Record { ..record, chain_id, name })))
    }
  }

  text
}

// Each link of the chain is 0.3 Å longer in the second file.
fn ensembles_with(options: Str) -> Text {
  "{made_up(ensemble('F', 3.8), ensemble('S', 4.1))} {options}".trim()
}

test "each chain and model option chooses from its own file" {
  (options, titles, residue) = each(
    ("", "first:A#1 → second:A#1", "FA1/SA1"),
    ("--chain B", "first:B#1 → second:B#1", "FB1/SB1"),
    ("--second-chain B", "first:A#1 → second:B#1", "FA1/SB1"),
    ("--model 2", "first:A#2 → second:A#1", "FA2/SA1"),
    ("--second-model 2", "first:A#1 → second:A#2", "FA1/SA2"),
    ("--chain B --second-chain C --model 3 --second-model 2", "first:B#3 → second:C#2", "FB3/SC2"),
  )
  screen = screen_after(ensembles_with(options), "q")
  expect screen.starts_with(titles) and screen.contains("× {residue} ")
}

test "a chain or a model that isn't there is refused, with the file that lacks it" {
  (options, message) = each(
    ("--chain D", "first: there's no chain D"),
    ("--second-chain D", "second: there's no chain D"),
    ("--model 4", "first: there's no model 4"),
    ("--second-model 4", "second: there's no model 4"),
  )
  Stdin.after(1s, "q")  // in case it starts anyway
  expect run_command(ensembles_with(options)) == 1 and Log.lines.any(line => line.contains(message))
}

test "a file's only chain doesn't stand in for one that's asked for by name" {
  Stdin.after(1s, "q")  // in case it starts anyway
  expect run_command("{samples} {each("--chain=B", "--second-chain=B")}") == 1
  expect Log.lines.any(line => line.contains("there's no chain B, only A"))
}

test "a senseless threshold is refused" {
  expect run_command("{samples} {each("--cutoff=0", "--tolerance=-1", "--min-run=1")}") == 2
}

// Residues two apart go from 7.6 Å to 8.2 Å, and those three apart from 11.4 Å to 12.3 Å.
test "--cutoff decides which contacts are lost" {
  (options, heading, finding) = each(
    ("", "Patches: 1, cutoff 8 Å", "10 lost 1–10 × 3–12"),
    ("--cutoff 8.2", "Patches: 0, cutoff 8.2 Å", "\nFA1/SA1 1\n"),
    ("--cutoff 11.4", "Patches: 1, cutoff 11.4 Å", "9 lost 1–9 × 4–12"),
  )
  screen = screen_after(ensembles_with(options), "q")
  expect screen.contains(heading) and screen.contains(finding)
  expect screen.contains("Rigid runs: 0, within 1 Å")
}

// A run of four residues stretches by 0.9 Å, one of six by 1.5 Å, and one of eight by 2.1 Å.
test "--tolerance and --min-run decide which runs are rigid" {
  (options, heading, runs) = each(
    ("--tolerance 2.099", "Rigid runs: 0, within 2.099 Å", ""),
    ("--tolerance 2.1", "Rigid runs: 1, within 2.1 Å", "1–8"),
    ("--min-run 5", "Rigid runs: 0, within 1 Å", ""),
    ("--min-run 4", "Rigid runs: 3, within 1 Å", "1–4 5–8 9–12"),
    ("--tolerance 1.5 --min-run 6", "Rigid runs: 2, within 1.5 Å", "1–6 7–12"),
  )
  screen = screen_after(ensembles_with(options), "q")
  expect screen.contains(heading) and runs.words().all(run => screen.contains("  {run}\n"))
  expect screen.contains("Patches: 1, cutoff 8 Å")
}
