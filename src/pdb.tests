import ./geometry { Point }
import ./ligands

pub const sample = """
  HEADER    A SAMPLE WITH EVERY KIND OF RECORD THAT MATTERS
  MODEL        1
  ATOM      1  N   GLY A  -1       0.000   0.000   0.000  1.00 10.00           N
  ATOM      2  CA  GLY A  -1    -100.125-200.250-300.375  1.00 10.00           C
  HETATM    3  CA  MSE A  52       1.000   0.000   0.000  1.00 10.00           C
  ATOM      4  CA ASER A  52A      2.000   0.000   0.000  0.30 10.00           C
  ATOM      5  CA BSER A  52A      3.000   0.000   0.000  0.70 10.00           C
  TER       6      SER A  52A
  ATOM      7  CA  LYS B   1       4.000   0.000   0.000
  HETATM    8 CA    CA B 301       5.000   0.000   0.000  1.00 10.00          CA
  HETATM    9  CA  GLU A 302       9.000   0.000   0.000  1.00 10.00           C
  ENDMDL
  MODEL        2
  HETATM    1  CA  MSE A  52       7.000   0.000   0.000  1.00 10.00           C
  ATOM      2  CA  SER A  52A     10.800   0.000   0.000  1.00 10.00           C
  ENDMDL
  """

pub const glycine =
  "ATOM      2  CA  GLY A   7       1.000   2.000   3.125  1.00 10.00           C\n"

pub fn listed(text: Str, model: Int, chain_id: Str) -> Text {
  residues = chain.select(ligands.leave_out(alpha_carbons(text)), model, chain_id).residues
  residues.map((label, residue) => "{residue.name} {label}").join(", ")
}

test "a chain has its residues under their own labels, and no ions or ligands" {
  text = sample.replace("\n", each("\n", "\r\n"))
  expect listed(text, 1, "A") == "GLY -1, MSE 52, SER 52A"
  expect listed(text, 1, "B") == "LYS 1"
  expect listed(text, 2, "A") == "MSE 52, SER 52A"
}

test "coordinates that touch each other are read by their columns" {
  expect alpha_carbons(sample)[0].residue.position == Point.at(-100.125, -200.25, -300.375)
}

test "a chain goes on after a TER that only marks a break" {
  modified = glycine.replace("ATOM  ", "HETATM").replace("GLY A   7", "MSE A  21")
  text = "{glycine}TER\n{glycine.replace("A   7", "A  20")}{modified}"
  expect listed(text, 1, "A") == "GLY 7, GLY 20, MSE 21"
}

test "a damaged record is refused, and not taken for a missing residue" {
  expect alpha_carbons(glycine[..53]) fails BadLine { line: 1, problem: :bad_coordinates }
  expect alpha_carbons(glycine.replace("2.000", each("  nan", "*****", " 1e30"))) fails BadLine {
    line: 1,
    problem: :bad_coordinates,
  }

  expect alpha_carbons(glycine.replace("A   7", "A   ?")) fails BadLine { problem: :bad_label, .. }
  expect alpha_carbons(glycine.replace("1.00 ", "full ")) fails BadLine {
    problem: :bad_occupancy,
    ..,
  }

  expect alpha_carbons("\nMODEL one") fails BadLine { line: 2, problem: :bad_model }
}
