# Protein contact map

A full-screen terminal program that shows which contacts change between two shapes of a protein.
