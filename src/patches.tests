import ./shapes

fn contact_at(row: Size, column: Size, change: Change) -> Contact {
  Contact { pair: Pair { row, column }, change }
}

test "nearby changes of one kind make a patch, and the largest comes first" {
  found = group([
    contact_at(19, 2, :gained),
    contact_at(20, 2, :lost),
    contact_at(23, 4, :lost),
    contact_at(23, 5, :lost),
    contact_at(24, 5, :lost),
    contact_at(26, 5, :kept),
    contact_at(28, 5, :lost),
  ])
  expect found.map(patch => "{patch.pairs.size} {patch.change}").join(", ")
    == "4 lost, 1 gained, 1 lost"
  expect found[0].corners() == (Pair { row: 20, column: 2 }, Pair { row: 24, column: 5 })
  expect found[0].busiest_sites().map(((site, _)) => site) == [5, 23, 2, 4, 20, 24]
  expect found[0].heart() == Pair { row: 23, column: 5 }
}

test "each changed contact is in exactly one patch, and nothing else is" (seed: u64) {
  all_contacts = contacts.find(shapes.random_sites(seed), 8.0)
  grouped = group(all_contacts)
    .flat_map(patch => patch.pairs.map(pair => Contact { pair, change: patch.change }))
  expect grouped.sorted_by(contact => (contact.pair.row, contact.pair.column))
    == all_contacts.filter(contact => contact.change != :kept)
}

test "two pairs are in one patch if they're within 3 on both axes" {
  (down, across) = (each(1, 3, 4), each(-4, -3, 0, 3, 4))
  found = group([contact_at(30, 10, :lost), contact_at(30 + down, 10 + across, :lost)])
  expect found.size == if down <= 3 and across.abs() <= 3 { 1 } else { 2 }
}
