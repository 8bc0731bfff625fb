import ./shapes { chain_of, hairpin, matched, rotated, sites_of, straight }

fn listed(sites: [Site], change: Change) -> Text {
  pairs = find(sites, 8.0).filter(contact => contact.change == change).map(contact => contact.pair)
  pairs.map(pair => "{sites[pair.column].label}-{sites[pair.row].label}").join(" ")
}

test "closing a hairpin gains the contacts that opening it loses" {
  (closing, opening) = (sites_of(straight(6), hairpin(6, 3)), sites_of(hairpin(6, 3), straight(6)))
  expect listed(closing, :gained) == "1-5 2-5 1-6 2-6" and listed(closing, :lost) == ""
  expect listed(opening, :lost) == "1-5 2-5 1-6 2-6" and listed(opening, :gained) == ""
}

test "a missing residue's contacts aren't lost" {
  sites = matched(chain_of(hairpin(6, 3)), chain_of(straight(6), [5]))
  expect listed(sites, :lost) == "1-6 2-6"
}

test "a pair at the cutoff touches, and has to move by more than rounding to change" {
  expect classify(Distances { first: 8.0, second: 8.005 }, 8.0) == :lost
  expect classify(Distances { first: 8.0, second: 8.004 }, 8.0) == :kept
  expect classify(Distances { first: 8.001, second: 20.0 }, 8.0) == :apart
}

test "a rotated copy changes no contact, even with many pairs right at the cutoff" (
  yaw: u16,
  roll: u16,
) {
  positions = hairpin(30, 15)
  sites = sites_of(rotated(positions, F64(roll), 1.0), rotated(positions, F64(yaw), F64(roll)))
  expect find(sites, 7.6).all(contact => contact.change is :kept)
}
