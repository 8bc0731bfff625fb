import ./distances { Distances }
import ./shapes { chain_of, matched, straight }

fn listed(sites: [Site]) -> Text { sites.map(site => "{site.label}").join(" ") }

test "a missing stretch doesn't shift the numbering" {
  sites = matched(chain_of(straight(7), [1, 4]), chain_of(straight(7), [3, 4, 5]))
  expect listed(sites) == "1 2 3 4 5 6 7"
  expect listed(sites.filter(site => site.is_matched())) == "2 6 7"
  expect Distances(sites[1], sites[6]) == Distances { first: 19.0, second: 19.0 }
  expect Distances(sites[1], sites[2]) == Distances { first: 3.8, second: none }
}
