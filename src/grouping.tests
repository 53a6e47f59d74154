import graph
import ../share/samples { forward, phone }

type Small = Int where 0 <= it <= 7

test "links are followed through other numbers, in both directions and round a loop" {
  links = [forward(3, 4), forward(2, 1), forward(0, 1), forward(4, 2), forward(2, 3), forward(5, 6)]
  expect group_of(phone(0), links) == [phone(0), phone(1), phone(2), phone(4), phone(3)]
  expect group_of(phone(7), links) == [phone(7)]
}

test "the groups are those that the library's union-find makes" (pairs: List<(Small, Small)>) {
  var sets = graph.UnionFind.new(), expected = Map<Int, List<Phone>>()
  for (from, to) in pairs { _ = sets.union(from, to) }
  for n in 0..8 { expected.get_or_insert(sets.find(n), []).push(phone(n)) }

  found = groups(List.filled_by(8, n => phone(n)), pairs.map(((from, to)) => forward(from, to)))
  expect found.map(group => group.sorted()) == expected.values()
}
