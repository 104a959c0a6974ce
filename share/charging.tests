// What the maker, the reseller and the courier receive, with 0 for nothing.
fn shares(stars: Stars, at_fault: [PartyKind]) -> List<Int> {
  PartyKind.all.map(party => Int(stars_for(party, stars, at_fault) else 0))
}

expect shares(5, []) == [5, 5, 5]
expect shares(1, []) == [1, 1, 1]
expect shares(2, [:courier]) == [0, 0, 2]
expect shares(2, [:courier, :courier]) == [0, 0, 2]
expect shares(3, [:courier, :maker]) == [3, 0, 3]
expect shares(5, [:reseller]) == [0, 5, 0]
expect shares(1, [:reseller, :courier, :maker]) == [1, 1, 1]
