// A set of positions. A trap can have most of the source, and hashing that many would stall a step.
import bitset { BitSet }

pub type PositionSet { pub readonly list: List<Size>, bits: BitSet }
  claim @list.all_distinct(position => position)
  claim every position: Size { @bits.has(position) == @list.has(position) }

pub fn PositionSet.new() -> PositionSet {
  claim result.list.is_empty()

  PositionSet { list: [], bits: BitSet.new() }
}

pub fn PositionSet.has(self, position: Size) -> Bool {
  claim result == @list.has(position)

  @bits.has(position)
}

pub fn PositionSet.add(edit self, position: Size) {
  claim @list == if (old @list).has(position) { old @list } else { old @list + [position] }

  if @bits.add(position) { @list.push(position) }
}
