// A set of positions. A trap can have most of the source, and hashing that many would stall a step.
import bitset { BitSet }

pub type PositionSet { pub readonly list: List<Size>, bits: BitSet }

pub fn PositionSet.new() -> PositionSet { PositionSet { list: [], bits: BitSet.new() } }

pub fn PositionSet.has(self, position: Size) -> Bool { @bits.has(position) }

pub fn PositionSet.add(edit self, position: Size) {
  if @bits.add(position) { @list.push(position) }
}
