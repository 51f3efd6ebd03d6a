// The ships that have sailed. They're kept for good and never change, so they're packed as bytes,
// in about half the memory. The proofs see them as `ships`.
import bytes
import ./ships { Name, Ship }

pub type Archive {
  packed: Map<Name, List<u8>> = Map(),
  pub readonly ships: ProofOnly<SpecMap<Name, Ship>> = proof_only(SpecMap()),
}
  claim every name: Name { @packed.has(name) == @ships.has(name) }
  claim every name, ship in @ships {
    @packed.get(name) is some(record) and bytes.spells(record, ship)
  }

pub fn Archive.new() -> Archive { Archive {} }

pub fn Archive.size(self) -> Size { @packed.size }

pub fn Archive.get(self, name: Name) -> Ship? {
  claim result == @ships.get(name)

  bytes.try_decode<Ship>(try @packed.get(name))
}

pub fn Archive.add(edit self, name: Name, ship: Ship) {
  claim @ships.get(name) == ship
  claim every other: Name {
    other == name or @ships.get(other) == (old @ships).get(other)
  }

  var record = bytes.encode(ship)
  record.shrink_to_fit()
  @packed[name] = record
  @ships = proof_only(@ships.with_entry(name, ship))
}
