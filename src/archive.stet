// The ships that have sailed. They're kept for good and never change, so most are packed as bytes,
// in about half the memory. The proofs see them as `ships`.
import bytes
import ./ships { Name, Ship }

// Packing copies a ship's stoppages, and the memory that they leave may be too scattered to reuse.
pub const max_packed_stoppages = 16

type Kept = packed(List<u8>) | whole(Box<Ship>)

pub type Archive {
  kept: Map<Name, Kept> = Map(),
  pub readonly ships: ProofOnly<SpecMap<Name, Ship>> = proof_only(SpecMap()),
}
  claim every name: Name { @kept.has(name) == @ships.has(name) }
  claim every name, ship in @ships {
    @kept.get(name) is some(kept) and match kept {
      :packed(record) => bytes.spells(record, ship)
      :whole(boxed) => boxed.value == ship
    }
  }

pub fn Archive.new() -> Archive { Archive {} }

pub fn Archive.size(self) -> Size { @kept.size }

pub fn Archive.get(self, name: Name) -> Ship? {
  claim result == @ships.get(name)

  match try @kept.get(name) {
    :packed(record) => bytes.try_decode<Ship>(record)
    :whole(boxed) => boxed.value
  }
}

pub fn Archive.add(edit self, name: Name, ship: Ship) {
  claim @ships.get(name) == ship
  claim every other: Name {
    other == name or @ships.get(other) == (old @ships).get(other)
  }

  @kept[name] = if ship.papers().stoppages.size > max_packed_stoppages {
    :whole(Box.of(ship))
  } else {
    var record = bytes.encode(ship)
    record.shrink_to_fit()
    :packed(record)
  }

  @ships = proof_only(@ships.with_entry(name, ship))
}
