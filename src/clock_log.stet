// The format of the clock's log, which holds the last time that a statement or CLOCK saved, and the
// last demurrage that each ship was shown. What's written to it is a time, a charge or a snapshot
// of everything, and the rest of the program only sees those.
import bytes { Bytes }
import ./charges { Charge }
import ./harbour { Harbour }
import ./ships { Name, Time }

// All three are saved in this one shape. Older builds only wrote `at`.
data Record { at: Time, charged: List<(Name, Charge)> = [], ends_snapshot: Bool = false }

Record is Bytes { ends_snapshot as "is_complete" }

// A snapshot takes several records, so that writing it takes little memory.
const charges_per_record = 500

// ## Writing

pub fn time_record(at: Time) -> List<u8> {
  claim bytes.spells(result, Record { at })

  bytes.encode(Record { at })
}

// Every record has the log's time, so `at` is the last one that it saved.
pub fn charge_record(at: Time, name: Name, charge: Charge) -> List<u8> {
  claim bytes.spells(result, Record { at, charged: [(name, charge)] })

  bytes.encode(Record { at, charged: [(name, charge)] })
}

pub fn write_snapshot<E>(at: Time, charged: Map<Name, Charge>, write: fn([u8]) fails E) fails E {
  var batch = List<(Name, Charge)>()
  for name, charge in charged {
    batch.push((name, charge))
    if batch.size == charges_per_record {
      write(bytes.encode(Record { at, charged: replace(edit batch, []) }))
    }
  }

  write(bytes.encode(Record { at, charged: batch, ends_snapshot: true }))
}

// ## Reading

// Without a whole snapshot, the log is new or an older build's, and `charged` may be missing some.
pub data Contents { time: Time = 0, charged: Map<Name, Charge> = Map(), has_snapshot: Bool = false }

// Returns false if the record can't be read. Only the charges of ships in port are kept.
pub fn Contents.replay(edit self, encoded: [u8], state: Harbour) -> Bool {
  record = bytes.try_decode<Record>(encoded) else return false
  @time = record.at
  for (name, charge) in record.charged {
    if state.in_port.has(name) { @charged[name] = charge }
  }

  if record.ends_snapshot { @has_snapshot = true }
  true
}

// Older builds didn't log whose statements were shown, so any that could have been counts.
pub fn assumed_charges(state: Harbour, as_of: Time) -> Map<Name, Charge> {
  claim every name, ship in state.in_port { result.get(name) == charges.shown(ship, as_of) }

  var charged = Map<Name, Charge>()
  for name, ship in state.in_port {
    if charges.shown(ship, as_of) is some(charge) { charged[name] = charge }
  }

  charged
}
