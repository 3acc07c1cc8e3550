// The seats that the desk has called certain, remembered so that any which are taken back can be
// announced.
import ./naming

// The most certain seats that a party has had, under its last name.
pub data Call { party: Text, seats: Size }

// `present` has a call for each column, and `gone` for each party that was dropped with some seats.
pub type Calls { pub readonly present: List<Call>, pub readonly gone: List<Call> }
  claim every call in @gone { call.seats > 0 }

// Says that each of these parties has a call in its column, for all of its certain seats.
pub spec fn Calls.covers(self, parties: [Text], certain: [Size]) -> Bool {
  @present.size == parties.size
    and certain.size == parties.size
    and every column, call in @present {
      call.party == parties[column] and certain[column] <= call.seats
    }
}

pub fn Calls.new(parties: [Text], certain: [Size]) -> Calls {
  require certain.size == parties.size

  claim result.covers(parties, certain) and result.gone.is_empty()
  claim every column, call in result.present { call.seats == certain[column] }

  present =
    List.filled_by(parties.size, column => Call { party: parties[column], seats: certain[column] })
  Calls { present, gone: [] }
}

spec fn Calls.all(self) -> [Call] { @present + @gone }

// Says that the party whose call was at `at` now has `column`. Either its name is there, or its
// name is gone and one that had no call has taken its column.
spec fn Calls.moves_to(self, at: Int, parties: [Text], column: Int) -> Bool {
  require 0 <= at < @all().size, 0 <= column < parties.size

  name = naming.key(@all()[at].party)
  heir = naming.key(parties[column])
  heir == name
    or (column == at
      and at < @present.size
      and (every other in parties { naming.key(other) != name })
      and every call in @all() { naming.key(call.party) != heir })
}

// Says that every seat which was called `before` is still called, for the same party.
pub spec fn Calls.remembers(self, before: Calls, parties: [Text]) -> Bool {
  @present.size == parties.size and every at, call in before.all() {
    call.seats == 0 or @gone.has(call) or any column, kept in @present {
      before.moves_to(at, parties, column) and call.seats <= kept.seats
    }
  }
}

// Follows the election to these parties, and calls these seats too.
pub fn Calls.update(edit self, parties: [Text], certain: [Size]) {
  require certain.size == parties.size

  claim @covers(parties, certain) and @remembers(old self, parties)

  // No party is given a call that it never had, or is taken for gone while its name is there.
  claim every column, kept in @present {
    kept.seats == certain[column] or any at, call in (old self).all() {
      (old self).moves_to(at, parties, column) and call.seats == kept.seats
    }
  }

  claim every call in @gone {
    (old self).all().has(call)
      and every name in parties { naming.key(name) != naming.key(call.party) }
  }

  earlier = @present + @gone
  old_keys = earlier.map(call => naming.key(call.party))
  new_keys = parties.map(name => naming.key(name))

  var calls = Calls.new(parties, certain)
  for at, call in earlier {
    has_new_name = at < @present.size and at < parties.size and not old_keys.has(new_keys[at])
    heir: Size? = new_keys.find(old_keys[at]) else if has_new_name { at } else { none }
    if heir is some(column) {
      calls.present[column].seats = max(calls.present[column].seats, call.seats)
    } else if call.seats > 0 {
      calls.gone.push(call)
    }
  }

  self = calls
}
