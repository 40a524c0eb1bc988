// Decides whether a write changes anything.
//
// `==` won't do. It ignores the order of a Map or a Set and the sign of a zero, which filters and
// clients can see, and it finds a NaN unequal to itself. It also sees the spacing of raw JSON,
// which a save drops.
import json { RawJson }
import sorted { SortedMap }
import type_parts { Array }

// Every type that has `==` meets this. One with private or skipped fields is compared by its `==`,
// unless its own module lends them, with `T is Same { may read }`.
pub trait Same: Equal reads { is_same(self, other: Self) -> Bool uses nothing }

F64 is Same {
  fn is_same(self, other: Self) -> Bool { @bits() == other.bits() }
}

F32 is Same {
  fn is_same(self, other: Self) -> Bool { @bits() == other.bits() }
}

RawJson is Same {
  fn is_same(self, other: Self) -> Bool { self == other or @json() == other.json() }
}

List<T: Same> is Same {
  fn is_same(self, other: Self) -> Bool { are_same(self, other) }
}

Array<T: Same, n> is Same {
  fn is_same(self, other: Self) -> Bool { are_same(self, other) }
}

fn are_same<T: Same>(items: [T], others: [T]) -> Bool {
  items.size == others.size and every i in 0..items.size { items[i].is_same(others[i]) }
}

Deque<T: Same> is Same {
  fn is_same(self, other: Self) -> Bool {
    @size == other.size and every i in 0..@size { self[i].is_same(other[i]) }
  }
}

Set<K: Key + Same> is Same {
  fn is_same(self, other: Self) -> Bool {
    @size == other.size and every i in 0..@size { @key_at(i).is_same(other.key_at(i)) }
  }
}

Map<K: Key + Same, V: Same> is Same {
  fn is_same(self, other: Self) -> Bool {
    @size == other.size and every i in 0..@size {
      @key_at(i).is_same(other.key_at(i)) and @value_at(i).is_same(other.value_at(i))
    }
  }
}

// An ordered key can't hold a float, a Map, a Set or raw JSON, so looking it up is enough.
SortedMap<K, V: Same> is Same {
  fn is_same(self, other: Self) -> Bool {
    @size == other.size
      and @iter().all((key, value) => other.get(key) is some(theirs) and value.is_same(theirs))
  }
}

every record of Same is Same {
  fn is_same(self, other: Self) -> Bool {
    for part in Self {
      if not self[part].is_same(other[part]) { return false }
    }

    true
  }
}

every wrapper of Same is Same {
  fn is_same(self, other: Self) -> Bool {
    for part in Self {
      if not self[part].is_same(other[part]) { return false }
    }

    true
  }
}

every variant of Same is Same {
  fn is_same(self, other: Self) -> Bool {
    match self {
      for case(values) => {
        case(others) = other else return false
        for part in case {
          if not values[part].is_same(others[part]) { return false }
        }

        true
      }
    }
  }
}

every other type is Same {
  fn is_same(self, other: Self) -> Bool { self == other }
}
