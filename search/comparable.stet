// Whether two steps are the very same, so that no matching function could tell them apart. `==`
// won't do for that. It ignores the sign of a zero and the order of a Map or a Set, and a type may
// define it in any way.

import type_parts { Array, Read, Slice }

pub trait Comparable reads {
  // It's internal so that no caller can supply a looser test.
  internal is_same_as(self, other: Self) -> Bool uses nothing

  else "Give your type the line `is untangle.Comparable \{ may read }`, or use indexes as steps."
}

F32 is Comparable {
  fn is_same_as(self, other: Self) -> Bool { @bits() == other.bits() }
}

F64 is Comparable {
  fn is_same_as(self, other: Self) -> Bool { @bits() == other.bits() }
}

List<T: Comparable> is Comparable {
  fn is_same_as(self, other: Self) -> Bool { are_same(self, other) }
}

Slice<T: Comparable> is Comparable {
  fn is_same_as(self, other: Self) -> Bool { are_same(self, other) }
}

Array<T: Comparable, n> is Comparable {
  fn is_same_as(self, other: Self) -> Bool { are_same(self, other) }
}

Read<T: Comparable> is Comparable {
  fn is_same_as(self, other: Self) -> Bool { T.is_same_as(self, other) }
}

pub fn are_same<T: Comparable>(a: [T], b: [T]) -> Bool {
  if a.size != b.size { return false }
  for index, value in a {
    if not value.is_same_as(b[index]) { return false }
  }

  true
}

// These two are only tested. `identical` looks at their hash tables too, which no code can see.
Set<K: Key> is Comparable {
  fn is_same_as(self, other: Self) -> Bool {
    if @size != other.size { return false }
    for index in 0..@size {
      if @key_at(index) != other.key_at(index) { return false }
    }

    true
  }
}

Map<K: Key, V: Comparable> is Comparable {
  fn is_same_as(self, other: Self) -> Bool {
    if @size != other.size { return false }
    for index in 0..@size {
      if @key_at(index) != other.key_at(index) { return false }
      if not @value_at(index).is_same_as(other.value_at(index)) { return false }
    }

    true
  }
}

every record of Comparable is Comparable {
  fn is_same_as(self, other: Self) -> Bool {
    for part in Self {
      if not self[part].is_same_as(other[part]) { return false }
    }

    true
  }
}

every wrapper of Comparable is Comparable {
  fn is_same_as(self, other: Self) -> Bool {
    for part in Self {
      if not self[part].is_same_as(other[part]) { return false }
    }

    true
  }
}

every variant of Comparable is Comparable {
  fn is_same_as(self, other: Self) -> Bool {
    match self {
      for case(values) => {
        case(others) = other else return false
        for part in case {
          if not values[part].is_same_as(others[part]) { return false }
        }

        true
      }
    }
  }
}

// Any other type has to be a Key, since `==` sees all of one. A block can't name Key itself.
every other AnyKey is Comparable {
  fn is_same_as(self, other: Self) -> Bool { self == other }
}

pub trait AnyKey: Key {}

every other type is AnyKey {}
