// The encoding of a map from numbers to numbers, which the ledger and the directory share.

must only panic explicitly

import cursor { Cursor }
import leb128

spec fn pair_bytes(pair: MapEntry<Size, Size>) -> List<u8> {
  leb128.encoding(pair.key) + leb128.encoding(pair.value)
}

pub spec fn encoding(map: Map<Size, Size>) -> List<u8> {
  leb128.encoding(map.size) + map.entry_list().flat_map(pair_bytes)
}

pub fn put(edit out: List<u8>, map: Map<Size, Size>) {
  claim out == old out + encoding(map)

  leb128.put(edit out, u64(map.size))
  pairs = map.entry_list()
  for index, pair in pairs {
    invariant out == old out + leb128.encoding(map.size) + pairs[..index].flat_map(pair_bytes)

    leb128.put(edit out, u64(pair.key))
    leb128.put(edit out, u64(pair.value))
  }
}

pub fn next(edit input: Cursor) -> Map<Size, Size> fails cursor.Error {
  claim every written: Map<Size, Size> {
    if (old input.rest).starts_with(encoding(written)) {
      succeeds and result == written and old input.rest == encoding(written) + input.rest
    }
  }

  count = input.varint_size()
  var map = Map<Size, Size>()
  for index in 0..count {
    invariant every written: Map<Size, Size> {
      if (old input.rest).starts_with(encoding(written)) {
        count == written.size
          and map.entry_list() == written.entry_list()[..index]
          and old input.rest
            == leb128.encoding(count)
              + written.entry_list()[..index].flat_map(pair_bytes)
              + input.rest
      }
    }

    pair = next_pair(edit input)
    map[pair.key] = pair.value
  }

  map
}

fn next_pair(edit input: Cursor) -> MapEntry<Size, Size> fails cursor.Error {
  claim every written: MapEntry<Size, Size> {
    if (old input.rest).starts_with(pair_bytes(written)) {
      succeeds and result == written and old input.rest == pair_bytes(written) + input.rest
    }
  }

  MapEntry { key: input.varint_size(), value: input.varint_size() }
}
