// Lemmas for the laws about saved bytes.

part of envelope

pub proof fn contents_determine_bytes(a: [u8], b: [u8]) {
  require is_intact(a), is_sealed(b, a[4], a[5..a.size - 4])
  claim a == b

  end = a.size - 4
  prove a[..end] == b[..end]
  little_endian_same(a[end..], b[end..])
}

pub proof fn change_is_caught(bytes: [u8], at: Int, byte: u8) {
  require is_intact(bytes), 0 <= at < bytes.size, bytes[at] != byte
  claim not is_intact(bytes.with_item_at(at, byte))

  end = bytes.size - 4
  changed = bytes.with_item_at(at, byte)
  if at < end {
    prove changed[..end] == bytes[..end].with_item_at(at, byte) and changed[end..] == bytes[end..]
    crc.crc32_shows_change(0, bytes[..end], at, byte)
  } else {
    prove changed[..end] == bytes[..end] and changed[end..][at - end] != bytes[end..][at - end]
    little_endian_same(changed[end..], bytes[end..])
  }
}
