// Lemmas for the laws about saved bytes.

part of envelope

pub proof fn contents_determine_bytes(a: [u8], b: [u8]) {
  require is_intact(a), is_sealed(b, a[4], a[5..a.size - 4])
  claim a == b
}

pub proof fn change_is_caught(bytes: [u8], at: Int, byte: u8) {
  require is_intact(bytes), 0 <= at < bytes.size, bytes[at] != byte
  claim not is_intact(bytes.with_item_at(at, byte))

  end = bytes.size - 4
  if at < end { crc.crc32_shows_change(0, bytes[..end], at, byte) }
}
