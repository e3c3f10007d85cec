// The frame around a saved population: a signature, a version, the body and a checksum. Every
// version of the format has to keep it, so that any release can tell another version from damage.

part proofs/envelope

import crc

const signature: [u8] = "PCTL".bytes

// The signature and the version.
const header_size = 5
const checksum_size = 4

pub data Contents { version: u8, body: [u8] }

pub fn seal(version: u8, body: [u8]) -> List<u8> {
  claim is_sealed(result, version, body)

  var bytes = List<u8>()
  bytes.reserve_exact(header_size + body.size + checksum_size)
  bytes.extend(signature)
  bytes.push(version)
  bytes.extend(body)
  bytes.put_le32(crc.crc32(0, bytes))
  bytes
}

// Returns none unless the bytes are just what `seal` would give.
pub fn open(bytes: [u8]) -> Contents? {
  claim (result is not none) == is_intact(bytes)
  claim if result is some(contents) { is_sealed(bytes, contents.version, contents.body) }

  end = bytes.size - checksum_size
  if end < header_size or not bytes.starts_with(signature) { return none }
  if bytes.load_le32(end) != crc.crc32(0, bytes[..end]) { return none }

  Contents { version: bytes[signature.size], body: bytes[header_size..end] }
}

pub spec fn is_intact(bytes: [u8]) -> Bool {
  bytes.size >= 9
    and bytes.starts_with(signature)
    and little_endian(bytes[bytes.size - 4..]) == crc.crc32_of(0, bytes[..bytes.size - 4])
}

pub spec fn is_sealed(bytes: [u8], version: u8, body: [u8]) -> Bool {
  is_intact(bytes) and bytes[4] == version and bytes[5..bytes.size - 4] == body
}
