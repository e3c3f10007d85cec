import codec

// The checksum is from Python's zlib.
test "an envelope, worked by hand" {
  expect codec.hex(seal(7, "abc")) == "5043544c" + "07" + "616263" + "8b1c4918"
}

test "an envelope of any version opens" (version: u8, body: [u8]) {
  expect open(seal(version, body)) == Contents { version, body }
}

test "any change to one byte is caught" {
  sealed = seal(1, "abc")
  for at, original in sealed {
    var bytes = copy sealed
    for byte in 0..256 {
      bytes[at] = u8(byte)
      expect (open(bytes) is none) == (bytes[at] != original)
    }
  }
}

test "a right checksum isn't enough without the signature and a version" {
  var bytes = copy each("", "PCTL", "PCTX1abc").bytes
  bytes.put_le32(crc.crc32(0, bytes))
  expect open(bytes) is none
}
