import codec

test "the bytes are the ones that Python's wave module writes" {
  expect codec.hex(encode([0.0, 1.0, -0.25], 32_000))
    == "524946462a00000057415645666d74201000000001000100007d000000fa000002001000"
      + "64617461060000000000ff7f00e0"
}
