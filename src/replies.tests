import ./mesh { Point }

test "a check covers the lines since the last one, as text or bytes, wherever they were split" {
  var output = Output(), sent = List<u8>()
  for _ in 0..2 {
    if each(false, true) { output.add_bytes("12345") } else { output.text.add("12345") }
    if each(false, true) { sent.extend(output.take_lines()) }
    if each(false, true) { output.add_bytes("6789") } else { output.text.add("6789") }
    output.add_check()
  }

  // This is CRC-32's published check value.
  expect sent + output.take_lines() == "123456789check cbf43926\n".repeat(2).bytes
}

test "a coordinate is written briefly, and reads back to the same number" (bits: u64) {
  for x in [F64.from_bits(bits), -0.0, 0.1, 1e-320, -F64.max_value()] {
    if not x.is_finite() { continue }  // A mesh's file can't have these.
    var mesh = Mesh(), output = Output()
    point = mesh.add_point(Point { id: 1, x, y: 0.0, z: 0.0 })
    output.add_point(mesh, point)
    written = output.text.words().list()[2]
    expect written.size <= 25 and written.to_float() == x
  }
}
