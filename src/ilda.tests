import codec
import ./field { Point }
import ./fixtures { matched_mirrors }
import ./interlock { Projector }
import ./samples { Color }

test "a record, worked by hand" {
  sample = Sample { aim: Point(0x1234, -2), color: Color { red: 1, green: 2, blue: 3 } }
  expect record(sample, false) == [0x12, 0x34, 0xff, 0xfe, 0, 3, 2, 1]
}

test "a frame and an ending, worked by hand" {
  projector = Projector { mirrors: matched_mirrors(2000, 70), forbidden: [], min_speed: 4 }
  frame =
    projector.make_safe([Sample { aim: field.center, color: dark }; 2]) else panic("it's parked")
  start = "494c444100000005" + "00".repeat(16)
  expect codec.hex(pack(frame, 7, 258))
    == start + "0002000701020000" + "0000000040000000" + "00000000c0000000"
  expect codec.hex(ending(258)) == start + "0000000001020000"
}
