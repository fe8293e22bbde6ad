test "tags whose dates are known" {
  expect "{TimeTag(0x83aa7e80_00000000)}" == "1970-01-01T00:00:00.000Z"
  expect "{TimeTag(0xbc17c200_80000000)}" == "2000-01-01T00:00:00.500Z"
  expect "{TimeTag(0xffffffff_00000000)}" == "2036-02-07T06:28:15.000Z"
  expect "{immediately}" == "immediately"
}

test "a tag between two microseconds is due at the later one" {
  tag = TimeTag(0x83aa7e80_00000001)
  expect not tag.is_due(Moment.epoch())
  expect tag.is_due(Moment.epoch() + 1us)
}

test "a tag is due at its own time" { expect TimeTag(0x83aa7e80_00000000).is_due(Moment.epoch()) }

test "a later tag is rounded up to a whole unit, and only if it has to be" {
  expect TimeTag(5).later_by(1) == TimeTag(5 + 4_294_968)
  expect TimeTag(5).later_by(2500) == TimeTag(0x2_80000005)
  expect TimeTag(0).later_by(2_147_483_647) == TimeTag(9_223_372_032_559_809)
}

test "a later tag never wraps around" {
  expect TimeTag(0xfffffffe_ffffffff).later_by(1000) == TimeTag(u64.max_value())
  expect TimeTag(0xffffffff_00000000).later_by(1000) is none
}
