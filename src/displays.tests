import net { fake_sender }

fn stand(number: Int) -> net.Peer { fake_sender([10, 0, 0, 1], u16(number)) }

fn addresses(texts: [Str]) -> List<Address> {
  texts.map(text => address.read(text) else panic("not an address"))
}

test "a display has from one address up to the limit" {
  var displays = new()
  now = Clock.monotonic()
  most = addresses(["/a"]).flat_map(one => List.filled(max_addresses, one))
  displays.register(stand(1), most, now)
  expect displays.register(stand(1), [], now) fails :no_addresses
  expect displays.register(stand(1), most + addresses(["/b"]), now) fails :too_many_addresses
}

test "when the table is full, only a display that's in it can register" {
  var displays = new()
  now = Clock.monotonic()
  for number in 0..max_displays { displays.register(stand(number), addresses(["/a"]), now) }
  expect displays.register(stand(max_displays), addresses(["/a"]), now) fails :too_many_displays
  displays.register(stand(0), addresses(["/b"]), now)
}

test "a display lasts for a minute from when it last registered, and then frees its place" {
  var displays = new()
  start = Clock.monotonic()
  for number in 0..max_displays { displays.register(stand(number), addresses(["/a"]), start) }
  displays.register(stand(0), addresses(["/a"]), start + 30s)
  expect displays.remove_expired(start + 59_999ms).is_empty()
  expect displays.remove_expired(start + 60s).size == max_displays - 1
  displays.register(stand(max_displays), addresses(["/a"]), start + 60s)
  expect displays.remove_expired(start + 90s) == [stand(0)]
}
