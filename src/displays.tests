import net { fake_sender }

fn stand(number: Int) -> net.Peer { fake_sender([10, 0, 0, 1], u16(number)) }

fn addresses(texts: [Str]) -> List<Address> {
  texts.map(text => address.read(text) else panic("not an address"))
}

test "a display has from one address up to the limit" {
  var displays = new()
  most = addresses(["/a"]).flat_map(one => List.filled(max_addresses, one))
  displays.register(stand(1), most)
  expect displays.register(stand(1), []) fails :bad_addresses
  expect displays.register(stand(1), most + addresses(["/b"])) fails :too_many_addresses
}

test "when the table is full, only a display that's in it can register" {
  var displays = new()
  for number in 0..max_displays { displays.register(stand(number), addresses(["/a"])) }
  expect displays.register(stand(max_displays), addresses(["/a"])) fails :too_many_displays
  displays.register(stand(0), addresses(["/b"]))
}
