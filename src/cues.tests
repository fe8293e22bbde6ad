import ./wire { bundle }

fn note(address: Str) -> List<u8> { wire.message(address) }

// Returns each cue as its tag and its messages' addresses.
fn cues_in(bytes: [u8]) -> List<Text> {
  split(packet.read(bytes))
    .map(cue => "{u64(cue.time)} {cue.messages.map(each => each.address.text).join("")}")
}

test "a message on its own is an immediate cue" { expect cues_in(note("/a")) == ["1 /a"] }

test "a later bundle is a cue of its own, and doesn't part the messages around it" {
  later = bundle(9, [note("/c"), note("/b")])
  expect cues_in(bundle(5, [later, note("/z"), bundle(7, [note("/d")]), note("/a"), note("/z")]))
    == ["5 /z/a/z", "7 /d", "9 /c/b"]
}

test "a nested bundle may have the same time, and its messages keep their place" {
  expect cues_in(bundle(5, [note("/a"), bundle(5, [note("/b")]), note("/c")])) == ["5 /a/b/c"]
}

test "a bundle with no messages makes no cue" {
  expect cues_in(bundle(5, [bundle(6, [])])).is_empty()
}

test "a nested bundle that's earlier is refused, even if it's empty or immediate" {
  expect cues_in(bundle(5, [note("/a"), bundle(4, [note("/b")])])) fails RunsBackward {
    enclosing: TimeTag(5),
    nested: TimeTag(4),
  }

  expect cues_in(bundle(5, [note("/a"), bundle(4, [])])) fails RunsBackward { .. }
  expect cues_in(bundle(5, [bundle(1, [note("/b")])])) fails RunsBackward { .. }
}

test "a bundle is compared with the one just around it, and not with the outermost" {
  expect cues_in(bundle(5, [bundle(9, [bundle(7, [note("/a")])])])) fails RunsBackward {
    enclosing: TimeTag(9),
    nested: TimeTag(7),
  }
}

test "the outermost bundle may have any tag" {
  expect cues_in(bundle(0, [note("/a"), bundle(u64.max_value(), [note("/b")])]))
    == ["0 /a", "{u64.max_value()} /b"]
}
