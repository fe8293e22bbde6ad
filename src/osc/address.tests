test "an address is names between slashes" {
  text = each("/a", "/violin/1/page-turn", "/{"x".repeat(max_size - 1)}")
  expect read(text)?.text == text
}

test "an address has no empty name, wildcard, space or other alphabet" {
  expect read(each("", "/", "a", "/a/", "//a", "/a*", "/a?", "/[a]", "/a,b", "/a b", "/#", "/é"))
    is none
  expect read("/{"x".repeat(max_size)}") is none
}
