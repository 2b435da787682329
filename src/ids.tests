fn plain_first_repeat(ids: [Str]) -> Str? {
  for index, id in ids {
    if ids[..index].has(id) { return id }
  }

  none
}

test "the first repeat is the one that a plain search finds" (names: List<Text>, picks: List<u8>) {
  var ids = names.map(name => name[..])
  for pick in picks {
    if names.get(pick) is some(name) { ids.push(name) }
  }

  expect first_repeat(ids) == plain_first_repeat(ids)
}

// If the hash skipped a byte, the answers would be right but a long list of such ids would be slow.
test "ids of any size that differ in one byte have different hashes" {
  size = each(0..200)
  names =
    List.filled_by(size + 1, at => "{"a".repeat(at)}b{"a".repeat(size)}".first_bytes(size) + "")
  expect Set.of(names.map(name => hash(name))).size == names.size

  var ids = names.map(name => name[..])
  expect first_repeat(ids) is none
  ids.push(names[size / 2])
  expect first_repeat(ids) == names[size / 2]
}
