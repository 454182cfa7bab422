test "a splice is the three parts joined" (
  before: List<u8>,
  removed: List<u8>,
  after: List<u8>,
  added: List<u8>,
) {
  var list = before + removed + after
  splice(edit list, before.size, before.size + removed.size, added)
  expect list == before + added + after
}
