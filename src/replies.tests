fn pieces(reply: Reply, piece_size: Size) -> List<Text> {
  var written = List<Text>()
  reply.write(piece_size, piece => written.push(piece.utf8_lossy()))
  written
}

test "a short reply is written at once, and a long one in pieces that spell the same" {
  expect pieces(:ok("waiting 1"), 9) == ["OK waiting 1\n"]
  expect pieces(:ok("waiting 1"), 8) == ["OK ", "waiting ", "1", "\n"]
  expect pieces(:refused(:not_yours), 9) == ["ERR not_yours\n"]
  expect pieces(:down, 9) == ["ERR down\n"]
}
