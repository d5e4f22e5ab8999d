test "any part of the sources is copied, in steps of any size" (
  lists: List<List<u8>>,
  cuts: [u16; 2],
  step: u8,
) {
  all = lists.flatten()
  start = Int(cuts[0]) % (all.size + 1)
  var output = List.filled(Int(cuts[1]) % (all.size - start + 1), u8(0))
  sources = lists.map(list => list[..])
  var delivery = Delivery.new(sources, start)
  for _ in 0..3 { delivery.advance(edit output, Int(step)) }
  delivery.advance(edit output, output.size)
  expect output == all[start..start + output.size]
}

test "an output that's longer than the sources keeps its other bytes" {
  var output = [u8(9); 5]
  sources = ["ab".bytes, "".bytes, "c".bytes]
  var delivery = Delivery.new(sources, 1)
  delivery.advance(edit output, 5)
  expect output == ['b', 'c', 9, 9, 9]
}
