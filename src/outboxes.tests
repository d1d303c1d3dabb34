fn only_anns() -> Outboxes {
  var boxes = new()
  boxes.add("ann")
  boxes
}

test "a player can fall 64 KB behind, and no further" {
  var boxes = only_anns(), tx = Tx.for_test()
  for _ in 0..63 { boxes.tell(edit tx, "ann", "x".repeat(1023)) }
  (size, is_cut_off) = each((1024, false), (1025, true))
  boxes.tell(edit tx, "ann", "x".repeat(size))
  expect boxes.collect("ann").is_last == is_cut_off
}

test "an outbox that isn't emptied stops growing, and ends its connection" {
  var boxes = only_anns(), tx = Tx.for_test()
  for _ in 0..200 { boxes.send_all(edit tx, [:news("x".repeat(1000))]) }
  outbox = boxes.collect("ann")
  expect outbox.is_last and outbox.text.ends_with("x\nYou fell too far behind. Goodbye.\n")
  expect outbox.text.size < max_outbox_size + 100
}
