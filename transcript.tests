import ./pool { origin }

test "the due words run to the last overdue one, whatever the stamps before it" {
  var graph = Pool(4), end = origin
  for word, stamp in [40, 10, 50, 30] { end = graph.add_node(end, Word(word), stamp, 0) }
  var transcript = Transcript(4)
  transcript.follow(graph, end)
  expect transcript.due_by(9, released: 0).words.is_empty()
  expect transcript.due_by(each(10, 29), released: 0).words == [0, 1]
  expect transcript.due_by(each(30, 50), released: 0).words == [0, 1, 2, 3]
  expect transcript.due_by(29, released: each(2..=4)).words.is_empty()
  expect transcript.due_by(30, released: 2).words == [2, 3]
}
