import ./finder { read_at_254 }

test "the threads are the coarsest stripes that go into the strongest, and are nearly as strong" {
  expect read_at_254([(20, 0, 900), (10, 0, 600)])?.spacing == 1000
  expect read_at_254([(20, 0, 900), (10, 0, 599)])?.spacing == 500
  expect read_at_254([(20, 0, 900), (10, 0, 800), (5, 0, 600)])?.spacing == 2000
  expect read_at_254([(17, 0, 900), (7, 0, 120), (8, 0, 600), (9, 0, 600)])?.spacing == 1176
  expect read_at_254([(17, 0, 900), (8, 0, 800)])?.spacing == 588
  expect read_at_254([(20, 0, 900), (10, 0, 600), (8, 1, 200)])?.spacing == 1000
  expect read_at_254([(20, 0, 900), (10, 0, 600), (8, 1, 201)])?.spacing == 500
  expect read_at_254([(20, 4, 900), (10, 2, 600)])?.spacing == 981
  expect read_at_254([(20, 4, 900), (10, each(-2, 0), 800)])?.spacing == 490
}
