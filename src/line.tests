fn line_of(tapes: [Int], allowed: Size) -> Line {
  var line = Line()
  for tape in tapes { line.join(tape, allowed) }
  line
}

test "a tape that has been passed over enough goes before any behind it" {
  var line = line_of([1, 2, 3, 4], allowed: 2)
  line.serve(1)
  expect line.contenders().size == 3
  line.serve(2)
  expect line.contenders().map(entry => (entry.tape, entry.passes)) == [(1, 2)]
  line.serve(0)
  expect line.entries == [Entry { tape: 3, passes: 1, allowed: 2 }]
}

test "with no passes allowed, it's first come, first served" {
  expect line_of([5, 3, 5, 4], allowed: 0).contenders().map(entry => entry.tape) == [5]
  expect Line().contenders().is_empty()
}

test "a stream of newcomers that are always preferred delays a tape by just the limit" {
  allowed = each(0..5)
  var line = line_of([1], allowed), served = 0
  while line.has(1) {
    line.join(100 + served, allowed)
    line.serve(line.contenders().size - 1)
    served += 1
  }

  expect served == allowed + 1
}
