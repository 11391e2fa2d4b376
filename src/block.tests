// The blocks of a file that has tasks of these sizes.
fn blocks_of(sizes: [Size]) -> List<Block> {
  var file = List<u8>()
  for size in sizes {
    position = file.size
    sector.lay_out(edit file, position, List.filled(size, u8(1)), :absent)
  }

  List.filled_by(
    file.size.ceil_div(4096),
    n => parse(file[n * 4096..min(n * 4096 + 4096, file.size)], n * 4096),
  )
}

test "a block names the tasks that start in it, and the one that runs into it" {
  blocks = blocks_of([16, 10_000, 600])
  expect blocks.map(block => block.tasks.map(task => task.position)) == [[0, 32], [], [10_368]]
  expect blocks.map(block => block.owners) == [[], [32], [32]]
  expect blocks.map(block => block.size) == [4096, 4096, 2816]
}

test "a scan skips the middle of a large task" {
  expect blocks_of([16, 10_000, 600]).map(block => block.next_start()) == [8192, 8192, 12_288]
}
