import random

type Row { a: u32, b: u32, c: u32 }

Row is Packable<3> {
  fn fields(self) -> [u32; 3] { [@a, @b, @c] }
  fn from_fields(fields: [u32; 3]) -> Row { Row { a: fields[0], b: fields[1], c: fields[2] } }
}

fn Shelf.open_count(self) -> Int { @pages.count(page => page is :open(_)) }

fn check_round_trip(rows: [Row]) {
  packed = pack<Row, 3>(rows)
  expect List.filled_by(page_size, at => unpack<Row, 3>(packed, at)) == rows
}

test "any rows come back as they were packed" (first: Row, more: List<Row>) {
  check_round_trip(List.filled_by(page_size, at => more.get(at % (more.size + 1)) else first))
}

test "fields of every width come back" {
  top = u32((1 << each(0..=32)) - 1)
  check_round_trip(List.filled_by(page_size, at => Row { a: top >> (at % 32), b: top, c: ~top }))
}

test "a shelf holds what a list would, while old items are changed" {
  var shelf = Shelf<Row, 3>.new(), list = List<Row>(), rng = random.new(each(0..3))
  for count in 0..40 * page_size {
    row = Row {
      a: u32(1_000_000 + count),
      b: u32(rng.below(2) * 4_000_000_000),
      c: u32(rng.below(1 << 32)),
    }

    shelf.push(row)
    list.push(row)
    at = rng.below(list.size)
    expect shelf.get(at) == list[at]
    if rng.chance(0.003) {
      shelf.open(at).b = u32(count)
      list[at].b = u32(count)
    }
  }

  expect shelf.open_count() < 30 and List.filled_by(shelf.size, at => shelf.get(at)) == list
}

test "pages that were opened again are packed as more are added" {
  var shelf = Shelf<Row, 3>.new()
  for _ in 0..40 * page_size { shelf.push(Row { a: 1, b: 2, c: 3 }) }
  for at in 0..shelf.size { shelf.open(at).a = 4 }
  expect shelf.open_count() == 40

  for _ in 0..40 * page_size { shelf.push(Row { a: 1, b: 2, c: 3 }) }
  expect shelf.open_count() == open_pages + 1
}
