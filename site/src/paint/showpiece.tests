fn line(point_count: Size) -> List<Vector> { List.filled_by(point_count, i => xy(F64(i), 0.0)) }

test "the gold fills the cracks in the order that they were made, however long they are" {
  lines = [line(900), line(2), line(98)].list()
  expect first_share(lines, 0.0) == []
  expect first_share(lines, 0.5) == [line(500)]
  expect first_share(lines, 0.95) == [line(900), line(2), line(48)]
  expect first_share(lines, 1.0) == lines
}
