test read_number {
  "1"                              => some(1)
  "999999"                         => some(999_999)
  " 007 "                          => some(7)
  "\u{a0}12\t"                     => some(12)
  "000000000000000000000000000417" => some(417)
  "0"                              => none
  "000"                            => none
  "1000000"                        => none
  "99999999999999999999999"        => none
  "-3"                             => none
  "+3"                             => none
  "4.5"                            => none
  "4 5"                            => none
  "1e3"                            => none
  "rz"                             => none
  ""                               => none
}

test "a label's name reads back as that label" (label: Label) {
  expect Label.from_name(label.name()) == label
}

test "a bad name is refused" {
  name = each("hard-0", "huge-5", "hard", "hard-", "-5", "hard--5", "hard-5-1", "hard-1000000", "")
  expect Label.from_name(name) is none
}

expect Label { grade: :hard, number: 417 }.title() == "Hard 417"
expect Label { grade: :hard, number: 417 }.name() == "hard-417"
expect Label { grade: :easy, number: 999_999 }.next() == Label { grade: :easy, number: 1 }
