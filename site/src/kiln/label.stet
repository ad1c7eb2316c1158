// What a kiln bowl is asked for by: its grade and its number.
import json { Json }
import unicode

pub table Grade | title: Str | fewest_flowers: Size | most_flowers: Size {
  easy          | "Easy"     | 4                    | 6
  medium        | "Medium"   | 7                    | 9
  hard          | "Hard"     | 10                   | 13
}

pub const last_number = 999_999
pub type Number = Int where 1 <= it <= last_number

pub data Label { grade: Grade, number: Number }
pub Label is Json

pub fn read_number(text: Str) -> Number? { Number.of(try unicode.trim(text).parse_digits(10)) }

pub fn Label.title(self) -> Text { "{@grade.title} {@number}" }

// This is how it's written in an address, and in the keys that it's saved under.
pub fn Label.name(self) -> Text { "{@grade.name}-{@number}" }

pub fn Label.from_name(name: Str) -> Label? {
  (grade, number) = name.cut('-')
  Label { grade: try Grade.from_name(grade), number: try read_number(try number) }
}

pub fn Label.next(self) -> Label {
  claim result.grade == @grade
  claim result.number == if @number == 999_999 { 1 } else { @number + 1 }

  Label { grade: @grade, number: @number % last_number + 1 }
}

pub proof fn name_reads_back(label: Label) { claim Label.from_name(label.name()) == label }
