// Rim holes as the mechanic lists them, counting from 1.
import ./wheel { RimHoles }

pub const list_form =
  "must be hole numbers from 1 to the rim's count, with commas between them (8,2)"

pub data HoleList { numbers: List<RimHoles> }

pub HoleList is Shown {
  fn text(self) -> Text { @numbers.map(number => "{number}").join(",") }
}

pub HoleList is FromText {
  misfit = list_form

  fn read(text: Str) -> HoleList? {
    var numbers = List<RimHoles>()
    for digits in text.split(',') { numbers.push(try RimHoles.of(try digits.parse_digits(10))) }
    HoleList { numbers }
  }
}
