// How a fresh yard is known: by its grade and its number, which also give its par.

pub const last_number = 999

pub type Number = Int where 1 <= it <= last_number

pub table Grade | title: Str | lowest_par: Size {
  easy          | "Easy"     | 3
  medium        | "Medium"   | 6
  hard          | "Hard"     | 9
}

pub const pars_in_grade = 3

pub data FreshYard { grade: Grade, number: Number }

// Best scores are saved under this.
pub fn FreshYard.name(self) -> Text { "{@grade.title} {@number}" }

pub fn FreshYard.par(self) -> Size { @grade.lowest_par + (@number - 1) % pars_in_grade }

// Returns the grade's yards, lowest number first.
pub fn Grade.yards(self) -> List<FreshYard> {
  List.filled_by(last_number, at => FreshYard { grade: self, number: at + 1 })
}

test "par goes round with the number" {
  expect Grade.easy.yards()[..4].map(yard => yard.par()) == [3, 4, 5, 3]
  expect Grade.medium.yards()[39..43].map(yard => yard.par()) == [6, 7, 8, 6]
  expect Grade.hard.yards()[995..].map(yard => yard.par()) == [11, 9, 10, 11]
}

test "a yard is named for its grade and its number" {
  expect Grade.medium.yards()[41].name() == "Medium 42"
}
