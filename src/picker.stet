// Where the player is on the Fresh yards screen: a grade, and a number for each grade.
import ./grades { FreshYard, Grade, Number, last_number }
import ./scores { Scores }

pub type Picker { pub readonly grade: Grade = :easy, numbers: [Number; 3] }

// Puts each grade at its lowest number that has no best.
pub fn Picker.new(scores: Scores) -> Picker {
  var numbers: [Number; 3] = [1; 3]
  for grade in Grade.all {
    unplayed = grade.yards().first_where(fresh => scores.best(fresh.name()) is none)
    numbers[Int(grade)] = unplayed?.number else 1
  }

  Picker { numbers }
}

// The yard that a grade's entry shows.
pub fn Picker.shown(self, grade: Grade) -> FreshYard {
  FreshYard { grade, number: @numbers[Int(grade)] }
}

pub fn Picker.chosen(self) -> FreshYard { @shown(@grade) }

// The grades wrap around at each end.
pub fn Picker.step_grade(edit self, step: Int) {
  @grade = Grade.all[(Int(@grade) + step).floor_mod(Grade.all.size)]
}

// So do the numbers.
pub fn Picker.step_number(edit self, step: Int) {
  @numbers[Int(@grade)] = (@chosen().number - 1 + step).floor_mod(last_number) + 1
}
