// Where the player is on the Fresh yards screen: a grade, and a number for each grade.
import ./grades { FreshYard, Grade, Number, last_number }
import ./scores { Scores }

pub type Picker {
  pub readonly grade: Grade = :easy,
  numbers: [Number; 3],
  typed: Number? = none,  // The digits so far, which are shown in place of this grade's number.
  pub readonly has_refused_digit: Bool = false,
}

// Puts each grade at its lowest number that has no best.
pub fn Picker.new(scores: Scores) -> Picker {
  var numbers: [Number; 3] = [1; 3]
  for grade in Grade.all {
    unplayed = grade.yards().first_where(fresh => scores.best(fresh.name()) is none)
    numbers[Int(grade)] = unplayed?.number else 1
  }

  Picker { numbers }
}

// The yard that a grade's entry shows.
pub fn Picker.shown(self, grade: Grade) -> FreshYard {
  if grade == @grade and @typed is some(number) { return FreshYard { grade, number } }
  FreshYard { grade, number: @numbers[Int(grade)] }
}

pub fn Picker.chosen(self) -> FreshYard { @shown(@grade) }

// The grades wrap around at each end.
pub fn Picker.step_grade(edit self, step: Int) {
  @end_typing()
  @grade = Grade.all[(Int(@grade) + step).floor_mod(Grade.all.size)]
}

// So do the numbers.
pub fn Picker.step_number(edit self, step: Int) {
  @end_typing()
  @numbers[Int(@grade)] = (@chosen().number - 1 + step).floor_mod(last_number) + 1
}

// A leading 0 or a fourth digit would make no number, so it's refused.
pub fn Picker.type_digit(edit self, digit: Size) {
  longer = Number.of((@typed else 0) * 10 + digit)
  @has_refused_digit = longer is none
  @typed = longer else @typed
}

pub fn Picker.take_back_digit(edit self) {
  @has_refused_digit = false
  if @typed is some(number) { @typed = Number.of(number / 10) }
}

// Keeps the number that's shown.
pub fn Picker.end_typing(edit self) {
  claim @grade == old @grade and every grade: Grade { @shown(grade) == (old self).shown(grade) }

  @has_refused_digit = false
  if @typed.take() is some(number) { @numbers[Int(@grade)] = number }
}
