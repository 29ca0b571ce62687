// Where the player is on the Fresh yards screen: a grade, and a number for each grade.
import ./grades { FreshYard, Grade, Number, last_number }
import ./scores { Scores }

pub type Picker {
  pub readonly grade: Grade = :easy,
  numbers: [Number; 3],
  before_typing: Number? = none,  // While this grade's number is being typed, what it was before.
  pub readonly has_refused_digit: Bool = false,
}

// Puts each grade at its lowest number that has no best.
pub fn Picker.new(scores: Scores) -> Picker {
  var numbers: [Number; 3] = [1; 3]
  for grade in Grade.all {
    unplayed = grade.yards().first_where(fresh => scores.best(fresh.name()) is none)
    numbers[Int(grade)] = unplayed?.number else 1
  }

  Picker { numbers }
}

// The yard that a grade's entry shows.
pub fn Picker.shown(self, grade: Grade) -> FreshYard {
  FreshYard { grade, number: @numbers[Int(grade)] }
}

pub fn Picker.chosen(self) -> FreshYard { @shown(@grade) }

// The grades wrap around at each end.
pub fn Picker.step_grade(edit self, step: Int) {
  @grade = Grade.all[(Int(@grade) + step).floor_mod(Grade.all.size)]
}

// So do the numbers.
pub fn Picker.step_number(edit self, step: Int) {
  edit number = @numbers[Int(@grade)]
  number = (number - 1 + step).floor_mod(last_number) + 1
}

// A leading 0 or a fourth digit would make no number, so it's refused.
pub fn Picker.type_digit(edit self, digit: Size) {
  edit number = @numbers[Int(@grade)]
  typed = if @before_typing is none { 0 } else { number }
  longer = Number.of(typed * 10 + digit)
  @has_refused_digit = longer is none
  if longer is some(accepted) {
    @before_typing = @before_typing else number
    number = accepted
  }
}

// With no digit left, the number from before the typing returns.
pub fn Picker.take_back_digit(edit self) {
  @has_refused_digit = false
  earlier = @before_typing else return
  edit number = @numbers[Int(@grade)]
  shorter = Number.of(number / 10)
  number = shorter else earlier
  if shorter is none { @before_typing = none }
}

// Keeps the number that's shown. The view calls this before any key that isn't for typing.
pub fn Picker.end_typing(edit self) {
  claim @grade == old @grade and every grade: Grade { @shown(grade) == (old self).shown(grade) }

  (@before_typing, @has_refused_digit) = (none, false)
}
