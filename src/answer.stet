// Logic with three values, for questions that a missing fact can leave open.

pub type Answer = yes | no | unknown

pub fn Answer.of(is_true: Bool) -> Answer {
  if is_true { :yes } else { :no }
}

pub table opposite(answer: Answer) -> Answer {
  :yes     => :no
  :no      => :yes
  :unknown => :unknown
}

// One "no" settles it, however the open questions turn out.
pub table both(a: Answer, b: Answer) -> Answer {
  :no  | _    => :no
  _    | :no  => :no
  :yes | :yes => :yes
  _    | _    => :unknown
}

// One "yes" settles it, however the open questions turn out.
pub table either(a: Answer, b: Answer) -> Answer {
  :yes | _    => :yes
  _    | :yes => :yes
  :no  | :no  => :no
  _    | _    => :unknown
}

pub fn all_of(answers: [Answer]) -> Answer {
  if answers.has(:no) { :no } else if answers.has(:unknown) { :unknown } else { :yes }
}

pub fn any_of(answers: [Answer]) -> Answer {
  if answers.has(:yes) { :yes } else if answers.has(:unknown) { :unknown } else { :no }
}

// The answer that all of these give, if they agree.
pub fn consensus(answers: [Answer]) -> Answer {
  if all_of(answers) == any_of(answers) { all_of(answers) } else { :unknown }
}

test "a list of answers combines as a pair does" (a: Answer, b: Answer, c: Answer) {
  expect all_of([a, b, c]) == both(a, both(b, c))
  expect any_of([a, b, c]) == either(a, either(b, c))
}

test "an answer is open only if the other one doesn't settle it" {
  expect both(:unknown, :no) == :no
  expect both(:unknown, :yes) == :unknown
  expect either(:unknown, :yes) == :yes
  expect either(:unknown, :no) == :unknown
}

test "known answers follow ordinary logic" (a: Bool, b: Bool) {
  expect both(Answer.of(a), Answer.of(b)) == Answer.of(a and b)
  expect either(Answer.of(a), Answer.of(b)) == Answer.of(a or b)
}
