import ./samples { code_of, exception_list_of }

fn best_match_text(exceptions: [Str], code: Str) -> Text {
  list = exception_list_of(exceptions)
  match list.best_match(code_of(code)) {
    :sure(exception) => "surely {exception.text()}"
    :possible(exception) => "possibly {exception.text()}"
    :nothing => "nothing"
  }
}

test "the best match is the first that's sure, or else the first that's possible" {
  exceptions = ["87", "4011.50", "4011-4013", "4011"]
  expect best_match_text(exceptions, "4011") == "surely 4011-4013"
  expect best_match_text(exceptions, "40") == "possibly 4011.50"
  expect best_match_text(exceptions, "73") == "nothing"
  expect best_match_text([], "") == "nothing"
}
