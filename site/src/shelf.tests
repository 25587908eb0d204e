expect titles_of([]).is_empty()

expect titles_of(["Ash", "Elm", "Ash", "Elm", "Oak", "Ash"])
  == ["Ash (3)", "Elm (2)", "Ash (2)", "Elm", "Oak", "Ash"]

test "a number is skipped if a town is really called that, whichever is older" {
  expect titles_of(["Ash (2)", "Ash", "Ash"]) == ["Ash (2)", "Ash (3)", "Ash"]
  expect titles_of(["Ash", "Ash (2)", "Ash (2)", "Ash"])
    == ["Ash (3)", "Ash (2) (2)", "Ash (2)", "Ash"]
}
