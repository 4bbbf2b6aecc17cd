import ./pupils { code_a }

test "each address that the page writes opens what it was written for" {
  class_code = "1={code_a}~2=none~ae3a2e03"
  expect Address.read("{to_game}") == :game and Address.read("{to_own_class}") == :own_class
  expect Address.read("{to_report(code_a)}") == :report(code_a)
  expect Address.read("/{report_ending(code_a)}") == :report(code_a)
  expect Address.read("/{class_ending(class_code)}") == :shared_class(class_code)
}

test "a class's code is unescaped once, and keeps what isn't an escape" {
  expect Address.read("/?roll#1%3Da%2Fb%257E+%") == :shared_class("1=a/b%7E+%")
}
