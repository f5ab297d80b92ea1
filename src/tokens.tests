test "splits a name into words and numbers, and keeps what's between them" {
  expect split("Ch 第十二_.０５").map(token => (token.separator, token.text, token.is_number))
    == [("", "ch", false), (" ", "第", false), ("", "12", true), ("_.", "05", true)]
}

test "the three ways to find a number after a point differ just as their table says" {
  (name, is_number, may_be_fraction, has_decimals) = each(
    ("第十.五夜", true, true, true),
    ("ch10.5", true, true, true),
    ("其の十.五の巻", false, true, false),
    ("ch10_.5", true, false, true),
    ("第 十.五夜", false, true, false),
    ("ch10.Rain", false, false, false),
    ("ch10 5", true, false, false),
    ("10 Vol.5", true, false, false),
  )

  token = split(name).last_where(any_token => any_token.separator != "") else panic("it has one")
  expect token.is_number == is_number
  expect token.may_be_fraction() == may_be_fraction
  expect (token.decimals() is not none) == has_decimals
}
