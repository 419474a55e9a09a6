test "a number that no pupil could have doesn't make a page" {
  number = each("", "0", "-1", "+1", "01", "1.svg", "9223372036854775808")
  expect pupil_number("shop", "shop-pupil-{number}.svg") is none
}
