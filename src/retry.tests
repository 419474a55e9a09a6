test "a name is shown as typed, and markup in it is only text" {
  expect name_line("Jo  & <Al>").xml().contains(">Jo  &amp; &lt;Al&gt;</text>")
}

test "only a long name is shrunk, and enough to fit" {
  expect name_line("Maximiliana Featherstonehaugh").xml().contains(`font-size="6.5"`)
  expect name_line("W".repeat(100)).xml().contains(`font-size="1.6545"`)
  expect name_line("李".repeat(100)).xml().contains(`font-size="1.3"`)
}
