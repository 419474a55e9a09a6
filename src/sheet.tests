import ./samples

fn elbow_sheet(lamp_count: Int) -> Text {
  draw(samples.elbow(), samples.elbow_sockets(), PuzzleId { ..samples.id, lamp_count }).xml()
}

test "there's a box for each lamp" {
  lamp_count = each(3, 4, 5)
  expect elbow_sheet(lamp_count).count(`width="12" height="12"`) == lamp_count
}

test "the sample dot is 3 mm across, which is half a square of the plan" {
  expect elbow_sheet(3).contains(`width="190mm" height="256mm" viewBox="0 0 190 256"`)
  expect elbow_sheet(3).contains(`<g id="puzzle" transform="translate(5 48) scale(6)">`)
  expect elbow_sheet(3).contains(`r="1.5"`)
}

test "the hint has a cross on each socket that it's given, and a line about them" {
  page = draw(samples.elbow(), samples.elbow_sockets(), samples.id, crossed: lamps.only(1)).xml()
  expect page.count(`class="cross"`) == 1
  expect page.contains(`d="M2.45,23.55 3.55,22.45M2.45,22.45 3.55,23.55"`)
  expect page.contains(">You won't need the crossed-out sockets.</text>")
  expect not elbow_sheet(3).contains("cross")
}
