const full_hd = Resolution { width: 1920, height: 1080 }

expect dot_centre(full_hd, 1) == (240, 135)
expect dot_centre(full_hd, 6) == (1680, 540)
expect dot_centre(full_hd, 8) == (960, 945)

test "each dot is drawn on the panel, at a centre of its own" (panel: Resolution, dot: DotNumber) {
  (x, y) = dot_centre(panel, dot)
  expect 0 < x < panel.width and 0 < y < panel.height
  expect draw(panel, "r1c1").count("translate({x} {y})") == 1
}

test "each dot carries its own number, on a picture of the panel's native size" {
  picture = draw(Resolution { width: 1080, height: 1920 }, "r1c1")
  expect picture.contains(`width="1080" height="1920"`) and picture.contains(`"0 0 1080 1920"`)
  index = each(0..9)
  (x, y) = ([135, 540, 945][index % 3], [240, 960, 1680][index / 3])
  (_, rest) = picture.cut_text("translate({x} {y})")
  expect rest is some(group) and group.cut_text("</g>").0.contains(">{index + 1}</text>")
}
