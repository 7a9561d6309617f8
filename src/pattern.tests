const full_hd = Resolution { width: 1920, height: 1080 }

expect dot_centre(full_hd, 1) == (240, 135)
expect dot_centre(full_hd, 6) == (1680, 540)
expect dot_centre(full_hd, 8) == (960, 945)

test "each dot is drawn on the panel, at a centre of its own" (panel: Resolution, dot: DotNumber) {
  (x, y) = dot_centre(panel, dot)
  expect 0 < x < panel.width and 0 < y < panel.height
  expect draw(panel, "r1c1").count("translate({x} {y})") == 1
}
