import ./samples { sample_wall, sample_wall_json }

expect Wall.parse(sample_wall_json) == sample_wall(2, 2)

test "a value that's out of range or misspelled is refused" {
  (good, bad) = each(
    (`"rows": 2`, `"rows": 0`),
    (`"rows": 2`, `"rows": 257`),
    ("2.5", "-2.5"),
    ("960", "0"),
    ("7680", "0"),
    ("bottom", "botom"),
  )
  expect Wall.parse(sample_wall_json.replace(good, bad)) fails json.Error { .. }
}

test "panels are named in reading order" {
  wall = sample_wall(2, 3)
  expect [0, 2, 3, 5].map(panel => wall.panel_name(panel)) == ["r1c1", "r1c3", "r2c1", "r2c3"]
}
