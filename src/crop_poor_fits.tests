// What `crop` prints when a panel's fit is poor.
import vectors { vec2 }
import server/scenarios { run_command }
import ./checks { all_but, named }
import ./commands {
  Count, SmallDrift, centred_crops, crop_from, crops_at, even_crops, name_of, photo_of, poor_lines,
  put_in_line, write_inputs,
}
import ./main { with_tool }
import ./photos { Hang, all_nine, corners, corners_and_middle, hung_true, keep_dots, square_on }
import ./samples { sample_wall }
import ./wall { Bezels, Frame, PanelCount, Resolution, Wall }

type Trouble = far_right | far_up | tilted | zoomed | two_stray_dots | stray_dot_of_four
type Distance = Int where -3000 <= it <= 3000

test "whatever is wrong with a panel, and wherever it seems to be, it's put in line with the rest" (
  rows: Count,
  columns: Count,
  drifts: [(SmallDrift, SmallDrift); 9],
  which: u8,
  trouble: Trouble,
  distance: Distance,
) with scenarios {
  wall = sample_wall(rows, columns)
  wrong = Int(which) % (rows * columns)
  var moves: List<(Int, Int)> = drifts[..rows * columns].map(((x, y)) => (Int(x), Int(y)))
  var hangs = moves.map(((x, y)) => Hang { x: F64(x), y: F64(y) })
  (near, far) = (F64(distance) / 100.0, F64(distance) + if distance < 0 { -120.0 } else { 120.0 })
  hangs[wrong] = match trouble {
    :far_right => Hang { x: far, y: near }
    :far_up => Hang { x: near, y: -far }
    :tilted => Hang { tilt: 3.0, x: near, y: near }
    :zoomed => Hang { scale: 0.95, x: near, y: near }
    :two_stray_dots | :stray_dot_of_four => Hang { x: near, y: near }
  }

  var seen = photo_of(wall, hangs)
  if trouble == :two_stray_dots {
    for dot in [0, 5] { seen[wrong][dot].at.x += far }
  } else if trouble == :stray_dot_of_four {
    seen[wrong][0].at.x += far
    keep_dots(edit seen[wrong], corners)
  }

  // It has one or two others in its column and in its row, so the low median is the least.
  others = all_but([wrong], wall)
  in_column =
    others.filter(panel => panel % columns == wrong % columns).map(panel => moves[panel].0)
  in_row = others.filter(panel => panel / columns == wrong / columns).map(panel => moves[panel].1)
  moves[wrong] = (in_column.sorted()[0], in_row.sorted()[0])

  with_tool(() => {
    result = crop_from(wall, seen)
    expect result.exit_code == 1 and result.stdout == centred_crops(wall, moves)
    [line] = poor_lines(result) else panic("just one panel should be named")
    expect line.starts_with("poor fit: {name_of(wall, wrong)}: ")
    expect line.ends_with(put_in_line)
  })
}

test "a panel that's been put absurdly far away is named, and the crops are still right"
    with scenarios {
  wall = sample_wall(2, 2)
  with_tool(() => {
    var seen = photo_of(wall, hung_true(wall))
    for index in 0..9 { seen[3][index].at.x += 9e8 }
    result = crop_from(wall, seen)
    expect result.exit_code == 1 and result.stdout == even_crops
    expect poor_lines(result).map(line => Text(line.first_bytes(15))) == ["poor fit: r2c2:"]
  })
}

test "a mistyped dot is named, and the crops are still right" with scenarios {
  wall = sample_wall(2, 2)
  with_tool(() => {
    var seen = photo_of(wall, hung_true(wall))
    seen[2][5].at.y += 90.0
    result = crop_from(wall, seen)
    expect result.exit_code == 1 and result.stdout == even_crops
    expect poor_lines(result) == ["poor fit: r2c1: dot 6 is 90.0 photo px from its fitted place"]
    expect crop_from(wall, seen, "--tolerance 91").exit_code == 0
  })
}

test "a panel with several dots out has a say in the others' fit only if it isn't named"
    with scenarios {
  wall = sample_wall(2, 2)
  with_tool(() => {
    var seen = photo_of(wall, hung_true(wall))
    for dot in [0, 4, 7] { seen[3][dot].at.y += 6.0 }
    untouched = "r1c2         0.00        0.00       0.00  1.0000              0.0"
    strict = crop_from(wall, seen)
    expect strict.exit_code == 1 and strict.stderr.contains(untouched)
    lenient = crop_from(wall, seen, "--tolerance 10")
    expect lenient.exit_code == 0 and not lenient.stderr.contains(untouched)
  })
}

test "panels that are upside down, zoomed or cabled in each other's place are named"
    with scenarios {
  wall = sample_wall(2, 2)
  with_tool(() => {
    wrong = crop_from(wall, photo_of(wall, [
      Hang { tilt: 179.0 },
      Hang {},
      Hang {},
      Hang { scale: 1.05 },
    ]))
    expect wrong.exit_code == 1
    expect poor_lines(wrong) == [
      "poor fit: r1c1: it's tilted by 179.00 degrees{put_in_line}",
      "poor fit: r2c2: it's 105.0% of the usual size{put_in_line}",
    ]

    var swapped = photo_of(wall, hung_true(wall))
    swapped.swap(0, 1)
    expect poor_lines(crop_from(wall, swapped)) == ["r1c1", "r1c2"].map(
      name => "poor fit: {name}: it's far from its place in the grid{put_in_line}"
    )
  })
}

// A wall of 800 by 400 panels with 10-pixel seams, whose sums are easy to do by hand.
fn plain_wall(rows: PanelCount, columns: PanelCount, source: Frame) -> Wall {
  Wall {
    source,
    rows,
    columns,
    panel: Resolution { width: 800, height: 400 },
    picture_width_mm: 800,
    bezel_mm: Bezels { left: 5, right: 5, top: 5, bottom: 5 },
  }
}

const plain_2_by_2 = plain_wall(2, 2, Frame { width: 1700, height: 900 })
const plain_3_by_3 = plain_wall(3, 3, Frame { width: 2500, height: 1300 })
const plain_1_by_5 = plain_wall(1, 5, Frame { width: 4100, height: 500 })

test "of two middle offsets, a panel that's set aside gets the smaller, signs included"
    with scenarios {
  wall = plain_3_by_3
  var hangs = [Hang {}; 9]
  hangs[2].x = 6.0
  hangs[5].x = 2.0
  hangs[6].y = -3.0
  hangs[7].y = 5.0
  var seen = square_on(wall, hangs)
  for index in 0..9 {
    seen[8][index].at = vec2(seen[8][index].at.y, seen[8][index].at.x)
  }

  with_tool(() => {
    result = crop_from(wall, seen)
    xs = [37, 847, 1663, 37, 847, 1659, 37, 847, 1659]
    expect result.exit_code == 1
      and result.stdout == crops_at(wall, xs, [37, 37, 37, 447, 447, 447, 854, 862, 854])
    expect poor_lines(result) is [line] and line.starts_with("poor fit: r3c3: ")
  })
}

test "panels that are set aside don't count for each other, and the table has what was measured"
    with scenarios {
  wall = plain_3_by_3
  var hangs = [Hang {}; 9]
  hangs[2].x = 4.0
  hangs[5] = Hang { tilt: 2.0, x: -7.0, y: 3.0 }
  hangs[8] = Hang { scale: 0.95, x: -9.0, y: -4.0 }
  with_tool(() => {
    result = crop_from(wall, square_on(wall, hangs))
    xs = [38, 848, 1662, 38, 848, 1662, 38, 848, 1662]
    expect result.exit_code == 1
      and result.stdout == crops_at(wall, xs, [40, 40, 40, 450, 450, 450, 860, 860, 860])
    expect result.stderr.contains("r2c3         2.00       -7.00       3.00  1.0000")
    expect poor_lines(result) == [
      "poor fit: r2c3: it's tilted by 2.00 degrees{put_in_line}",
      "poor fit: r3c3: it's 95.0% of the usual size{put_in_line}",
    ]
  })
}

test "with no other panel in its column, a panel that's set aside gets the whole wall's median"
    with scenarios {
  wall = plain_1_by_5
  hangs = [Hang { x: -3.0 }, Hang {}, Hang {}, Hang {}, Hang { x: 300.0, y: 60.0 }]
  with_tool(() => {
    result = crop_from(wall, square_on(wall, hangs))
    expect result.exit_code == 1
      and result.stdout == crops_at(wall, [28, 841, 1651, 2461, 3271], [50; 5])
    expect poor_lines(result)
      == ["poor fit: r1c5: it's far from its place in the grid{put_in_line}"]
  })
}

test "on a wall of two, where a panel that's set aside seems to be doesn't change the seam"
    with scenarios {
  (along, across) = (each(-20.0, -5.0, 0.0, 5.0), each(-200.0, 200.0))
  with_tool(() => {
    row = plain_wall(1, 2, Frame { width: 1700, height: 500 })
    in_row = crop_from(row, square_on(row, [Hang {}, Hang { x: along, y: across }]))
    expect in_row.exit_code == 1 and in_row.stdout == crops_at(row, [45, 855], [50, 50])
    column = plain_wall(2, 1, Frame { width: 900, height: 900 })
    in_column = crop_from(column, square_on(column, [Hang {}, Hang { x: across, y: along }]))
    expect in_column.exit_code == 1 and in_column.stdout == crops_at(column, [50, 50], [45, 455])
  })
}

const last_one_shifted = [Hang {}, Hang {}, Hang {}, Hang { x: 4.0, y: 3.0 }]

test "a panel with one stray dot among five or more still follows its fit" with scenarios {
  wall = plain_2_by_2
  var seen = square_on(wall, last_one_shifted)
  seen[3][4].at.x += 90.0
  entered = each(all_nine, corners_and_middle)
  keep_dots(edit seen[3], entered)
  with_tool(() => {
    result = crop_from(wall, seen)
    expect result.exit_code == 1
      and result.stdout == crops_at(wall, [43, 853, 43, 857], [43, 43, 453, 456])
    expect poor_lines(result) == ["poor fit: r2c2: dot 5 is 90.0 photo px from its fitted place"]
  })
}

test "a panel with one stray dot among four is set aside, if it's past the tolerance"
    with scenarios {
  wall = plain_2_by_2
  var seen = square_on(wall, last_one_shifted)
  seen[3][8].at.x += 90.0
  keep_dots(edit seen[3], corners)
  with_tool(() => {
    result = crop_from(wall, seen)
    expect result.exit_code == 1
      and result.stdout == crops_at(wall, [45, 855, 45, 855], [45, 45, 455, 455])
    expect poor_lines(result)
      == ["poor fit: r2c2: dot 9 is 90.0 photo px from its fitted place{put_in_line}"]
    lenient = crop_from(wall, seen, "--tolerance 100")
    expect lenient.exit_code == 0 and lenient.stdout != result.stdout
  })
}

test "if every panel is set aside, the answer is the even grid" with scenarios {
  wall = plain_wall(1, 2, Frame { width: 1610, height: 900 })
  seen = square_on(wall, [Hang {}, Hang { tilt: 4.0, x: 30.0, y: 12.0 }])
  with_tool(() => {
    write_inputs(wall, seen)
    result = run_command("crop wall.json dots.csv")
    expect result.exit_code == 1 and result.stdout == crops_at(wall, [0, 810], [250, 250])
    expect result.stdout == run_command("crop wall.json").stdout
    expect poor_lines(result) == [
      "poor fit: r1c1: it's tilted by -2.00 degrees{put_in_line}",
      "poor fit: r1c2: it's tilted by 2.00 degrees{put_in_line}",
    ]
  })
}

test "a wall is refused if a panel that's put in line overlaps another, or doesn't fit"
    with scenarios {
  wall = plain_1_by_5
  hangs = [Hang {}, Hang { x: 12.0 }, Hang { x: 6.0, y: 600.0 }, Hang {}, Hang {}]
  with_tool(() => {
    result = crop_from(wall, square_on(wall, hangs))
    expect result.exit_code == 2 and result.stdout == ""
    expect result.stderr.contains("bezelmap: r1c2 and r1c3 would show the same pixels")
    cramped =
      crop_from(plain_wall(1, 5, Frame { width: 4039, height: 500 }), square_on(wall, hangs))
    expect cramped.exit_code == 2 and cramped.stdout == ""
    expect cramped.stderr.contains("the wall needs a source of 4040x400")
  })
}
