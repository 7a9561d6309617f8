# What the scripts of the owner's cases share.

# wall SOURCE_WIDTH SOURCE_HEIGHT ROWS COLUMNS WIDTH HEIGHT PICTURE_MM LEFT_AND_TOP RIGHT_AND_BOTTOM
wall() {
  cat > wall.json <<END
{
  "source": {"width": $1, "height": $2},
  "rows": $3,
  "columns": $4,
  "panel": {"width": $5, "height": $6},
  "picture_width_mm": $7,
  "bezel_mm": {"left": $8, "right": $9, "top": $8, "bottom": $9}
}
END
}

# Reads lines that each have a panel and some of its dots.
dots() {
  awk 'BEGIN { print "panel,dot,x,y" } { for (i = 2; i <= NF; i++) print $1 "," $i }' > dots.csv
}

# check EXIT_CODE TEXT_ON_STANDARD_ERROR ARGUMENTS..., with the rectangles on standard input
check() {
  expected_code=$1
  text=$2
  shift 2
  code=0
  "$PROGRAM" crop wall.json "$@" < /dev/null > crops.csv 2> report || code=$?
  diff - crops.csv
  test "$code" = "$expected_code"
  grep -qF -e "$text" report
}
