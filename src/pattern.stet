// The test pattern: nine numbered dots on each panel.
import markup
import ./wall { Resolution }

// Dots are numbered in reading order, like the keys of a phone.
pub const dots_per_panel = 9
pub type DotNumber = Int where 1 <= it <= dots_per_panel

// Returns a dot's centre, in panel pixels from the top left corner. The outer dots are an eighth of
// the way in: far apart, which steadies the fit, but clear of a bezel that's seen from the side.
pub fn dot_centre(panel: Resolution, dot: DotNumber) -> (Int, Int) {
  eighths = [1, 4, 7]
  (panel.width * eighths[(dot - 1) % 3] / 8, panel.height * eighths[(dot - 1) / 3] / 8)
}

// Draws one panel's pattern as an SVG picture of its native size.
pub fn draw(panel: Resolution, name: Str) -> Text {
  side = F64(min(panel.width, panel.height))
  var dots = List<Html>()
  for dot in 1..=dots_per_panel {
    (x, y) = dot_centre(panel, dot)
    dots.push("""
      <g transform="translate({x} {y})">
        <circle r="{side / 50.0}" fill="white"/>
        <circle r="{side / 250.0}" fill="black"/>
        <text y="{side / 12.5}" font-size="{side / 20.0}" fill="silver">{dot}</text>
      </g>

      """)
  }

  picture: Html = """
    <svg xmlns="http://www.w3.org/2000/svg" width="{panel.width}" height="{panel.height}"
      viewBox="0 0 {panel.width} {panel.height}" font-family="sans-serif" text-anchor="middle">
    <rect width="{panel.width}" height="{panel.height}" fill="black"/>
    <text x="{panel.width / 2}" y="{panel.height * 2 / 5}" font-size="{side / 8.0}" fill="gold">{name}</text>
    {dots}</svg>

    """
  picture.text()
}
