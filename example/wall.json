{
  "source": {"width": 3840, "height": 2160},
  "rows": 2,
  "columns": 2,
  "panel": {"width": 1920, "height": 1080},
  "picture_width_mm": 1209.6,
  "bezel_mm": {"left": 2.3, "right": 1.2, "top": 2.3, "bottom": 1.2}
}
