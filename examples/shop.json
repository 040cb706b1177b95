{
  "viewport": {"width": 1000, "height": 600},
  "rule": {"above_percent": 50, "for_ms": 1000},
  "elements": [
    {"name": "header", "width": 1000, "height": 100, "sticky_top": 0, "z": 1},
    {"name": "winter-sale", "x": 100, "y": 150, "width": 800, "height": 200, "banner": true},
    {"name": "carousel", "x": 200, "y": 700, "width": 600, "height": 200, "clips": true},
    {"name": "boots", "parent": "carousel", "x": 600, "width": 600, "height": 200, "banner": true},
    {"name": "newsletter", "x": 200, "y": 50, "width": 0, "height": 0, "fixed": true, "z": 2}
  ],
  "events": [
    {"at_ms": 1500, "do": "scroll", "y": 100},
    {"at_ms": 2000, "do": "resize", "element": "newsletter", "width": 600, "height": 400},
    {"at_ms": 4000, "do": "move", "element": "newsletter", "y": 600},
    {"at_ms": 4600, "do": "scroll", "y": 500},
    {"at_ms": 5200, "do": "scroll", "element": "carousel", "x": 600}
  ],
  "end_ms": 6000
}
