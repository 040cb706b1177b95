{
  "viewport": {"width": 1000, "height": 600},
  "rule": {"above_percent": 50, "for_ms": 1000},
  "elements": [
    {"name": "header", "width": 1000, "height": 100, "sticky_top": 0},
    {"name": "sale", "y": 100, "width": 1000, "height": 200, "banner": true}
  ],
  "events": [
    {"at_ms": 1500, "do": "scroll", "y": 150},
    {"at_ms": 3500, "do": "scroll", "y": 0}
  ],
  "end_ms": 4000
}
