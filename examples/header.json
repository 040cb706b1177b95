{
  "viewport": {"width": 1000, "height": 600},
  "rule": {"above_percent": 50, "for_ms": 1000},
  "elements": [
    {"name": "header", "width": 1000, "height": 120, "sticky_top": 0, "z": 5},
    {"name": "logo", "parent": "header", "width": 200, "height": 70},
    {"name": "search", "parent": "header", "x": 200, "width": 600, "height": 70},
    {"name": "cart", "parent": "header", "x": 800, "width": 200, "height": 70},
    {"name": "menu", "parent": "header", "y": 70, "width": 1000, "height": 50},
    {"name": "sale", "y": 400, "width": 1000, "height": 200, "banner": true},
    {"name": "chat", "x": 700, "y": 300, "width": 300, "height": 300, "fixed": true, "z": 6}
  ],
  "events": [
    {"at_ms": 1500, "do": "scroll", "y": 330},
    {"at_ms": 2000, "do": "scroll", "y": 400}
  ],
  "end_ms": 3000
}
