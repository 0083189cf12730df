{
  "name": "Branch library",
  "strips": [
    {"width": 24, "height": 11, "surface": "brick", "detail": "moderate", "ground": "sidewalk",
     "openings": [{"kind": "door", "width": 6, "height": 7, "painted": false}]},
    {"width": 30, "height": 28, "surface": "brick", "detail": "moderate", "ground": "sidewalk",
     "openings": [{"kind": "window", "width": 3, "height": 5, "count": 6, "painted": false}]},
    {"width": 12.5, "height": 5, "surface": "concrete", "detail": "simple", "ground": "slope"}
  ]
}
