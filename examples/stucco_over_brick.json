{
  "name": "Stucco over brick",
  "strips": [
    {"width": 30, "height": 10, "surface": "brick", "detail": "simple", "ground": "pavement"},
    {"width": 30, "height": 20, "surface": "stucco", "detail": "simple", "ground": "pavement",
     "openings": [{"kind": "window", "width": 30, "height": 10, "painted": false}]}
  ]
}
