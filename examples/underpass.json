{
  "name": "Rail underpass",
  "strips": [
    {"width": 80, "height": 16, "surface": "concrete", "detail": "simple", "ground": "pavement"},
    {"width": 14, "height": 18, "surface": "concrete", "detail": "intricate", "ground": "stairs"}
  ]
}
