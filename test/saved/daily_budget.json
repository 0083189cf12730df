[
  {
    "wall": "Rail underpass",
    "painted_sq_ft": 1532.0000,
    "working_days": 20,
    "strips": [
      {
        "job": {
          "width": 80.00,
          "height": 16.00,
          "ground": "pavement",
          "painted_sq_ft": 1280.0000,
          "minutes": 5504.000000
        },
        "access": {
          "machine": "frame scaffold"
        }
      },
      {
        "job": {
          "width": 14.00,
          "height": 18.00,
          "ground": "stairs",
          "painted_sq_ft": 252.0000,
          "minutes": 3351.600000
        },
        "access": {
          "machine": "frame scaffold"
        }
      }
    ],
    "items": {
      "preparation": 919.20,
      "primer": {
        "cans": 6,
        "cost": 192.00
      },
      "paint": {
        "cans": 10,
        "cost": 685.00
      },
      "coating": {
        "cans": 8,
        "cost": 760.00
      },
      "rentals": {
        "frame scaffold": {
          "kind": "scaffold",
          "days": 20,
          "rent": 1700.00,
          "delivery": 1800.00
        }
      },
      "artist_fee": 24180.00
    },
    "subtotal": 30236.20,
    "contingency": 3023.62,
    "total": 33259.82,
    "per_sq_ft": 21.71
  }
]
