{
  "surfaces": {
    "concrete": {"preparation_per_sq_ft": 0.60, "preparation_minutes_per_sq_ft": 0.8, "primer_coats": 1, "texture": 1},
    "brick": {"preparation_per_sq_ft": 1.10, "preparation_minutes_per_sq_ft": 1.4, "primer_coats": 2, "texture": 1.3},
    "stucco": {"preparation_per_sq_ft": 0.90, "preparation_minutes_per_sq_ft": 1.2, "primer_coats": 1, "texture": 1.5}
  },
  "details": {
    "simple": {"paint_coats": 2, "minutes_per_sq_ft": 3, "artist_fee_per_sq_ft": 12},
    "moderate": {"paint_coats": 2, "minutes_per_sq_ft": 6, "artist_fee_per_sq_ft": 20},
    "intricate": {"paint_coats": 3, "minutes_per_sq_ft": 12, "artist_fee_per_sq_ft": 35}
  },
  "primer": {"can_price": 32, "sq_ft_per_can": 300},
  "paint": {"can_price": 68.50, "sq_ft_per_can": 350},
  "coating": {"can_price": 95, "sq_ft_per_can": 400},
  "coating_coats": 2,
  "coating_minutes_per_sq_ft": 0.25,
  "equipment": {
    "step ladder": {"kind": "ladder", "reach": 12, "stands_on": ["sidewalk", "pavement", "soil"],
      "daily_rate": 12, "weekly_rate": 36, "monthly_rate": 90, "delivery": 25},
    "scissor lift": {"kind": "lift", "reach": 32, "stands_on": ["sidewalk", "pavement"],
      "daily_rate": 160, "weekly_rate": 400, "monthly_rate": 950, "delivery": 250},
    "boom lift": {"kind": "lift", "reach": 60, "stands_on": ["pavement", "soil"],
      "daily_rate": 420, "weekly_rate": 1100, "monthly_rate": 2600, "delivery": 450},
    "frame scaffold": {"kind": "scaffold", "reach": 40, "stands_on": ["sidewalk", "pavement", "soil", "slope", "stairs"],
      "daily_rate": 85, "weekly_rate": 255, "monthly_rate": 640, "delivery": 300, "setup_per_sq_ft": 2.50}
  },
  "reach_on_foot": 6.5,
  "sidewalk_permit": {"application_fee": 120, "daily_fee": 35},
  "hours_per_day": 7.5,
  "days_per_week": 5,
  "contingency_percent": 10
}
