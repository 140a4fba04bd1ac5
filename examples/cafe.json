{
  "allergens": ["gluten", "fish"],
  "asked": ["gluten", "fish"],
  "labels": {"gluten-free": {"free_from": ["gluten"]}},
  "equipment": ["fryer"],
  "ingredients": {
    "cod": {"supplier": "Quayside", "declarations": {"Quayside": {"contains": ["fish"]}}},
    "flour": {"supplier": "Metro", "declarations": {"Metro": {"contains": ["gluten"]}}},
    "potato": {"supplier": "Greens", "declarations": {"Greens": {"contains": []}}},
    "lettuce": {"supplier": "Greens", "declarations": {"Greens": {"contains": []}}}
  },
  "recipes": {
    "fried cod": {"made": "to_order", "parts": ["cod", "flour"], "equipment": ["fryer"]},
    "fries": {"made": "to_order", "parts": ["potato"], "equipment": ["fryer"]},
    "salad": {"made": "to_order", "parts": ["lettuce", "fries"], "optional": ["fries"]}
  },
  "dishes": ["fried cod", "salad"]
}
