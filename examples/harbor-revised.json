{
  "allergens": ["gluten", "milk", "egg", "soy", "sesame", "fish", "tree nuts"],
  "dietary": ["meat"],
  "asked": ["gluten", "milk", "egg", "soy", "sesame", "fish", "tree nuts", "meat"],
  "labels": {
    "gluten-free": {"free_from": ["gluten"]},
    "nut-free": {"free_from": ["tree nuts"]},
    "vegan": {"free_from": ["meat", "fish", "milk", "egg"], "allows_traces": true}
  },
  "equipment": ["fryer", "grill"],
  "ingredients": {
    "beef": {"supplier": "Hill Farm", "declarations": {"Hill Farm": {"contains": ["meat"]}}},
    "cheddar": {"supplier": "Hill Farm", "declarations": {"Hill Farm": {"contains": ["milk"]}}},
    "egg": {"supplier": "Hill Farm", "declarations": {"Hill Farm": {"contains": ["egg"]}}},
    "cod": {"supplier": "Quayside", "declarations": {"Quayside": {"contains": ["fish"]}}},
    "flour": {
      "supplier": "Metro",
      "declarations": {"Metro": {"contains": ["gluten"], "may_contain": ["tree nuts"]}}
    },
    "oil": {"supplier": "Metro", "declarations": {"Metro": {"contains": []}}},
    "rice": {"supplier": "Metro", "declarations": {"Metro": {"contains": []}}},
    "tofu": {"supplier": "Metro", "declarations": {"Metro": {"contains": ["soy"]}}},
    "lettuce": {"supplier": "Greens", "declarations": {"Greens": {"contains": []}}},
    "potato": {"supplier": "Greens", "declarations": {"Greens": {"contains": []}}},
    "croutons": {"supplier": "Millers", "declarations": {"Millers": {"contains": ["gluten"]}}},
    "bun": {
      "supplier": "Millers",
      "alternates": ["Free Bakery"],
      "declarations": {
        "Millers": {"contains": ["gluten", "milk"], "may_contain": ["sesame"]},
        "Free Bakery": {"contains": ["egg"], "may_contain": ["gluten"]}
      }
    },
    "soy sauce": {
      "supplier": "Golden Wok",
      "alternates": ["Kura"],
      "declarations": {
        "Golden Wok": {"contains": ["soy", "gluten"]},
        "Kura": {"contains": ["soy"]}
      }
    },
    "chili crisp": {"supplier": "Night Market"}
  },
  "recipes": {
    "mayonnaise": {"made": "in_batch", "parts": ["egg", "oil"]},
    "teriyaki": {"made": "in_batch", "parts": ["soy sauce", "oil"]},
    "batter": {"made": "in_batch", "parts": ["flour", "egg"]},
    "patty": {"made": "to_order", "parts": ["beef"], "equipment": ["grill"]},
    "fried cod": {"made": "to_order", "parts": ["cod", "batter"], "equipment": ["fryer"]},
    "fries": {"made": "to_order", "parts": ["potato", "oil"], "equipment": ["fryer"]},
    "salad": {"made": "to_order", "parts": ["lettuce", "croutons"], "optional": ["croutons"]},
    "burger": {
      "made": "to_order",
      "parts": ["bun", "patty", "cheddar", "mayonnaise", "fries"],
      "optional": ["cheddar", "mayonnaise", "fries"],
      "substitutes": {"bun": ["lettuce"], "fries": ["salad"]}
    },
    "fish and chips": {"made": "to_order", "parts": ["fried cod", "fries"]},
    "tofu bowl": {
      "made": "to_order",
      "parts": ["rice", "tofu", "teriyaki", "chili crisp"],
      "optional": ["chili crisp"]
    }
  },
  "dishes": ["burger", "fish and chips", "fries", "salad", "tofu bowl"]
}
