# Menu Allergen Labels

Derives allergen and dietary labels for restaurant dishes. examples/harbor.json is a sample kitchen.
