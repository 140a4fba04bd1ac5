// What a kitchen tells us about itself. These types are also the format of a kitchen's JSON file.
// Nothing here has been checked yet: `menu.Menu` is a kitchen that has.
import json { Json }

pub data Kitchen {
  allergens: List<Text>,
  dietary: List<Text> = [],  // Other substances that a label or a diner may rule out, such as meat.
  asked: List<Text>,         // The substances that every declaration on file answers for.
  labels: Map<Text, Diet> = Map(),
  equipment: List<Text> = [],
  ingredients: Map<Text, Ingredient>,
  recipes: Map<Text, Recipe>,
  dishes: List<Text>,  // The recipes that are on the menu.
}

pub Kitchen is Json

// The definition of a label, or one of a diner's needs.
pub data Diet {
  free_from: List<Text>,
  allows_traces: Bool = false,  // Whether it puts up with "may contain" and shared equipment.
}

// Something that the kitchen buys. Declarations are filed by supplier, so that a new supplier never
// inherits the old one's.
pub data Ingredient {
  supplier: Text,
  alternates: List<Text> = [],  // Other suppliers whose product can be used for a single order.
  former: List<Text> = [],      // Past suppliers, whose declarations are kept but not used.
  declarations: Map<Text, Declaration> = Map(),
}

// What a supplier says of its product. The product is free from a substance that isn't listed only
// if the kitchen's `asked` has it, and is otherwise undeclared for it.
pub data Declaration {
  contains: List<Text>,  // This has no default, since saying nothing isn't saying "none".
  may_contain: List<Text> = [],
  unknown: List<Text> = [],  // What the supplier hasn't answered for.
  free_from: List<Text> = [],
}

// A dish, or a preparation that goes into one. Each part is an ingredient or another recipe.
pub data Recipe {
  made: Made,
  parts: List<Text>,
  optional: List<Text> = [],
  substitutes: Map<Text, List<Text>> = Map(),
  equipment: List<Text> = [],  // The whole recipe touches each of these.
}

// A batch is mixed before anyone orders, so nothing inside it can be changed for a diner.
pub type Made = in_batch | to_order

// A recipe or an ingredient. An ingredient is from its usual supplier unless `alternate` names one.
pub data Food { name: Text, alternate: Text? = none }

pub Food is Json

// Returns everything that a declaration, a label or a diner can name.
pub fn Kitchen.substances(self) -> List<Text> { @allergens + @dietary }

// Returns the equipment that's among these names, once each and in the kitchen's order.
pub fn Kitchen.equipment_among(self, names: [Text]) -> List<Text> {
  @equipment.filter(name => names.has(name))
}

// Returns who supplies this very product, or none for a recipe.
pub fn Kitchen.supplier_of(self, food: Food) -> Str? { food.supplier(@ingredients.get(food.name)) }

// Returns what that supplier has declared.
pub fn Kitchen.declaration_of(self, food: Food) -> read Declaration? {
  ingredient = try @ingredients.get(food.name)
  ingredient.declarations.get(try food.supplier(ingredient))
}

// This is given the ingredient so that `declaration_of`, which every search calls at every step,
// only has to look it up once.
fn Food.supplier(self, ingredient: read Ingredient?) -> Str? {
  @alternate else ingredient?.supplier
}

pub spec fn Recipe.accepts(self, part: Str, name: Str) -> Bool {
  name == part or (@substitutes.get(part) is some(names) and names.has(name))
}

pub spec fn Kitchen.stocks(self, food: Food) -> Bool {
  supplier = food.alternate else return true
  @ingredients.get(food.name) is some(ingredient) and ingredient.alternates.has(supplier)
}

// Whether the kitchen lets this food be served as that part of the recipe.
pub spec fn Kitchen.allows(self, recipe: Recipe, part: Str, food: Food) -> Bool {
  match recipe.made {
    :in_batch => food.name == part and food.alternate is none
    :to_order => recipe.accepts(part, food.name) and @stocks(food)
  }
}

// Returns the part itself, and then its substitutes.
pub fn Recipe.candidates(self, part: Str) -> List<Text> {
  claim every name: Text { result.has(name) == @accepts(part, name) }

  var names: List<Text> = [part]
  if @substitutes.get(part) is some(substitutes) { names.extend(substitutes) }
  names
}

// Returns all that may be served as this part of a recipe, beginning with the usual.
pub fn Kitchen.options(self, recipe: Recipe, part: Str) -> List<Food> {
  claim every food: Food { result.has(food) == @allows(recipe, part, food) }

  if recipe.made is :in_batch { return [Food { name: part }] }
  recipe.candidates(part).flat_map(name => @from_each_supplier(name))
}

fn Kitchen.from_each_supplier(self, name: Str) -> List<Food> {
  claim every food: Food { result.has(food) == (food.name == name and @stocks(food)) }

  ingredient = @ingredients.get(name) else return [Food { name }]
  [Food { name }] + ingredient.alternates.map(alternate => Food { name, alternate })
}
