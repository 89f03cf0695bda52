// The fillings, and the recipes that the crowd can order.

pub type Filling = egg | mince | onion | chili | banana | chocolate

// A recipe is one filling landing on another, so the order of the two matters.
pub table Recipe | title: Str         | upper: Filling | lower: Filling {
  classic        | "Zanzibar Classic" | :egg           | :mince
  morning_ferry  | "Morning Ferry"    | :egg           | :onion
  cocoa_custard  | "Cocoa Custard"    | :egg           | :chocolate
  hidden_sun     | "Hidden Sun"       | :mince         | :egg
  sambusa        | "Sambusa"          | :mince         | :onion
  ndizi_nyama    | "Ndizi Nyama"      | :mince         | :banana
  mishkaki       | "Mishkaki"         | :onion         | :mince
  stone_town     | "Stone Town"       | :onion         | :egg
  kachumbari     | "Kachumbari"       | :onion         | :chili
  pili_pili      | "Pili Pili Fire"   | :chili         | :mince
  spice_island   | "Spice Island"     | :chili         | :chocolate
  monsoon        | "Monsoon"          | :chili         | :banana
  forodhani      | "Forodhani Sweet"  | :banana        | :chocolate
  mtori          | "Mtori"            | :banana        | :onion
  red_lantern    | "Red Lantern"      | :banana        | :chili
  midnight_dhow  | "Midnight Dhow"    | :chocolate     | :banana
  sultans_secret | "Sultan’s Secret"  | :chocolate     | :chili
  eclipse        | "Eclipse"          | :chocolate     | :egg
}

// No two recipes share a pair, so a touch can never be owed to both cooks.
pub fn recipe_for(upper: Filling, lower: Filling) -> Recipe? {
  claim every recipe: Recipe {
    (result == recipe) == (recipe.upper == upper and recipe.lower == lower)
  }

  Recipe.all.first_where(recipe => recipe.upper == upper and recipe.lower == lower)
}

test "every filling is equally useful, above and below" (filling: Filling) {
  expect Recipe.all.count(recipe => recipe.upper == filling) == 3
  expect Recipe.all.count(recipe => recipe.lower == filling) == 3
}
