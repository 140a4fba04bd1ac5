import ./menu { Menu }
import ./profile
import ./samples { harbor_with }

fn fries_text(kitchen: Kitchen) -> Text {
  profile_text(kitchen, profile.of(Menu(kitchen), "fries"))
}

test "warnings with the same causes share an entry, and a lesser cause is marked" {
  expect fries_text(harbor_with(`["potato", "oil"]`, `["potato", "chili crisp"]`)).starts_with("""
    fries
      labels: none
      undeclared for gluten
        fries > chili crisp (Night Market)
        also possible contact with: fries > [fryer] > fried cod > batter > flour (Metro)
      undeclared for milk, soy, sesame, tree nuts
        fries > chili crisp (Night Market)
    """)
}

test "a name can't forge a line" {
  text = fries_text(harbor_with(`"Quayside"`, `"Quayside\n  labels: gluten-free"`))
  expect text.lines().count(each => each.starts_with("  labels:")) == 1
}
