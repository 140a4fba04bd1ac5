# Notes

## Open questions about the spec
None.

## Rules that must always hold
1. An allergen in any nested ingredient always appears on the finished dish, listed once.
2. An undeclared ingredient never supports a free-from claim.
3. A suggested omission never removes something that is already mixed into a prepared batch.
4. Whatever could reach my dish through shared equipment is warned of, even if it only gets there
   in somebody else's special order.
5. If I take what the kitchen offers me, whichever choices I make, my plate meets my needs and
   isn't empty.
6. Every warning comes with a path that really leads from my dish to the cause.
7. Every declaration on file belongs to a supplier that its ingredient names. A misspelled name is
   refused unless nothing refers to it, and never makes a dish look safe, even if it's a supplier's.
8. Starting to track a substance, with no declaration and nothing in `asked` changed, never makes
   any dish free from it.
9. When a warning shows a contact, and the equipment carries an outside ingredient that contains the
   substance, the contact is such an ingredient.
10. If I apply a comparison to the old menu's labels and risks, I get exactly the new menu's. A file
    compared with itself has no changes.
11. Losing information is never good news: a substance that became undeclared, or is no longer
    tracked, is never called better.
12. If a dish is on both menus, and its old offer for a need that's compared isn't listed as
    changed, that offer still meets the need in the new kitchen, whichever choices are taken. With
    `--clean`, that's after the same cleaning, and "suitable as served" is an offer too.
13. Cleaning more never makes a verdict worse. A dish that's suitable as served stays so, and one
    that's suitable with changes stays suitable.
14. Nothing is taken to have been cleaned unless `advise` or `compare` is told so, and labels and
    risks never count on it.
15. As long as an ingredient keeps its name, a former supplier's declaration for it never comes back
    into use without `compare` saying so.
16. No two pieces of equipment, and no two substances, have names that differ only in case or in
    spaces at either end.

## Other rules
- Labels and warnings describe a dish as it's usually served, with its optional parts and its usual
  suppliers.
- An alternate supplier is used only when an order asks for it. So a salad is peanut-free even if
  its oil's alternate contains peanut, and a kitchen that switches has to change `supplier`.
- Shared equipment costs a dish a label, unless that label `allows_traces`. What a diner asks to
  avoid is always avoided in traces too.
- Contact passes on, from a fryer to a grill, by way of any recipe that uses both. Cleaning the
  fryer for an order doesn't take back what the grill already has from it.
- Cleaning does nothing for a batch, or for anything inside one. A kitchen that would cook it afresh
  can list a recipe that's made to order as its substitute.
- An obstacle's path goes through cleaned equipment only by way of a batch, or of other equipment
  that isn't cleaned.
- A warning's risk is the most serious that applies. In order, they're `contains`, `undeclared`,
  `may_contain`, `contact` and `undeclared_contact`. The last three are traces.
- If a dish contains a substance, the warning names each ingredient that does, and nothing less
  serious. Otherwise it names each doubtful ingredient of the dish, and one contact: the nearest
  ingredient that contains it, or else the nearest that may, or else the nearest that's undeclared.
  A product that's in the dish already doesn't count as a contact. Each gets one shortest path.
- A warning shows one contact, even if several pieces of equipment could bring the substance.
- Equipment carries every recipe that uses it, on the menu or not, with all that any order could
  substitute. That includes other orders of the same dish, so no change cleans it.
- Parts that only share a plate don't pass anything to each other's equipment.
- A batch that lists any substitute is refused, though an empty list isn't. Its `optional` is
  accepted and has no effect, and it's always made from the usual suppliers. A whole batch can be
  left off or replaced by the recipe that serves it.
- A recipe that's made to order can't be changed where it's inside a batch. Its substitutes still
  count toward that batch's equipment, which errs on the safe side.
- A substitute brings its own alternate suppliers, but not the substitutes that other recipes have
  for it.
- Only the parts that have to change are listed. Choices come in the kitchen's order, with the
  omission last.
- If every part of a recipe has to change and could be left out, the first that can be replaced
  stays, since each choice in an offer can be taken with any of the others.
- A recipe isn't offered if every one of its parts would have to be left out. So one that's inside a
  dish is emptied only if it's optional itself, and then it's left out whole.
- An unsuitable dish lists each batch, piece of equipment, essential ingredient or emptied recipe in
  the way once, with the most serious risk that it brings. What a change would deal with isn't
  listed as an obstacle.
- The path under "nothing would be left" leads to the most serious risk in that recipe as it's
  usually served. That may be a part which could be left out, while what's really in the way, such
  as a shared fryer further down, isn't shown.
- An obstacle's contact is chosen in the same order as a warning's, among the substances that the
  diner can't have in traces. It may be one of the dish's own ingredients, since other orders leave
  that in the equipment even if this one goes without.
- A reference has to match its name exactly, including case, and substances don't imply each other.
  A product with wheat has to list gluten too.
- Two spellings of equipment or a substance are matched by Unicode's default rules. So "ß" is "SS",
  a tab or a no-break space is a space, and "é" is the same typed as one character or two. Accents
  still count, and Turkish "İ" and "ı" don't match "i" and "I".
- A kitchen is refused, at its first mistake, for an unknown field or name, a name that's repeated
  (even across one declaration's lists, or one ingredient's suppliers), an empty recipe or label, or
  a recipe that contains itself, even as a substitute. A supplier with no declaration isn't a
  mistake, and nor is an ingredient that no recipe uses.
- `lost:` follows the old file's order, even for labels that the new file still defines.
- `compare` matches substances by name, so moving one between `allergens` and `dietary` is no
  change. Allergens come first, and the two kinds can share an entry.
- A label that's new, or that asks less than it did, is gained by the dishes that now earn it. That
  holds even if it asks less because a substance is no longer tracked.
- An ingredient is new to `compare` even if the old file had a recipe of that name, and the other
  way round. An offer to use it has changed, since only one of the two names a supplier.
- What only a `new but unused` recipe calls for isn't listed with it.
- `back in use:` goes by the new file's declaration, even if it was rewritten or is the first from
  that supplier, and even if no recipe uses the ingredient.
- Needs that a dish no longer suits share an entry only if their obstacles are the same too.
- `compare --dish` keeps the menus' order, and lists a dish once however often it's named.
- `compare` reports the first of these: a file that can't be read, a mistake in a file, an unknown
  dish, an unknown need, unknown equipment. The old file comes before the new.
- The library stays in src/, and isn't a package that `stet add` takes. A caller is saved beside it.
