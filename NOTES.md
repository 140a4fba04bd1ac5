# Notes

## Open questions about the spec
None.

## Rules that must always hold
1. An allergen in any nested ingredient always appears on the finished dish, listed once.
2. An undeclared ingredient never supports a free-from claim.
3. A suggested omission never removes something that is already mixed into a prepared batch.
4. Whatever could reach my dish through shared equipment is warned of, even if it only gets there
   in somebody else's special order.
5. If I take what the kitchen offers me, whichever choices I make, my plate meets my needs and
   isn't empty.
6. Every warning comes with a path that really leads from my dish to the cause.
7. Every declaration on file belongs to a supplier that its ingredient names. A misspelled name is
   refused unless nothing refers to it, and never makes a dish look safe, even if it's a supplier's.
8. Starting to track a substance, with no declaration and nothing in `asked` changed, never makes
   any dish free from it.
9. A doubt never stands in for a real source. A warning or an obstacle shows at most one contact,
   however many pieces of equipment could bring one. It's the nearest ingredient that contains the
   substance, or else the nearest that may, or else the nearest that's undeclared. A warning chooses
   among products that aren't in the dish already. An obstacle chooses among all that the diner
   can't have in traces, even the dish's own ingredients, which other orders leave in the equipment.
10. If I apply a comparison to the old menu's labels and risks, I get exactly the new menu's. A file
    compared with itself has no changes.
11. Losing information is never good news: a substance that became undeclared, or is no longer
    tracked, is never called better.
12. If a dish is on both menus, and its old offer for a need that's compared isn't listed as
    changed, that offer still meets the need in the new kitchen, whichever choices are taken. With
    `--clean`, that's after the same cleaning, and "suitable as served" is an offer too.
13. Cleaning counts only if `advise` or `compare` is told of it, and never for labels or risks.
    Cleaning more never makes a verdict worse: a dish that's suitable as served stays so, and one
    that's suitable with changes stays suitable.
14. As long as an ingredient keeps its name, a former supplier's declaration for it never comes back
    into use without `compare` saying so.
15. No two pieces of equipment, and no two substances, have names that differ only in case or in
    spaces at either end. That's by Unicode's default rules. So "ß" is "SS", a tab or a no-break
    space is a space, and "é" is the same typed as one character or two. Accents still count, and
    Turkish "İ" and "ı" don't match "i" and "I".

## Other rules

### A kitchen's file
- A reference has to match its name exactly, including case, and substances don't imply each other.
  A product with wheat has to list gluten too.
- A kitchen is refused, at its first mistake, for an unknown field or name, a name that's repeated
  (even across one declaration's lists, or one ingredient's suppliers), an empty recipe or label, or
  a recipe that contains itself, even as a substitute. A supplier with no declaration isn't a
  mistake, and nor is an ingredient that no recipe uses.
- A batch may have an empty list of substitutes. Its `optional` is accepted and has no effect, and
  it's always made from the usual suppliers.

### Warnings and paths
- If a dish contains a substance, the warning names nothing less serious.
- Equipment carries other orders of the same dish too, so no change to my order cleans it.
- Parts that only share a plate don't pass anything to each other's equipment.
- Of two paths that are equally short, the one that's shown takes the earlier step where they part.
  A recipe's parts come before its equipment, each in the order that the recipe lists them, and the
  recipes that share a piece of equipment are in the file's order.

### Advice
- A whole batch can be left off or replaced by the recipe that serves it.
- A substitute brings its own alternate suppliers, but not the substitutes that other recipes have
  for it.
- Choices come in the kitchen's order, with the omission last.
- If every part of a recipe has to change and could be left out, the first that can be replaced
  stays, since each choice in an offer can be taken with any of the others. So reordering a recipe's
  `parts` can change an offer, and `compare` then lists it.
- A recipe isn't offered if every one of its parts would have to be left out. So one that's inside a
  dish is emptied only if it's optional itself, and then it's left out whole.
- An unsuitable dish lists each batch, piece of equipment, essential ingredient or emptied recipe in
  the way once, with the most serious risk that it brings. What a change would deal with isn't
  listed as an obstacle, but the path under "nothing would be left" may end there. That path leads
  to the most serious risk in the recipe as it's usually served. So it may show croutons that could
  be left out, and not the shared fryer further down that's really in the way.

### Comparisons
- `lost:` follows the old file's order, even for labels that the new file still defines.
- Moving a substance between `allergens` and `dietary` is no change. Allergens come first, and the
  two kinds can share an entry.
- An ingredient is new even if the old file had a recipe of that name, and the other way round. An
  offer to use it has changed, since only one of the two names a supplier.
- What only a `new but unused` recipe calls for isn't listed with it.
- `back in use:` goes by the new file's declaration, even if it was rewritten or is the first from
  that supplier, and even if no recipe uses the ingredient.
- Needs that a dish no longer suits share an entry only if their obstacles are the same too.
- `compare --dish` keeps the menus' order, and lists a dish once however often it's named.
- `compare` reports the first of these: a file that can't be read, a mistake in a file, an unknown
  dish, an unknown need, unknown equipment. The old file comes before the new.
