# Notes

## Open questions about the spec
- **Does shared equipment cost a dish its labels?** The spec doesn't say, and kitchens differ. It
  does, unless that label's definition says `allows_traces`. What a diner asks to avoid is always
  avoided in traces too.
- **Is equipment ever cleaned?** The spec gives no cleaning times, so it never is. Contact also
  passes on, from a fryer to a grill, by way of any recipe that uses both.
- **Does a declaration cover an allergen that the kitchen began to track later?** It's taken to.
  Whoever adds an allergen has to go through the declarations, and can list it under `unknown`.

## Rules that must always hold
1. An allergen in any nested ingredient always appears on the finished dish, listed once.
2. An undeclared ingredient never supports a free-from claim.
3. A suggested omission never removes something that is already mixed into a prepared batch.
4. Whatever could reach my dish through shared equipment is warned of, even if it only gets there
   in somebody else's special order.
5. If I take what the kitchen offers me, whichever choices I make, my plate meets my needs.
6. Every warning comes with a path that really leads from my dish to the cause.
7. A misspelled name is refused, and never makes a dish look safe.
