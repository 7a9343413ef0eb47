# Notes

## Open questions
- **Do low cards still count toward a hand's shape?** SPEC.md says only "ignoring low cards". Here
  they're ignored altogether, so two deals match if their high cards do, even where the suit lengths
  differ. That finds all that the stricter reading ("AKxx") would, and some more.
- **Is a mirror image a repeat?** SPEC.md speaks of rotated seats, so a deal in which East and West
  have swapped hands, while North and South haven't, isn't one.
- **Which files does the club have?** SPEC.md names no format. The program reads PBN, which dealing
  programs export.

## Rules that must always hold
1. A deal is accepted only if it has every card once, and thirteen in each hand.
2. No repeat is missed: whatever a plain search through all the allowed changes finds is reported.
3. No repeat is made up: the change that I'm shown really turns the earlier deal into the planned one.
4. A match that ignores low cards is never called exact, and an exact one is never called anything else.
5. A reused run of boards is reported whole, and has only boards that repeat, in order.
6. I'm never given the all-clear if a file or a deal couldn't be read.
