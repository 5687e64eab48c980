# Notes

## Open questions about the spec
- **Is an unfamiliar datum equivalent to one of the same name?** The spec says that unfamiliar names
  are *never* assumed equivalent, and two contractors can each have a "Mine Datum". So the answer is
  undecidable, even for a file and its copy, until the name is put in the alias list.
- **Is a grid in feet equivalent to the same grid in meters?** No: the same coordinates would name
  another place. Units are harmless only where they just describe the definition's own numbers.
- **How close must two numbers be?** The spec gives no tolerance, but programs round differently.
  Each number may differ by what amounts to 0.1 mm on the ground.
- **Who supplies the aliases?** Both sides: a short standard list is built in, and `--aliases` adds
  the user's own.

## Rules that must always hold
1. Swapped axes always make two definitions different.
2. A datum with an unfamiliar name is never called equivalent to anything.
3. A number that would move my survey is never called harmless, and nor is a part that the program
   doesn't understand.
4. Parameter order and letter case never change the answer.
5. The answer is the same whichever file I name first.
6. Reprinting keeps every number's original digits.
