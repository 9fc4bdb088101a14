# Notes

## Rules that must always hold
They hold both with `--ahead` and without it.

1. The smaller model gives exactly my watched totals, at every step, from any starting values. Nothing in it is ever rounded.
2. The starting values and the scenarios that it prints are mine, translated by the dictionary.
3. No variable of the smaller model is a linear combination of the others.
4. A quantity is called irrelevant if, and only if, it can never affect a watched total.
5. No exact linear replacement has fewer variables.
6. A mistake in my model or my table of scenarios is refused with a message and no output, and never read as something else.
7. The smaller model's variables have different names. One has a quantity's name only if it's exactly that quantity, and one that's called after a total equals that total at every step, from any start.
8. What's printed reads back as the smaller model.
9. If any of the answer, a table or the help can't be written, the exit code is 3, even if that's because its reader stopped early, as `head` does.
10. Both forms of the answer have the same number of variables and the same irrelevant quantities.
11. Every value that a run prints is the exact total, rounded once at most. Rounding never reaches a later step.
12. The smaller model, run from the translated scenarios, prints byte for byte the table that the original prints from mine.
13. Scenarios that are translated in one form, and run on the same model shrunk in the other, are refused or give exactly my totals.

## Other rules

### Models
- A file that watches nothing is a mistake. So is a constant in a sum, and its message says how to get the same effect.
- Lines end with LF or CR LF. Any other line break in the middle of a line, such as a lone CR, is a mistake, even in a comment.
- The combining marks that a name may have are Unicode's Mn and Mc, other than those that it calls default ignorable. `é` and `e` with a combining accent are different names.
- A name that appears twice in one sum has its coefficients added.
- A total may share its name with a quantity. In a sum, a name always means the quantity.

### Tables of scenarios
- A tab around a cell's text is ignored, as a space is. Any other control character is a mistake, including a lone CR, and so is text that isn't UTF-8.
- A row of empty cells is blank however many it has, even before the heading. A row with a value but no name is a mistake.
- Scenarios' names are compared character for character, without the spaces around them. They may hold U+2028 and U+2029.
- Only the first heading stands for the scenario's name, so a quantity that's called `scenario` can have a column too. Likewise a total may be called `step` or `scenario`.

### The smaller model
- A model that can't be shrunk is still printed, in the form that was asked for, and that's a success.
- Without `--ahead`, each dictionary entry begins with a quantity that no other entry has, with a coefficient of 1. Those entries, the terms of an entry in either form, and the irrelevant quantities all follow the order of the `next` lines.
- With `--ahead`, the totals take their turns in the order of the `watch` lines, and the entries aren't scaled. A total's turn ends just before its first value that's a linear combination of all those taken, so it may add nothing.
- In naming variables, a quantity's name comes before a total's, an irrelevant quantity's name counts as taken, and only the variables that get a number use one up.

### Messages
- Only the first mistake that's found is reported, and the model is checked before a table is opened. Line numbers count blank lines, and a table that's read from `-` is called "standard input".
- A mistake in a statement, or in a table's heading or value, gives the code of a character outside ASCII that can't be there, such as U+2212. It does so if it's at that character, or at a word that the character cuts short, as in `1e−5` with a pasted minus sign.
- The line that suggests `--ahead` comes once, as soon as the long numbers are found, and never with `--ahead` or `--run`. A dictionary with no number over 100 digits gets none. Failing to write it changes nothing else.
- Lost output is noticed when the next row is written, so with a large `--every`, a run outlasts `head` until it reaches that row.
