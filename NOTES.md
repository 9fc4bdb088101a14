# Notes

## Open questions
None.

## Rules that must always hold
They hold both with `--ahead` and without it.

1. The smaller model gives exactly my watched totals, at every step, from any starting values. Nothing in it is ever rounded.
2. The starting values and the scenarios that it prints are mine, translated by the dictionary.
3. No variable of the smaller model is a linear combination of the others.
4. A quantity is called irrelevant if, and only if, it can never affect a watched total.
5. No exact linear replacement has fewer variables.
6. A mistake in my model or my table of scenarios is refused with a message and no output, and never read as something else.
7. The smaller model's variables have different names, and one has a quantity's name only if it's exactly that quantity.
8. What's printed reads back as the smaller model.
9. If any of the answer, a table or the help can't be written, the exit code is 3, even if that's because its reader stopped early, as `head` does.
10. Both forms of the answer have the same number of variables and the same irrelevant quantities.
11. Every value that a run prints is the exact total, rounded once at most. Rounding never reaches a later step.
12. The smaller model, run from the translated scenarios, prints byte for byte the table that the original prints from mine.
13. A variable that's called after a total equals that total at every step, from any start.
14. Scenarios that are translated in one form, and run on the same model shrunk in the other, are refused or give exactly my totals.

## Other rules
- "Smallest" ignores the given starting values, so a quantity isn't dropped just because it starts at 0 and stays there.
- A rule can't add a constant. The message says how to get the same effect, with a quantity that stays at 1.
- A quantity with no `start` line starts at 0.
- Only the first mistake that's found is reported, and the model is checked before a table is opened. A file that watches nothing is a mistake.
- Lines end with LF or CR LF. Any other line break in the middle of a line, such as a lone CR, is a mistake, even in a comment.
- After its first character, a name may have the subscript digits ₀ to ₉, and combining marks (Unicode's Mn and Mc) other than the invisible ones, which are those that Unicode calls default ignorable. Superscript digits are refused.
- Names are compared character for character, so `x₁` isn't `x1`, and `é` isn't `e` with a combining accent.
- If a mistake is at a character outside ASCII that no statement may hold, the message also gives its code, such as U+2212. So it does if the mistake is at a word that such a character cuts short, as in `1e−5` with a pasted minus sign.
- A name that appears twice in one sum has its coefficients added.
- Totals have their own names, so a total may share one with a quantity. In a sum, a name always means the quantity.
- Without `--ahead`, each dictionary entry begins with a quantity that no other entry has, with a coefficient of 1, and the entries follow the order of the `next` lines.
- With `--ahead`, the variables are the first total and its values at later steps, up to but not including the first that's a linear combination of all those taken, and then the same for each other total, in the order of the `watch` lines. A total may add nothing. The entries aren't scaled, and this applies even to a model that can't be shrunk.
- A dictionary entry's terms, and the irrelevant quantities, follow the order of the `next` lines.
- Without `--ahead` or `--run`, one line on standard error suggests `--ahead`, as soon as the dictionary is found to need very long numbers. A dictionary with no number over 100 digits gets no such line. Failing to write it changes nothing else.
- A variable that's just one quantity has that quantity's name, even if a different total has that name too. Any other is called after the earliest total that has the same coefficient for every quantity, and whose name isn't a quantity's, even an irrelevant one's. A multiple isn't enough, and names never change the variables, their order or any number.
- The remaining variables are z1, z2 and so on, or with `--ahead` y1, y2 and so on, in order, skipping any name that a quantity or a total already has. A variable that's called after a total uses up no number.
- A quantity whose effects cancel exactly is irrelevant too, even if a watched quantity's rule mentions it.
- A model that can't be shrunk is still printed, and that's a success.
- In a table of scenarios, a tab around a cell's text is ignored, as a space is. Any other control character is a mistake, including a lone CR. A scenario's name may hold U+2028 and U+2029, which aren't control characters.
- A row whose cells are all empty, once their quotes and spaces are dropped, is a blank line, however many cells it has and even before the heading. It still counts in a message's line number. A row with a value but no name is a mistake.
- Scenarios' names are compared character for character, without the spaces around them.
- Only a table's first heading stands for the scenario's name, so a quantity that's called `scenario` can have a column too. Likewise a total may be called `step` or `scenario`.
- A mistake in a table's heading or value gives the code of a character outside ASCII, as one in a model does. A table that isn't UTF-8 is a mistake, and one that's read from `-` is called "standard input".
- Repeating `--ahead` or `--exact` changes nothing.
- Lost output is noticed when the next row is written, so with a large `--every`, a run outlasts `head` until it reaches that row.
