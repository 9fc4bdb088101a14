# Notes

## Open questions
- **Is a dictionary of hundreds of megabytes acceptable?** Today each entry has a quantity to itself, which is easy to read, but for some models of the spec's size it means a huge answer, or none in a useful time (see README.md). The alternative is to use the totals and their later values as the variables for such models. For the README's two regions, that dictionary is 4 MB, but it breaks the rule below on how entries begin. Left as it is.
- **Does "smallest" depend on the starting values?** Taken as no. The spec wants the same totals "from any starting values", so a quantity isn't dropped just because it starts at 0 and stays there.
- **May a rule add a constant?** Taken as no, since that isn't linear. The error says how to get the same effect, with a quantity that stays at 1.
- **Must every quantity have a starting value?** Taken as no: one that has none starts at 0.

## Rules that must always hold
1. The smaller model gives exactly my watched totals, at every step, from any starting values. Nothing is ever rounded.
2. The starting values that it prints are mine, translated by the dictionary.
3. No variable of the smaller model is a linear combination of the others.
4. A quantity is called irrelevant if, and only if, it can never affect a watched total.
5. No exact linear replacement has fewer variables.
6. A mistake in my file is refused with a message, and never read as some other model.
7. The smaller model's variables have different names, and one has a quantity's name only if it's exactly that quantity.
8. What's printed reads back as the smaller model.
9. If any of the answer can't be written, the exit code is 3, even if that's because its reader stopped early, as `head` does.

## Other rules
- Only the first mistake that's found is reported. A file that watches nothing is a mistake.
- Lines end with LF or CR LF. Any other line break in the middle of a line, such as a lone CR, is a mistake, even in a comment.
- A combining mark or a subscript isn't a letter or a digit, so a name such as `x₁`, or most Hindi words, is refused.
- A name that appears twice in one sum has its coefficients added.
- Totals have their own names, so a total may share one with a quantity. In a sum, a name always means the quantity.
- Each dictionary entry begins with a quantity that no other entry has, with a coefficient of 1. Entries, terms and irrelevant quantities follow the order of the `next` lines.
- New variables are z1, z2 and so on, skipping any name that a quantity or a total already has.
- A quantity whose effects cancel exactly is irrelevant too, even if a watched quantity's rule mentions it.
- A model that can't be shrunk is still printed, and that's a success.
