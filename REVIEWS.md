# Reviews

## 2027-01-08, of bc7acef
One bug was found, and it's about time. No wrong answer was found for input that's used as README.md
says.

### What was tried
- 2,000 small models, with awkward names (`e1`, `z1`, `next`, `scenario`), repeated rules and totals,
  and coefficients from 1e-30 to 3e40, against new code in Python. In both forms, the dictionary,
  the names and the irrelevant quantities agreed. So did the runs, from the original and from the
  smaller model with a translated table. Shrinking an answer again never made it smaller.
- About 100 odd sums, files, tables and command lines, such as `2e+a`, `1 1/2`, `"1,000"`, a lone CR,
  UTF-16, a heading given twice, empty rows and a model with no variables.
- Links, pipes, a folder, closed streams, a limit on the output's size, and signals during a run.
- Times for rings, chains, plates, regions and dense models of up to 1,000 quantities, with up to
  20,000 scenarios, and for answers of up to 24 MB given back to the program.

### Bug: `--run` with `--starts` takes minutes, even when it has no step to take

    python3 -c "
    n = 300
    d = lambda i, j: 10 + (i*i*j*j + i + j)**.5
    for i in range(n):
        print(f'next x{i} = x{i}' + ''.join(f' + x{j}/{d(i,j)} - x{i}/{d(i,j)}' for j in range(n) if j != i))
    print('watch total = ' + ' + '.join(f'x{i}' for i in range(n)))" > tmp/towns.txt
    python3 -c "
    for i in range(1000): print(f'next x{i} = x{(i+1)%1000}/2')
    print('watch x0')" > tmp/ring.txt
    python3 -c "
    print('scenario,x0')
    for i in range(20000): print(f's{i},{i}')" > tmp/many.csv
    head -31 tmp/many.csv > tmp/few.csv

    tmp/main --run 0 --starts tmp/few.csv tmp/towns.txt
    tmp/main --run 0 --starts tmp/many.csv tmp/ring.txt

The first has 30 scenarios for 300 towns that trade at one over their distance, like those in
test/speed.py. The second is a sweep of 20,000 starts, for 1,000 rules of one term each.

**The right answer** is the rows `s0,0,0`, `s1,0,1` and so on, in a few seconds. Each is only the
total of a start. README.md offers runs "from any number of starts", and warns only that they slow
as the values get longer, which none does here. The program shrinks the towns and translates the
same 30 scenarios in 2 seconds, and prints 20,000 rows of the ring, with a step for each, in 2.4.

**What it did:** it printed the right rows, but took **153 seconds** for the towns and **117** for
the ring. Each scenario adds the same time: 5 seconds for the towns, and 6 ms for the ring. Short
runs suffer too. For 1,000 scenarios of a plate of 30 by 30, `--run 0` took 5.4 seconds, and
`--run 10` took 8.4.

### For the owner to decide
README.md or NOTES.md allows each of these, but they could hurt a user.

1. **Should a table that's meant for another model be refused?** Today it gives wrong totals with
   exit code 0, if its headings happen to fit.
   - Shrink the lakes without `--ahead`, translate examples/weather.csv with it, and run the one from
     the other. The dry year's step 10 is 4.578, and not 11.78. Both forms call their variables
     `z1` and `in_water`, but `z1` means something else in each.
   - Shrink `next a = a/2 + b`, `next b = b`, `watch a` with `--ahead`, and run that from an
     untranslated table that sets `a` to 8. Step 1 is 0, and not 4.
2. **Should a smaller model that's been cut short be refused?** The lakes' answer without its last
   `start` line runs with exit code 0, from an `in_water` of 0 and not 7/3.
3. **Are slow runs of ordinary models acceptable?** With 300 tanks in a chain, each with a divisor of
   its own such as `x/123.4`, `--run 1000` had reached about step 600 after a minute. A dense blur
   of 300 cells, with a float's digits in its coefficients, had reached step 100. Neither model can
   be shrunk much, so that doesn't help.
4. **Should a run stop as soon as its reader has gone?** `--run 1000000000 --every 1000000000`, piped
   into `head -2`, was still working when it was stopped 10 seconds later.
5. **Should `--help` exit with 3 if it can't be written?** On a full disk it exits with 101.

The other named gaps were as described: 10,000 rules of one term needed 4 GB, and with
`watch a = a + b`, the variable `a` is the quantity and not the total (NOTES.md's open question).

## 2027-01-08, of 2a8efe2
This is a second review of the same code, which looked where the first didn't. One more bug was
found, and it's also about time. No wrong answer was found for input that's used as README.md says.

### What was tried
- The last ticket's promises, against a build of 38b2e69, on 1,500 small models with clashing names,
  in both forms. Only names changed, and the runs printed the same bytes.
- 40,000 damaged copies of the lakes and their table, with invisible, control and look-alike
  characters. None caused a panic. Each was refused in one line, or ran the same when it was shrunk.
- Times for about 25 models such as a student might have, many with a float's digits: age groups of
  two sexes, Markov chains, genetic drift, rivers, stars and decays. Also for 100,000 totals, a number
  of a million digits, a million scenarios, and a translated table of 58 MB that was read back.
- About 35 command lines, with repeated options, odd numbers and file names that aren't UTF-8.
- Signals while it reads or shrinks, a terminal as input, pipes that don't block, a single core, a
  standard error that's closed or full when `--ahead` is suggested, and files that are joined.

### Bug: a short run of separate decays takes minutes, if each is divided by its own lifetime

    python3 -c "
    for i in range(300):
        print(f'next x{i} = x{i} - x{i}/{(i+5)**.5}\nstart x{i} = 1\nwatch x{i}')" > tmp/decays.txt

    tmp/main --run 200 tmp/decays.txt

Each of 300 quantities decays by itself, with a rule like `next x0 = x0 - x0/2.23606797749979`.

**The right answer** is 201 rows, in a few seconds. README.md warns that a run slows as its exact
values get longer, but no value here has a numerator or a denominator of over 3,400 digits. Written
with decimal rates, as in `next x0 = 0.5527864045000421 x0`, the model has values that are about as
long, and the program runs it in 0.3 seconds. A plain loop over Python's fractions gives the same
60,300 values in 9 seconds. The model can't be shrunk, so that's no way out.

**What it did:** it printed the right rows, but took **257 seconds**, and 282 on a second try.

| Change to that input | Time |
|-|-|
| `--run 100` | 60 s |
| Only 100 quantities, and `--run 1000` | stopped after 280 s, near step 880 |
| Whole lifetimes, from 5 to 304, and `--run 1000` | 54 s |
| One total of all 300 as the only `watch` line, and `--run 200 --every 200` | 277 s |

Unlike the first review's bug, this needs no `--starts`, and the time goes into the steps. It's close
to that review's third question, but here the length of the values doesn't explain the wait.

### For the owner to decide
Nothing rules these out, but they could hurt a user. The first review's questions are still open.

1. **Should `--starts` be refused if it's given twice?** Today `--starts a.csv --starts b.csv` prints
   only b.csv's scenarios, with no warning and exit code 0.
2. **Should a translated table that's been cut short be refused?** Take the last 3 bytes off the
   lakes' translation, so that it ends with `flood,2025/2,`. The smaller model then runs the flood
   from its own `in_water`, and prints 2.33333333333 for step 0, and not -2, with exit code 0.
3. **Is it acceptable that the smaller model can run far more slowly than the original?** Two sexes of
   100 age groups, with a float's digits in their rates and one total of everyone, shrink from 200
   quantities to 150. `--run 1000` took 2 seconds for the original, 60 for the smaller model, and 16
   for the one from `--ahead`. README.md gives times only for models where that doesn't happen.
4. **Should a run be quick if its values never change?** With all of the first review's 300 towns
   starting at 1000, every value stays at 1000, but `--run 100` took 97 seconds.
