# Reviews

## 2027-01-08, of bc7acef
One bug was found, and it's about time. No wrong answer was found for input that's used as README.md
says.

### What was tried
- 2,000 small models, with awkward names (`e1`, `z1`, `next`, `scenario`), repeated rules and totals,
  and coefficients from 1e-30 to 3e40, against new code in Python. In both forms, the dictionary,
  the names and the irrelevant quantities agreed. So did the runs, from the original and from the
  smaller model with a translated table. Shrinking an answer again never made it smaller.
- About 100 odd sums, files, tables and command lines, such as `2e+a`, `1 1/2`, `"1,000"`, a lone CR,
  UTF-16, a heading given twice, empty rows and a model with no variables.
- Links, pipes, a folder, closed streams, a limit on the output's size, and signals during a run.
- Times for rings, chains, plates, regions and dense models of up to 1,000 quantities, with up to
  20,000 scenarios, and for answers of up to 24 MB given back to the program.

### Bug: `--run` with `--starts` takes minutes, even when it has no step to take

    python3 -c "
    n = 300
    d = lambda i, j: 10 + (i*i*j*j + i + j)**.5
    for i in range(n):
        print(f'next x{i} = x{i}' + ''.join(f' + x{j}/{d(i,j)} - x{i}/{d(i,j)}' for j in range(n) if j != i))
    print('watch total = ' + ' + '.join(f'x{i}' for i in range(n)))" > tmp/towns.txt
    python3 -c "
    for i in range(1000): print(f'next x{i} = x{(i+1)%1000}/2')
    print('watch x0')" > tmp/ring.txt
    python3 -c "
    print('scenario,x0')
    for i in range(20000): print(f's{i},{i}')" > tmp/many.csv
    head -31 tmp/many.csv > tmp/few.csv

    tmp/main --run 0 --starts tmp/few.csv tmp/towns.txt
    tmp/main --run 0 --starts tmp/many.csv tmp/ring.txt

The first has 30 scenarios for 300 towns that trade at one over their distance, like those in
test/speed.py. The second is a sweep of 20,000 starts, for 1,000 rules of one term each.

**The right answer** is the rows `s0,0,0`, `s1,0,1` and so on, in a few seconds. Each is only the
total of a start. README.md offers runs "from any number of starts", and warns only that they slow
as the values get longer, which none does here. The program shrinks the towns and translates the
same 30 scenarios in 2 seconds, and prints 20,000 rows of the ring, with a step for each, in 2.4.

**What it did:** it printed the right rows, but took **153 seconds** for the towns and **117** for
the ring. Each scenario adds the same time: 5 seconds for the towns, and 6 ms for the ring. Short
runs suffer too. For 1,000 scenarios of a plate of 30 by 30, `--run 0` took 5.4 seconds, and
`--run 10` took 8.4.

### For the owner to decide
README.md or NOTES.md allows each of these, but they could hurt a user.

1. **Should a table that's meant for another model be refused?** Today it gives wrong totals with
   exit code 0, if its headings happen to fit.
   - Shrink the lakes without `--ahead`, translate examples/weather.csv with it, and run the one from
     the other. The dry year's step 10 is 4.578, and not 11.78. Both forms call their variables
     `z1` and `in_water`, but `z1` means something else in each.
   - Shrink `next a = a/2 + b`, `next b = b`, `watch a` with `--ahead`, and run that from an
     untranslated table that sets `a` to 8. Step 1 is 0, and not 4.
2. **Should a smaller model that's been cut short be refused?** The lakes' answer without its last
   `start` line runs with exit code 0, from an `in_water` of 0 and not 7/3.
3. **Are slow runs of ordinary models acceptable?** With 300 tanks in a chain, each with a divisor of
   its own such as `x/123.4`, `--run 1000` had reached about step 600 after a minute. A dense blur
   of 300 cells, with a float's digits in its coefficients, had reached step 100. Neither model can
   be shrunk much, so that doesn't help.
4. **Should a run stop as soon as its reader has gone?** `--run 1000000000 --every 1000000000`, piped
   into `head -2`, was still working when it was stopped 10 seconds later.
5. **Should `--help` exit with 3 if it can't be written?** On a full disk it exits with 101.

The other named gaps were as described: 10,000 rules of one term needed 4 GB, and with
`watch a = a + b`, the variable `a` is the quantity and not the total (NOTES.md's open question).
