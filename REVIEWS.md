# Reviews

## 2027-01-07, at 9bc2330

One bug, which is about time. I found no wrong plan, panic or lost cube.

### What I tried

- About 49,000 random parts of up to 9 cubes on a side, with mixes of `--cores`, `--max-inserts`
  and `--min-insert-size`. A separate checker read each printed report back, slid every piece out,
  and recounted the trapped cubes and the filling. It also checked the choice of direction, and
  which inserts the two limits keep. All agreed. It didn't check which sides get cores.
- Odd text (byte order marks, UTF-16, lone CRs, form feeds, indented rows, `#` as a comment), odd
  option values, a link, a pipe, a folder, a full disk, and a report piped back in.
- Parts of a million cubes: a flute, a spring, an auger, a stent, a truss, bellows, a gyroid, a
  sponge and perforated pipes. Of eight million: a hollow, a tree, a foam of struts and specks.

### Bug: `--max-inserts 0` takes minutes, though no insert is wanted

Input: a square pipe of 10,000 x 10 x 10, open at both ends, with holes in 5% of its wall.

    python3 - > pipe.txt <<'END'
    import random
    random.seed(1)
    for z in range(10):
        for y in range(10):
            wall = y in (0, 9) or z in (0, 9)
            print("".join("#" if wall and random.random() > .05 else "." for x in range(10000)))
        print()
    END
    tmp/main pipe.txt --max-inserts 0

The right answer: this report in a second or two. With no inserts, a plan is just the two halves,
and whatever is trapped is filled. README.md warns of long pipes, and NOTES.md accepts a slow search
for the sake of fewer inserts, but here there are none to save. The same file takes 1.3 s with
`--cores 4 --max-inserts 0`, which also tries all three axes.

What it did: it printed the right report (x is best, with 17,917 cubes to fill), but after 129 s on
an idle machine and 167 s on a busy one, with no sign of progress.

It isn't only pipes. At 200 x 200 x 200 with `--max-inserts 0`, a hollow cube took 2.6 s, but a
branching tree took 32 s, a foam of thin struts 49 s, and 1% of random specks 134 s.

### Known gaps that could hurt, for the owner to decide

README.md or NOTES.md names each of these, and I saw each happen.

1. **A forgotten blank line gives a confident wrong answer.** This sealed hollow is read as one flat
   layer, and "releases with two halves" with no warning. With the blank lines, it needs filling.

       printf '### ; layer 1\n###\n###\n### ; layer 2\n#.#\n###\n### ; layer 3\n###\n###\n' | tmp/main

2. **One tiny insert can fill a whole bore, and the report doesn't say why.** This pipe has inserts
   of 1 and 7 cubes with `--axis z`. Add `--min-insert-size 2`, and all 8 are filled. A longer pipe
   loses its longer bore. This is the open question in NOTES.md.

       ##########
       ##########
       ##########

       ##########
       #.........
       ##########

       ##########
       ########.#
       ##########

3. **`--max-inserts` can fill much more than it has to.** Give that pipe two outside pits of 2 cubes
   each. With `--axis z --max-inserts 2`, the pits get the inserts and 8 cubes are filled, where
   keeping the bore's two inserts would fill 4.
4. **With inserts allowed, a perforated pipe's time grows with the square of its length.** With no
   options, the bug's pipe took 2 s at a length of 1,250, 8 s at 2,500, 33 s at 5,000 and 151 s at
   10,000. The direction that won, x, takes 0.2 s by itself.
5. **A part in several bodies gets no warning.** Two cubes that meet only at an edge (`#.` over
   `.#`) "release with two halves", and would be cast as two. A loose cube in a sealed 5 x 5 x 5
   shell gets 26 cubes of filling, which joins it to the shell.

## 2027-01-08, at 0229a9d

One new bug, again about time. I found no wrong plan or panic. The code hasn't changed since the
review above, so its bug is still open.

### What I tried

- Cores, against a separate model written from their ticket, on about 40,000 random parts of up to
  9 cubes on a side, on every axis. The sides, their order, the pins, the plates, the halves, the
  counts of gaps and the "not joined" warnings all agreed, and so did the best direction under
  `--max-inserts 0`. Thousands of those cores had short pins, or came from a side that was refused
  at first.
- Over 100,000 small parts, each beside its mirror image or the same part with a margin.
- Twenty shapes of a million cubes with four mixes of options, for time and memory. They included
  flat panels, screens, a maze, beams, narrow pipes and a million layers. None took 1 GB.
- About 13,000 long, thin parts, most with a repeating pattern, timed with and without cores.
- The examples cut short at every byte, two drawings in one file, repeated options, closed input and
  output, a slow pipe, a file name that isn't UTF-8, and Unicode line breaks.

### Bug: `--cores 4` turns a run of 0.3 s into one of 81 s

Input: a hollow rail of 50,000 x 4 x 5. It's one body, with a pattern that repeats every 5 cubes.

    python3 - > rail.txt <<'END'
    for layer in ["##### ##### ##### #####",
                  "##### ..... ##### #####",
                  "..#.. ..... ...#. #####",
                  "##### ..... ..... #####",
                  "..... #.##. ##.## #####"]:
        for row in layer.split():
            print(row * 10000)
        print()
    END
    tmp/main rail.txt --cores 4

The right answer: this report in a second or two. The ticket for cores says "A million cubes should
still take seconds", and README.md says that cores add about a second. It does warn of tangled parts,
but this one takes 0.3 s without cores, and nothing warns that cores can make a quick part slow.

What it did: it chose x, which releases with two cores and no inserts, but after 81 s on an idle
machine. That plan takes 0.2 s with `--axis x`. Twice the length takes four times as long: 1 s at
6,250, 4 s at 12,500 and 19 s at 25,000. Such parts are rare. Only a handful of the 13,000 were much
slower with cores, and I shrank this one from the worst.

### Known gaps that could hurt, for the owner to decide

Each follows from a rule in README.md or NOTES.md, and I saw each happen.

1. **A part's mirror image can be told to fill needlessly.** With `--min-insert-size 2`, this part
   releases with three inserts. Put it through `rev`, and it "needs filling", though the mirror image
   of the first mold would release it. README.md says that the greedy search can cost filling under
   `--max-inserts`, and that a blocked insert isn't cut another way.

       printf '#.#\n##.\n###\n\n#.#\n.##\n.##\n\n##.\n...\n.#.\n\n..#\n###\n##.\n\n##.\n#.#\n.##\n'

2. **With cores, an empty margin can change the verdict.** With `--cores 4 --max-inserts 0`, this
   part "releases with cores". Add `..` to the end of each row, and it "needs filling". NOTES.md says
   that a margin thickens the walls and that the halves meet in the middle of the box, but not that
   this can change the filling. It did for about 1 in 400 small, ragged parts.

       printf '###.\n..##\n####\n####\n\n#.##\n####\n...#\n#.##\n\n..#.\n....\n#.#.\n.###\n\n....\n#.#.\n####\n###.\n'

3. **A plan can ask for filling in mid-air.** This bent wire is one body, and its only filling is a
   cube that touches none of it. The list does say "not joined to the part", but nothing says what to
   do about it, and the mold would cast a loose cube.

       printf '.....\n..#..\n..#..\n.....\n.....\n\n..#..\n..#..\n.....\n.....\n.....\n\n.##..\n##...\n#...#\n##...\n.###.\n\n.....\n.....\n...##\n...#.\n...#.\n\n.....\n.....\n..##.\n.....\n.....\n'

4. **A slow pipe needn't be wide,** though README.md warns only of wide ones. The last review's pipe,
   drawn at 40,000 x 5 x 5, took 78 s with no options on a busy machine. At 62,500 x 4 x 4 it took
   0.5 s.
5. **A Unicode line break in a comment hides the rows after it.** Some editors show U+2028 as a new
   line. Here it loses a sealed box's lid, so the box "releases with two halves" with no warning.
   U+0085, a vertical tab and a form feed do the same, where a lone CR would be refused.

       printf '###\n###\n###\n\n###\n#.#\n###\n\n; lid\342\200\250###\342\200\250###\342\200\250###\n'
