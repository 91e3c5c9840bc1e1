# Reviews

## 2027-01-07, at 9bc2330

One bug, which is about time. I found no wrong plan, panic or lost cube.

### What I tried

- About 49,000 random parts of up to 9 cubes on a side, with mixes of `--cores`, `--max-inserts`
  and `--min-insert-size`. A separate checker read each printed report back, slid every piece out,
  and recounted the trapped cubes and the filling. It also checked the choice of direction, and
  which inserts the two limits keep. All agreed. It didn't check which sides get cores.
- Odd text (byte order marks, UTF-16, lone CRs, form feeds, indented rows, `#` as a comment), odd
  option values, a link, a pipe, a folder, a full disk, and a report piped back in.
- Parts of a million cubes: a flute, a spring, an auger, a stent, a truss, bellows, a gyroid, a
  sponge and perforated pipes. Of eight million: a hollow, a tree, a foam of struts and specks.

### Bug: `--max-inserts 0` takes minutes, though no insert is wanted

Input: a square pipe of 10,000 x 10 x 10, open at both ends, with holes in 5% of its wall.

    python3 - > pipe.txt <<'END'
    import random
    random.seed(1)
    for z in range(10):
        for y in range(10):
            wall = y in (0, 9) or z in (0, 9)
            print("".join("#" if wall and random.random() > .05 else "." for x in range(10000)))
        print()
    END
    tmp/main pipe.txt --max-inserts 0

The right answer: this report in a second or two. With no inserts, a plan is just the two halves,
and whatever is trapped is filled. README.md warns of long pipes, and NOTES.md accepts a slow search
for the sake of fewer inserts, but here there are none to save. The same file takes 1.3 s with
`--cores 4 --max-inserts 0`, which also tries all three axes.

What it did: it printed the right report (x is best, with 17,917 cubes to fill), but after 129 s on
an idle machine and 167 s on a busy one, with no sign of progress.

It isn't only pipes. At 200 x 200 x 200 with `--max-inserts 0`, a hollow cube took 2.6 s, but a
branching tree took 32 s, a foam of thin struts 49 s, and 1% of random specks 134 s.

### Known gaps that could hurt, for the owner to decide

README.md or NOTES.md names each of these, and I saw each happen.

1. **A forgotten blank line gives a confident wrong answer.** This sealed hollow is read as one flat
   layer, and "releases with two halves" with no warning. With the blank lines, it needs filling.

       printf '### ; layer 1\n###\n###\n### ; layer 2\n#.#\n###\n### ; layer 3\n###\n###\n' | tmp/main

2. **One tiny insert can fill a whole bore, and the report doesn't say why.** This pipe has inserts
   of 1 and 7 cubes with `--axis z`. Add `--min-insert-size 2`, and all 8 are filled. A longer pipe
   loses its longer bore. This is the open question in NOTES.md.

       ##########
       ##########
       ##########

       ##########
       #.........
       ##########

       ##########
       ########.#
       ##########

3. **`--max-inserts` can fill much more than it has to.** Give that pipe two outside pits of 2 cubes
   each. With `--axis z --max-inserts 2`, the pits get the inserts and 8 cubes are filled, where
   keeping the bore's two inserts would fill 4.
4. **With inserts allowed, a perforated pipe's time grows with the square of its length.** With no
   options, the bug's pipe took 2 s at a length of 1,250, 8 s at 2,500, 33 s at 5,000 and 151 s at
   10,000. The direction that won, x, takes 0.2 s by itself.
5. **A part in several bodies gets no warning.** Two cubes that meet only at an edge (`#.` over
   `.#`) "release with two halves", and would be cast as two. A loose cube in a sealed 5 x 5 x 5
   shell gets 26 cubes of filling, which joins it to the shell.
