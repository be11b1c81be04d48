# Reviews

## 2027-01-09, at f31475a

**No bug found.**

### What I tried
- **The best patterns.** I wrote a separate model that tries every hub position, lacing and way to share
  out a stock. It gave the same spokes and the same ranked scores on about 11,800 drawn questions, half
  of which had a pattern. They had up to 36 holes, and mixed broken holes, stocks, staggered rims and
  offsets. Another 800 were too large for it. These runs also checked that the lacings stay when the
  broken holes are empty already, and the sentence about `--stock`.
- **Real sizes.** About 8,800 runs with 20 to 48 holes, with broken holes and stocks made from a known
  pattern, and with the broken holes turned round the rim or mirrored. None lost spokes, or a more even
  pattern, without saying that it may have.
- **The tables.** In all of those runs I worked out the angles, balance, repeats, scores, lengths and
  stock again from the printed hole numbers. I checked the choice of nearest length on 3,371 more
  patterns.
- **Odd input.** Malformed `--broken` lists, and angles and sizes at their limits. Stock files with a
  byte-order mark, other line ends, stray bytes or repeated lines, or cut short. A stock through a link,
  a slow pipe or an odd name, and the program's own output as a stock.
- **The largest input.** Up to 1,000 holes with `--patterns 100`, up to 1,000 broken holes and a stock
  of 9,991 lengths. The slowest run took 31 s, and the largest used 100 MB. Nothing panicked.

### For the owner to decide
1. **An early stop can cost spokes on a real wheel.** It's allowed, and the answer says so, but
   README.md gives lost spokes only for "hundreds of holes". The mechanic can't ask for a longer search,
   and isn't told that narrower angles may find more. Should he be?
   - `--hub 48 --rim 48 --offset 1/32 --min-angle 25 --max-angle 60 --broken 25,33,37` lists 36 spokes.
     The same rim numbered from the next hole, `--broken 24,32,36`, gets 40. NOTES.md says that the
     choice of hole 1 doesn't change how good the best patterns are, which holds for what's listed only
     if the search finishes.
   - With a stock of `251 12`, `260 12`, `262 8` and `266 8`, `--hub 48 --rim 48 --staggered
     --min-angle 30 --max-angle 90 --erd 540 --flange-diameter 45,90 --flange-distance 30 --broken 11`
     lists 36 spokes. The narrower `--min-angle 40` gets 40.
   - Of about 1,570 questions with 28 to 40 holes and one to three broken, 44 said that they may have
     missed more spokes. Turning their broken holes to two other places found no more.
2. **Part of the stock can be ignored without a word.** Take `--hub 36 --rim 24 --min-angle 40
   --max-angle 80 --erd 530 --flange-diameter 50 --flange-distance 30,20`, which `250 12` and `252 12`
   can build. In both cases below it says "no pattern can be built from this stock". Should they be
   read in full, or refused?
   - Those lines are in a.txt, `300 12` is in b.txt, and he gives `--stock a.txt --stock b.txt`. Only the
     last file counts. A test shows that this is meant, but no page says so, and a second `--broken`
     does add to the first.
   - The file starts with a comment, and its lines end in a bare carriage return, as some old Mac
     programs write them: `# top\r250 12\r252 12\r`. It's all taken for one comment. Without the
     comment, it's refused.
