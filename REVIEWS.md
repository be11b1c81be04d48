# Reviews

The owner has settled the four questions below. README.md and NOTES.md have today's rules.

## 2027-01-09, at f31475a

**No bug found.**

### What I tried
- **The best patterns.** I wrote a separate model that tries every hub position, lacing and way to share
  out a stock. It gave the same spokes and the same ranked scores on about 11,800 drawn questions, half
  of which had a pattern. They had up to 36 holes, and mixed broken holes, stocks, staggered rims and
  offsets. Another 800 were too large for it. These runs also checked that the lacings stay when the
  broken holes are empty already, and the sentence about `--stock`.
- **Real sizes.** About 8,800 runs with 20 to 48 holes, with broken holes and stocks made from a known
  pattern, and with the broken holes turned round the rim or mirrored. None lost spokes, or a more even
  pattern, without saying that it may have.
- **The tables.** In all of those runs I worked out the angles, balance, repeats, scores, lengths and
  stock again from the printed hole numbers. I checked the choice of nearest length on 3,371 more
  patterns.
- **Odd input.** Malformed `--broken` lists, and angles and sizes at their limits. Stock files with a
  byte-order mark, other line ends, stray bytes or repeated lines, or cut short. A stock through a link,
  a slow pipe or an odd name, and the program's own output as a stock.
- **The largest input.** Up to 1,000 holes with `--patterns 100`, up to 1,000 broken holes and a stock
  of 9,991 lengths. The slowest run took 31 s, and the largest used 100 MB. Nothing panicked.

### For the owner to decide
1. **An early stop can cost spokes on a real wheel.** It's allowed, and the answer says so, but
   README.md gives lost spokes only for "hundreds of holes". The mechanic can't ask for a longer search,
   and isn't told that narrower angles may find more. Should he be?
   - `--hub 48 --rim 48 --offset 1/32 --min-angle 25 --max-angle 60 --broken 25,33,37` lists 36 spokes.
     The same rim numbered from the next hole, `--broken 24,32,36`, gets 40. NOTES.md says that the
     choice of hole 1 doesn't change how good the best patterns are, which holds for what's listed only
     if the search finishes.
   - With a stock of `251 12`, `260 12`, `262 8` and `266 8`, `--hub 48 --rim 48 --staggered
     --min-angle 30 --max-angle 90 --erd 540 --flange-diameter 45,90 --flange-distance 30 --broken 11`
     lists 36 spokes. The narrower `--min-angle 40` gets 40.
   - Of about 1,570 questions with 28 to 40 holes and one to three broken, 44 said that they may have
     missed more spokes. Turning their broken holes to two other places found no more.
2. **Part of the stock can be ignored without a word.** Take `--hub 36 --rim 24 --min-angle 40
   --max-angle 80 --erd 530 --flange-diameter 50 --flange-distance 30,20`, which `250 12` and `252 12`
   can build. In both cases below it says "no pattern can be built from this stock". Should they be
   read in full, or refused?
   - Those lines are in a.txt, `300 12` is in b.txt, and he gives `--stock a.txt --stock b.txt`. Only the
     last file counts. A test shows that this is meant, but no page says so, and a second `--broken`
     does add to the first.
   - The file starts with a comment, and its lines end in a bare carriage return, as some old Mac
     programs write them: `# top\r250 12\r252 12\r`. It's all taken for one comment. Without the
     comment, it's refused.

## 2027-01-09, at 89df466

**No bug found.** This second review looked where the first didn't, and used the release build that
README.md describes.

### What I tried
- **Wheels beyond the first model.** A new model lists every set of rim holes that each flange can fill,
  at every hub position. It gave the same number of spokes on 1,445 drawn questions with a part of 40 to
  64 holes, and limits up to 25 degrees apart. They mixed broken holes, staggered rims and offsets, but
  had no stock. Another 50 were too large for it.
- **Wider limits.** 11,700 questions with no stock or broken holes: each pair of eleven counts from 12
  to 48 and nine pairs with up to 144, at every range in tens of degrees up to 90. Wider limits never
  lost a spoke, and the slowest run took 2 s.
- **Changing one option.** About 4,000 runs with drawn shelves of up to ten lengths, on 20 to 48 holes.
  I changed `--patterns` to 1 and 100, swapped the flanges' sizes, raised the tolerance, added stock,
  narrowed the angles and left out `--broken`. An easier question never got fewer spokes, or a less even
  list without a warning. The order, the repeats and the word "broken" in a refusal were right too.
- **A stock with nothing to spare,** made from a listed pattern of 36 to 240 holes, and then one spoke
  short, in about 1,000 runs. The exact stock always kept the lacing, and nothing panicked.
- **The command line and files.** Repeated, misspelt and joined options, and fractions with 19 digits.
  A stock that's named like an option, on standard input, a folder, endless, in UTF-16, joined to itself
  or overwritten during the search. Output that's closed, read-only or over a size limit, and a full
  disk for messages. Each gave the exit code that README.md promises.

### For the owner to decide
The two questions above are still open. These are new, and both follow the rules as written.

3. **A decimal comma in `--flange-distance` is read as two sizes.** With `--hub 36 --rim 24 --min-angle
   40 --max-angle 80 --erd 530 --flange-diameter 50`, he gives `--flange-distance 32,5` and means 32.5.
   That's taken as left 32 and right 5, so R1 is 250.3 mm where it should be 252.4, which is twice the
   default tolerance out. Only the heading shows it. The same slip is refused in `--erd`,
   `--flange-diameter`, `--tolerance` and the stock file. Should a lone digit after the comma need `mm`?
4. **A half-radial pattern is listed one way round, and nothing says that it can be reversed.**
   `--hub 32 --rim 16 --min-angle 0 --max-angle 20 --erd 530 --flange-diameter 90,45 --flange-distance 30
   --patterns 100` lists one pattern, whose large left flange is radial and "can't drive or brake the
   rim". If that's the brake's side, he may give up on these parts. Yet the same lacing with the right
   flange radial fits, and a stock of `222 8` and `243 8` prints it. NOTES.md counts the two as one,
   though here they need different lengths. Should the answer mention the other, or list it when the
   flanges differ?
