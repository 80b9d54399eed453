# Reviews

## 2027-01-09, at d7ad180

One bug: some small jobs take minutes. I found no wrong route, pick or order, and no panic but the
stack limit that README.md gives.

### What I tried
- 30,000 random catalogs of 4 to 9 parts, with loops, pairs, kits and restrictions, against a
  separate brute-force program. It agreed on which parts have a route, what a job keeps, the smallest
  order and its ties.
- 25,000 more with a range, for `show` and `job`. Each serial got just what it gets alone, no heading
  went outside the range, and no two bands or plans read the same.
- About 600,000 more, of up to 60 parts and with quantities up to 2^63 - 1, for panics and time.
- Odd values of `--serial`, counts and `--out`; saving over the catalog by a hard link and through
  `/dev/stdin`; a catalog given twice; CRLF, Latin-1 and markup in a description; a trail of 20,000
  replacements; and a job's picture with two plans, in a browser.

### Bug: a job of a few parts can take minutes

**Input.** This catalog has no loops, kits or restrictions:

    replace P0 -> N0A + 8 x BOLT + 8 x NUT
    replace P0 -> N0B + 4 x BOLT + 16 x SEAL
    replace P0 -> N0C + 12 x NUT
    replace P2 -> N2A + 10 x SCREW + 24 x SEAL
    replace P2 -> N2B + 16 x SCREW
    replace P2 -> N2C + 6 x SEAL + 24 x CLAMP
    stock N2C 6
    replace P3 -> N3A + 2 x NUT + 24 x SCREW
    replace P3 -> N3B + 12 x NUT + 1 x SEAL
    replace P4 -> N4A + 6 x BOLT + 1 x CLIP
    replace P4 -> N4B + 10 x NUT + 1 x SEAL
    stock N4B 1
    replace P5 -> N5A + 2 x SEAL + 10 x CLIP
    replace P6 -> N6A + 8 x CLAMP
    replace P6 -> N6B + 4 x NUT + 12 x BOLT
    stock SCREW 22
    stock CLIP 11
    replace CLIP -> 2 x CLIP0 + 2 x CLAMP
    stock CLAMP 45
    stock SEAL 21
    stock BOLT 20
    stock NUT 39

    trails job catalog.txt P0:2 P2:2 P3 P4:3 P5:2 P6 --serial 1

**The right answer** is an order of 43 pieces, within a second or so. There are only 576 ways to
choose the lines, and a Python script tries them all in 0.04 seconds. README.md gives about 0.1
seconds for 20 such parts, with 0.8 as the slowest seen, and none of its slow cases is this small.

**The program** gives the right order, but prints nothing for **over a minute** (59 and 68 seconds).
With `stock NUT 60` it takes 0.01 seconds, so a user can't tell which jobs will stall.

- A range multiplies the wait, even if it has just one plan. Add `replace P5 -> OLD for 42000..44999`
  and `only OLD for 0`, and the same job with `--serial 40000..49999` takes **3.5 minutes**.
- I shrank that catalog from a random one (7 parts, 24 seconds), and tuned it to be slow. Untuned,
  it's rare in catalogs of this shape: 6 of 51,000 jobs of 8 to 20 parts took over 10 seconds, and the
  worst took 52. It's commoner with deep trails: of 2,700 jobs in random catalogs of 20 to 60 parts,
  with up to 8 of a part on a line, about 1 in 50 took over 5 seconds.
- With larger quantities, two parts are enough. `job catalog.txt P0:2934 P1:1007 --serial 1` takes
  **7 minutes** on this catalog:

      replace P0 -> 100 x P2 + 1 x P8
      replace P0 -> 100 x P6
      replace P6 -> 100 x P7 + 1 x P8
      replace P0 -> 4 x P6 + 1 x P8 + 100 x P5
      kit P1 = 1 x P5
      replace P1 -> 24 x P3
      replace P7 -> 24 x P8
      replace P2 -> 250 x P3
      replace P5 -> 1 x P7 + 50 x P8
      stock P3 42482
      stock P6 44204

### For the owner to decide
I saw each of these. They're deliberate or unspecified, but could hurt a user.

1. **Should a job with several plans say that they're alternatives?** Only README.md says so.
   `job examples/washer.txt 3363394 HOSE-22:11 --serial 30000..39999` gives two lists of picks and
   orders, one after the other, with nothing in the text or the picture to say that just one is needed.
2. **Should a job order a part that only one line names?** With `replace A -> PUPM2` and
   `stock PUMP2 5`, a job for A says "Order 1 x PUPM2". With `replace A -> 2xB` and `stock B 5`, it
   says "Order 1 x 2XB". A slip becomes an order, with no warning.
3. **Should a part be orderable at serials for which it isn't replaced?** With `replace A -> B` and
   `replace B -> C for 5000..`, a job for A at serial 100 says "Can't supply 1 x A", and gives no reason.
4. **Should `save` warn about files that it overwrites or leaves stale?** It replaces a user's own
   `KNOB-D.svg` in the folder, though KNOB-D isn't an old part. And the card of a part that has left
   the catalog still says "Pick 1 × B" after B's stock has gone.
5. **Should a catalog with carriage returns alone for line ends be refused?** It's read as one line.
   examples/washer.txt, saved that way, is all one comment: `save` says "saved 0 cards" and exits 0.
   If the first line is `part A Pump`, A's card says "No route to stock" whatever follows.

## 2027-01-09, second review, at 59c23c8

One bug: a card for a part with a large replacement can take minutes. I found no wrong route, pick,
order or picture. The code is the same as at the first review, so its bug and its questions stand.

### What I tried
The first review looked mostly at jobs and ranges, so I looked at cards, pictures and files.

- 320,000 random cards of 7 to 14 parts, without loops, against a separate brute-force program. It
  agreed on the line taken at *every* fork, the shares (1,300 cards had some), which branches are
  faded, the "not enough stock" notes, and that the highlight reaches stock and matches the picks.
- 79,000 catalogs built from a known route, with counts of up to a million. None said "No route".
- 17,000 jobs in catalogs of 15 to 40 parts. Each order was enough, and one piece fewer of any part
  wasn't, even with the lines shuffled. The picture's picks and orders matched the text's.
- The time of cards: 16,000 whole catalogs of up to 200 parts, 28,000 kits whose parts compete for
  hardware, and a restriction that lists 50,000 single serials (9 seconds).
- 700 characters in descriptions, including controls and U+FFFF. Every SVG was well formed. I also
  looked at a card with shares, equivalents and several scripts in a browser.
- `save` into a folder with links, a pipe, a name that isn't UTF-8 and a folder under a card's name;
  six saves at once; a full standard output; an empty or UTF-16 catalog; and `show`'s text as a catalog.

### Bug: a card can take minutes when the hardware is a little short

**Input.** OLD is replaced by 36 parts. Each has three lines, which take 2 to 14 each of two of six
kinds of hardware. The catalog has 115 lines, and no loops or restrictions:

    awk -v n=36 -v s=48 'BEGIN {
      printf "replace OLD -> P0"; for (i = 1; i < n; i++) printf " + P" i; print ""
      for (i = 0; i < n; i++) for (j = 0; j < 3; j++) {
        a = (i + j) % 6; b = (a + 1 + (i * i + j) % 5) % 6
        print "replace P" i " -> " 2 + (3 * i + 5 * j) % 7 * 2 " x H" a " + " 2 + (5 * i + 2 * j) % 4 * 2 " x H" b
      }
      for (h = 0; h < 6; h++) print "stock H" h, s
    }' > catalog.txt
    trails show catalog.txt OLD

**The right answer** is "No route to stock", within a second or so. It takes only addition: the
smallest lines of the 36 parts need 302 pieces between them, and there are 288 in stock.

**The program** had printed nothing after **9 minutes**, when I stopped it.

- It depends on the stock alone, so a card that's quick today can stall as the bins run down. With
  `s=66` or `s=20` it takes under 0.2 seconds. With `s=60` it finds a route after a minute.
- With `n=30` and `s=43`, it says "No route to stock" after 3 minutes.
- One such card holds up `save`. I saved with `s=66` and a PUMP that's replaced by PUMP2, and again
  with `s=48` and no PUMP2 in stock. When I stopped it after a minute, it had said nothing, and
  PUMP.svg still said "Pick 1 × PUMP2".
- I chose the stock to be near the edge. Of random kits with two or three lines for each part, those
  that took over 10 seconds were none of 21,800 with up to 20 parts, 6 of 5,500 with 30, and 24 of
  1,000 with 40 to 60. The eight that I ran to the end took under a minute each.
- README.md warns that competing branches are hard, but its examples compete for single spares, loop,
  or have hundreds of parts. Unlike the first review's bug, this needs no job and no order.

### For the owner to decide
I saw each of these. They're deliberate or documented, but could hurt a user.

1. **Should a part that doesn't fit a serial still lead to a replacement that's written for that
   serial?** Staff might well write `only A for ..999` and `replace A -> B for 1000..`. With
   `stock B 5`, A's card says "No route to stock" from 1000 on and never mentions B, and a job says
   "Can't supply 1 x A". The `replace` line can never apply, and nothing says so.
2. **Should a long search say so, or give up?** README.md's kit of 15 parts that compete for 14 single
   spares takes 6 seconds. With 17 for 16 it takes over 2 minutes, and I stopped 18 for 17 after 5.
   Nothing is printed meanwhile, so a user of `save` can't tell which part is the cause.
3. **Should `save --serial` replace full cards?** It uses the same file names. So saving for one
   customer's `40000..49999` into the usual folder cuts every card there down to that range, and
   only says "saved 5 cards".
