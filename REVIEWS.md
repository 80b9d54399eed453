# Reviews

## 2027-01-09, at d7ad180

One bug: some small jobs take minutes. I found no wrong route, pick or order, and no panic but the
stack limit that README.md gives.

### What I tried
- 30,000 random catalogs of 4 to 9 parts, with loops, pairs, kits and restrictions, against a
  separate brute-force program. It agreed on which parts have a route, what a job keeps, the smallest
  order and its ties.
- 25,000 more with a range, for `show` and `job`. Each serial got just what it gets alone, no heading
  went outside the range, and no two bands or plans read the same.
- About 600,000 more, of up to 60 parts and with quantities up to 2^63 - 1, for panics and time.
- Odd values of `--serial`, counts and `--out`; saving over the catalog by a hard link and through
  `/dev/stdin`; a catalog given twice; CRLF, Latin-1 and markup in a description; a trail of 20,000
  replacements; and a job's picture with two plans, in a browser.

### Bug: a job of a few parts can take minutes

**Input.** This catalog has no loops, kits or restrictions:

    replace P0 -> N0A + 8 x BOLT + 8 x NUT
    replace P0 -> N0B + 4 x BOLT + 16 x SEAL
    replace P0 -> N0C + 12 x NUT
    replace P2 -> N2A + 10 x SCREW + 24 x SEAL
    replace P2 -> N2B + 16 x SCREW
    replace P2 -> N2C + 6 x SEAL + 24 x CLAMP
    stock N2C 6
    replace P3 -> N3A + 2 x NUT + 24 x SCREW
    replace P3 -> N3B + 12 x NUT + 1 x SEAL
    replace P4 -> N4A + 6 x BOLT + 1 x CLIP
    replace P4 -> N4B + 10 x NUT + 1 x SEAL
    stock N4B 1
    replace P5 -> N5A + 2 x SEAL + 10 x CLIP
    replace P6 -> N6A + 8 x CLAMP
    replace P6 -> N6B + 4 x NUT + 12 x BOLT
    stock SCREW 22
    stock CLIP 11
    replace CLIP -> 2 x CLIP0 + 2 x CLAMP
    stock CLAMP 45
    stock SEAL 21
    stock BOLT 20
    stock NUT 39

    trails job catalog.txt P0:2 P2:2 P3 P4:3 P5:2 P6 --serial 1

**The right answer** is an order of 43 pieces, within a second or so. There are only 576 ways to
choose the lines, and a Python script tries them all in 0.04 seconds. README.md gives about 0.1
seconds for 20 such parts, with 0.8 as the slowest seen, and none of its slow cases is this small.

**The program** gives the right order, but prints nothing for **over a minute** (59 and 68 seconds).
With `stock NUT 60` it takes 0.01 seconds, so a user can't tell which jobs will stall.

- A range multiplies the wait, even if it has just one plan. Add `replace P5 -> OLD for 42000..44999`
  and `only OLD for 0`, and the same job with `--serial 40000..49999` takes **3.5 minutes**.
- I shrank that catalog from a random one (7 parts, 24 seconds), and tuned it to be slow. Untuned,
  it's rare in catalogs of this shape: 6 of 51,000 jobs of 8 to 20 parts took over 10 seconds, and the
  worst took 52. It's commoner with deep trails: of 2,700 jobs in random catalogs of 20 to 60 parts,
  with up to 8 of a part on a line, about 1 in 50 took over 5 seconds.
- With larger quantities, two parts are enough. `job catalog.txt P0:2934 P1:1007 --serial 1` takes
  **7 minutes** on this catalog:

      replace P0 -> 100 x P2 + 1 x P8
      replace P0 -> 100 x P6
      replace P6 -> 100 x P7 + 1 x P8
      replace P0 -> 4 x P6 + 1 x P8 + 100 x P5
      kit P1 = 1 x P5
      replace P1 -> 24 x P3
      replace P7 -> 24 x P8
      replace P2 -> 250 x P3
      replace P5 -> 1 x P7 + 50 x P8
      stock P3 42482
      stock P6 44204

### For the owner to decide
I saw each of these. They're deliberate or unspecified, but could hurt a user.

1. **Should a job with several plans say that they're alternatives?** Only README.md says so.
   `job examples/washer.txt 3363394 HOSE-22:11 --serial 30000..39999` gives two lists of picks and
   orders, one after the other, with nothing in the text or the picture to say that just one is needed.
2. **Should a job order a part that only one line names?** With `replace A -> PUPM2` and
   `stock PUMP2 5`, a job for A says "Order 1 x PUPM2". With `replace A -> 2xB` and `stock B 5`, it
   says "Order 1 x 2XB". A slip becomes an order, with no warning.
3. **Should a part be orderable at serials for which it isn't replaced?** With `replace A -> B` and
   `replace B -> C for 5000..`, a job for A at serial 100 says "Can't supply 1 x A", and gives no reason.
4. **Should `save` warn about files that it overwrites or leaves stale?** It replaces a user's own
   `KNOB-D.svg` in the folder, though KNOB-D isn't an old part. And the card of a part that has left
   the catalog still says "Pick 1 × B" after B's stock has gone.
5. **Should a catalog with carriage returns alone for line ends be refused?** It's read as one line.
   examples/washer.txt, saved that way, is all one comment: `save` says "saved 0 cards" and exits 0.
   If the first line is `part A Pump`, A's card says "No route to stock" whatever follows.
