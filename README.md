# Replacement Part Trails

The part number in an old service manual may have been replaced five times. `trails` reads a
*catalog* of replacements and stock, and tells you what to take from the shelf in place of an old
part, for your appliance's serial number. It gives the answer as a *card*, in text or as an SVG
picture. It can also plan a whole repair, and say what to order.

## A first card

The sample catalog, examples/washer.txt, has three replacements for the timer 661600:

    replace 661600 -> 661649
    replace 661600 -> W1024397 + KNOB-D
    replace 661600 -> W1024398 + KNOB-D + 4 x SCREW-8
    only W1024397 for 30000..59999

Build the program with `stet build`, which writes it to tmp/main. Then ask for the timer's card:

    $ tmp/main show examples/washer.txt 661600 --serial 40000..69999
    661600  Timer, mechanical

    Serials 40000 to 59999
      Pick 1 x KNOB-D  Knob for a D shaft
      Pick 1 x W1024397  Control board
      * 661600: need 1
        * replaced by all of
          * W1024397: need 1, 2 in stock
          * KNOB-D: need 1, 11 in stock
        o or replaced by all of
          o W1024398: need 1, 5 in stock
          o KNOB-D: need 1, 11 in stock
          o 4 x SCREW-8: need 4, 250 in stock
        - or replaced by 661649: need 1, none in stock

    Serials 60000 to 69999
      Pick 1 x KNOB-D  Knob for a D shaft
      Pick 4 x SCREW-8  Screw, #8 x 12 mm
      Pick 1 x W1024398  Control board, universal
      * 661600: need 1
        * replaced by all of
          * W1024398: need 1, 5 in stock
          * KNOB-D: need 1, 11 in stock
          * 4 x SCREW-8: need 4, 250 in stock
        - or replaced by 661649: need 1, none in stock
        - or replaced by all of
          - W1024397: doesn't fit these serials
          - KNOB-D: need 1, 11 in stock

Up to serial 59999, you pick a control board and a knob. That board doesn't fit later machines, so
they get the universal board and four screws. To get the same card as a picture, or to save a picture
for every old part, run one of these:

    tmp/main draw examples/washer.txt 661600 --serial 40000..69999 > tmp/timer.svg
    tmp/main save examples/washer.txt --out tmp/cards

## Reading a card

- A *band* is one section of a card, for serials that behave alike. It lists the parts to pick, and
  then shows their trail.
- A *trail* is all that the old part leads to. A replacement is never followed backward.
- A *box* is one part on a trail, with how many are needed and how many are in stock. It's a line in
  the text, and a rectangle in the picture.
- *Equivalents* are parts that can each be fitted in place of the other. They're in one box, as in
  `W1013091 = AP601512`, and their stock is pooled.
- A *branch* is one way to supply a box's part. A *fork* is a box with several branches.
- A *kit* is some parts that are needed together. The text says "all of", and the picture has a
  bracket. A kit is only available if all of its parts are.
- The *route* is the branches that lead to the parts that you pick. It's marked `*` in the text, and
  highlighted in the picture. Another branch that could be filled is marked `o`.
- A *dead end* is a branch that can't be filled. It's marked `-`, or faded.
- A *share* is one of several branches that cover a shortfall between them, when no one of them has
  enough. Each needs only its own quantity, and those after the first begin with "and". The picture
  numbers them, and says that all are needed.

**A part that doesn't fit a serial is a dead end there, even if it has a replacement for that
serial.** With `only A for ..999` and `replace A -> B for 1000..`, A's card says "No route to stock"
from serial 1000 on.

## The commands

    tmp/main show CATALOG [PART]...
    tmp/main draw CATALOG PART
    tmp/main save CATALOG --out FOLDER
    tmp/main job CATALOG PART[:COUNT]... --serial SERIALS [--out FILE]

`show` prints cards as text, and covers all the old parts if none is named. `draw` prints one card as
SVG. `save` writes each old part's card to PART.svg in the folder, and also redraws the card of any
other part in the catalog whose file is already there. `job` plans a repair, as the next section says.

**`save` replaces files by name without warning, and removes none.** It uses the same names with
`--serial`, so that replaces full cards with cut-down ones. The card of a part that has left the
catalog stays as it was.

Every command takes `--serial`, with one serial number. If a serial can't all be read, give one range
instead: `40000..49999`, `..49999`, `40000..`, or `..` for all serials. Both ends are included. A card
then has just those serials, with each heading cut down to them. A range that ends before it begins is
a wrong argument.

**A long search prints nothing, and never gives up.** Nearly every answer takes well under a second,
but one may take minutes if many parts compete for scarce stock, and one slow card holds up `save`.
[Size and speed](#size-and-speed) has the measured times.

The exit code is 1 if the catalog has mistakes, which are listed by line. It's 2 for a wrong argument,
or a file that can't be read or written. It's 0 even if a part has no route to stock, or a job has to
order something or leave it out.

## Planning a repair

A *job* is several parts for one machine, which share one stock. This job is for a timer and eleven
hoses:

    $ tmp/main job examples/washer.txt 661600 HOSE-22:11 --serial 50000
    Job for serial 50000
      Pick 20 x CLAMP-S  Spring clamp
      Pick 9 x HOSE-19  Adapter hose, 19 mm
      Pick 1 x HOSE-22  Adapter hose, 22 mm
      Pick 1 x KNOB-D  Knob for a D shaft
      Pick 1 x W1024397  Control board
      Order 1 x HOSE-19  Adapter hose, 19 mm
      * 661600: need 1
        * replaced by all of
          * W1024397: need 1, 2 in stock
          * KNOB-D: need 1, 11 in stock
      * 11 x HOSE-22: need 11, only 1 in stock
        * replaced by all of
          * HOSE-19: need 10, 9 in stock + 1 to order
          * 2 x CLAMP-S: need 20, 40 in stock

That answer is a *plan*. It lists what to pick, what to order and what it can't supply, and then shows
the route for each part. `--out` also saves the job as one picture, with what's on order in amber. It
never overwrites the catalog.

**A part with a `replace` line for any serial is never ordered,** even for a serial that the line
doesn't cover. Nor is a kit's own number, or a part that doesn't fit the serial. Any other part can be.

- A job is filled as a kit of its parts would be, in the order that they're named. A count is 1 if it's
  left off, and a part that's named again adds to its first mention.
- If stock can't fill the job, it gives the order with the fewest pieces that would, even if that
  takes a later line of the catalog or shares a shortfall. The route is the one that it will have once
  the order is in.
- Of equally small orders, it takes the one with most of the part that the `replace`, `pair` and
  `kit` lines name first, then of the next, and so on.
- Each part is kept if its whole count can be filled along with those kept before it, by ordering if
  need be. Any other is left out whole, and uses no stock.

If the serials of a range need different plans, each plan is given under its own serials, as in "Job
for serials 40000 to 49999". The plans are alternatives, which each have the whole stock, so the text
and the picture then begin with a line such as this:

    2 plans for different serials. Pick and order for just one of them.

## The catalog

A catalog is a text file with one statement on each line, in any order. A line ends in a line feed, a
carriage return, or a carriage return and then a line feed, and a file may mix them.

    replace P1 -> P2                         # one way: P2 can be fitted in place of P1
    replace P1 -> KIT-7 for 5000..           # a second line for P1 is a choice
    replace P2 -> P3 + 2 x CLIP              # parts that are needed together
    pair P3 <-> P4 for ..999 or 2000..2999   # either can be fitted in place of the other
    kit KIT-7 = P5 + 4 x SCREW               # a kit with a number, which may hold other kits
    only P5 for 5000..7999                   # P5 fits no other serials
    stock P4 12                              # a part with no stock line has none
    part P1 Drain pump

`replace`, `pair` and `kit` lines can end in `for` and some serials, where a range includes both of
its ends. A part number has letters, digits and `-._/`, and its case doesn't matter. A `part` line
is optional, and its description runs to the end of the line. Elsewhere, a comment starts at a `#`
that begins the line or stands alone. Any other word that begins with `#`, such as `#8`, is a mistake.

An `only` line is a mistake if no other line names its part. That catches a mistyped number, but a
slip that spells another real part can't be caught.

In the list of parts on a `replace` or `kit` line, a word such as `4xSCREW` is a mistake: digits, then
`x` or `X`, then the number of a part in the catalog. Write `4 x SCREW`. If such a word is a real part
number, as `8X32` may be, give it a `part` or `stock` line of its own. **Any other mistyped number is
taken for a new part, and may be ordered.**

## What's proved, and what's tested

The program checks each route against the catalog on every run, and stops if one fails. It's proved
that a route which passes suits your serial, and that its picks are exact and in stock. It's only
tested that a route is found whenever there is one, and that a job's order is the smallest. The rest
of this section has the details.

The proofs begin with the catalog as it was read, and end with the card or the job before it's
written as text or SVG. So it's only tested that each line is read with the right direction, serials
and counts, that a good catalog is accepted, and that `--serial` and a job's arguments are read
rightly.

### Cards

A *rule* is a `replace` or `kit` line, or one direction of a `pair`.

**Checked on every run.** The search for a route isn't proved. Each route that it finds is followed
against the catalog, and the program stops if the route fails that check. These are proved of any
route that passes it:

- It only follows rules forward, so it never reaches a part that they don't lead to.
- Every rule that it uses, and every part that it passes or picks, suits the serial.
- Every part of a kit is picked, or is itself replaced, in the full quantity.
- The quantities to pick are exact, and none is more than the stock.

A card is checked too, as it's built. Where a box's branches are drawn, the highlighted ones, or its
shares, have to add up to exactly what the box says is missing.

**Proved** of every card:

- Each serial that was asked for is in exactly one band, and no other serial is in any.
- A band's picks are exactly those of a route that would pass that check at *every* serial in the
  band. A band with no route picks nothing and highlights nothing.
- A highlighted branch is one that this route takes, and each part on it needs exactly what the
  route asks of that branch.
- Whatever is highlighted is joined to the old part by the highlight, which covers all of a kit or
  none of it. That the highlight goes on as far as the stock is only tested.
- Each highlighted branch, and the first part in each highlighted box, suits every serial in the band.
- Every branch, even a faded one, is a catalog rule read forward from a part in its box, with all of
  that rule's parts and quantities.

It's also proved that no catalog holds stock of a kit's own number, or two lists of a kit's contents
for one serial.

**Only tested.** The proofs would allow a card that found no routes, left a dead end unfaded, or put
an older part in a box as an equivalent. So these are compared with a slow model, which works the
answers out separately, on random catalogs of seven parts:

- No route is missed, however its shortfalls have to be shared.
- The highlight goes all the way to stock, and asks for each part in the quantity that's picked.
- The parts in a box are true equivalents, its stock and needs are right, and no branch is left out.
- A branch is faded, and a part is marked as lacking, exactly when NOTES.md says so.
- The route leaves its first box by the first line that can be filled. Later forks only have examples.
- Nothing is shared if some route shares nothing. A shared fork has no single line that would do, and
  no line that could cover more, by a change to what's below it.

Other random tests check that:

- The rest of a band's trail is right for each of its serials.
- Serials that behave alike share a band, however their lines are worded.
- A card for a range is the whole card, cut down.
- Loops of 24 parts are searched in good time when no branches compete.
- A hard search gets the same answer whichever of its methods ends first. Each is tried alone, against
  the slow model or against every number. Only where forks lead back to each other may they take
  different routes, and two examples check that the same method always ends first there.
- Kits of up to 60 parts with just enough hardware get a route, and with one piece fewer get none,
  within 10 seconds.
- A catalog means the same with any mixture of line ends, and just the right words are refused as a
  count that runs into its part.
- The commands give the right cards, and `save` leaves no stale card of a part in the catalog.
- The text and the SVG say what the card does, when they're read back.

Reading the catalog is tested by all of those and by examples, and this page's two outputs are
compared with the program's. No test renders the SVG, so the widths of its text are estimates.

### Jobs

A job's route goes through the same check on every run, against the stock with the order in it.
It's also checked on every run that the route needs every piece of the order.

**Proved** of every job:

- Each serial that was asked for has exactly one plan, and no other serial has any.
- The picture is only saved to a file that was found not to be the catalog.

**Proved** of each plan, at *every* one of its serials:

- Its trails come from a checked route for just the parts that aren't left out, in their full counts.
- For each part, the picks and the order add up to exactly what that route needs.
- No "Pick" line asks for more than is in stock, and no part is ordered while some of it is left on
  the shelf.
- Each part that's ordered fits the serial, and has no `replace` line or list of contents.

**Only tested.** The proofs would allow a job that left everything out, or ordered more than another
route needs. So these are checked on random catalogs of seven parts:

- Which parts are kept, that the order is the smallest, and how ties are broken, against the slow model.
- No part is planned twice over, or picked beyond its stock by two "Pick" lines.
- The trails are those of a kit's card, once the order is in stock. What's only tested of a card,
  such as its equivalents and the stock that a box shows, is only tested of a job too.
- Each serial of a range gets just the plan and the text that it gets alone, and equal plans are merged.
- The picture says what the job does, when it's read back.

Jobs whose lines take many pieces of scarce hardware are compared with every way to fill them, and
timed with random stock and counts. The line about several plans is read back from random jobs' text
and pictures. The rest of a job's text only has examples.

## Size and speed

A catalog of 100,000 lines gives its 63,000 cards in about 8 seconds. A trail can be 20,000
replacements long, but one of 100,000 runs out of stack.

Shares are worked out, and not counted through, so quantities in the millions don't slow a card. One
with 10,000 shared forks takes under a second.

A job for a range is planned again wherever a restriction along its trails begins or ends. In a
catalog of 100,000 lines, 21 plans for 20 parts take 0.8 seconds. A part with 2,000 lines for
different serials gives its 2,001 plans in 8 seconds.

Where branches compete for the same stock, finding a route or the smallest order is a hard problem,
and the program never guesses. These shapes are quick:

| Shape | Time |
|-|-|
| A job of 6 parts with up to three lines each, which share six kinds of hardware, in counts up to billions | 0.01 s, and under 1 s in all of 70,000 |
| A job of 2 parts with about ten lines of up to 250 pieces, in counts up to billions | 0.01 s, and under 1 s in all of 60,000 |
| A card for a kit of 36 parts with three lines each, and 20 to 66 each of six kinds of hardware | under 0.5 s, or up to 2 s if the six stocks differ |
| A job of 1,000 parts whose forks share screws | 0.1 s |

### What's still slow

These were measured on one core. The random kits have their stock near the least that would do, and
are quick with much more or much less. The time grows steeply with each shape's size.

| A card for | Time |
|-|-|
| Other random kits of 36 parts like that one | usually 0.1 s, and the slowest of 100 took 8 s |
| The same with 60 parts | usually 1 s, but 1 in 20 takes over 10 s, and 1 in 100 over 30 s |
| Such kits with a second fork above some of the parts, and a few loops | with 20 parts, 1 in 100 takes over 10 s, and with 36, nearly half do |
| A kit of 30 parts that all compete for the same 29 single spares | 4 s, and 21 s for 40 |
| A kit that needs two of 40 models, which each replace all the others with an adapter, with one in stock between them | 5 s, and 45 s for 60 |
| 300 forks in a row, whose two sides each meet again, with too little stock at the end | 3 s |
| A kit of 1,000 parts that each have to share, and each have a loop | 10 s |

A job has a card's limits, and these too:

| A job for | Time |
|-|-|
| 8 to 20 parts that share six kinds of hardware, with up to 24 pieces on a line | usually 0.01 s, and the slowest of 1,500 took 3.5 s |
| 40 such parts | usually 0.01 s, but 1 in 200 takes over 10 s |
| Up to 6 parts in a random catalog of up to 60, with deep trails or with loops | usually 0.01 s, but about 1 in 10,000 takes over 10 s, and one with loops took over 40 s |
| 2 parts in a catalog of ten lines, with billions of pieces on a line | usually 0.01 s, but 1 in 10,000 took over 20 s |
| Two of the kit of 36 parts above, with 105 of each kind of hardware | 8 s |
| 100 parts that all compete for the same 99 single spares | 15 s |
| 300 parts with two lines each, which take one or two of just 360 screws | 1 s, and over a minute for 1,000 |
| One kit of 10,000 shared forks | 7 s |
