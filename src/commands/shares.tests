// What `show` prints where a shortfall is shared among several replacements.
import server/scenarios
import ../main { expect_shown }

test "a shortfall is shared when no one replacement has enough" with scenarios {
  text = """
    replace DRUM -> 4 x R
    replace R -> R1
    replace R -> R2
    stock R1 2
    stock R2 2
    replace DOOR -> LEFT + RIGHT
    replace LEFT -> H
    replace RIGHT -> H
    replace H -> H1
    replace H -> H2
    stock H1 1
    stock H2 1
    """
  expected = """
    DRUM

    All serials
      Pick 2 x R1
      Pick 2 x R2
      * DRUM: need 1
        * replaced by 4 x R: need 4
          * replaced by R1: need 2, 2 in stock
          * and replaced by R2: need 2, 2 in stock


    DOOR

    All serials
      Pick 1 x H1
      Pick 1 x H2
      * DOOR: need 1
        * replaced by all of
          * LEFT: need 1
            * replaced by H: need 1 (2 in all)
              * replaced by H1: need 1, 1 in stock
              * and replaced by H2: need 1, 1 in stock
          * RIGHT: need 1
            * replaced by H: need 1 (2 in all), see above

    """
  expect_shown(text, "DRUM DOOR", expected)
}

test "each line covers as many as it can, in the catalog's order" with scenarios {
  text = """
    #rollers, as counted
    part CLIP Clip, #8
    replace DRUM -> 5 x R
    replace R -> R1
    replace R -> R2 + 2 x CLIP  # two #8 clips for each
    replace R -> R3
    stock R 1
    stock R1 3
    stock R2 2
    stock R3 1
    stock CLIP 8
    """
  expected = """
    DRUM

    All serials
      Pick 2 x CLIP  Clip, #8
      Pick 1 x R
      Pick 3 x R1
      Pick 1 x R2
      * DRUM: need 1
        * replaced by 5 x R: need 5, only 1 in stock
          * replaced by R1: need 3, 3 in stock
          * and replaced by all of
            * R2: need 1, 2 in stock
            * 2 x CLIP: need 2, 8 in stock
          - or replaced by R3: need 4, only 1 in stock

    """
  expect_shown(text, "DRUM", expected)
}

test "a share leaves what the rest of the route needs" with scenarios {
  text = """
    replace DRUM -> 4 x R + 2 x R1
    replace R -> R1
    replace R -> R2
    stock R1 4
    stock R2 3
    """
  expected = """
    DRUM

    All serials
      Pick 4 x R1
      Pick 2 x R2
      * DRUM: need 1
        * replaced by all of
          * 4 x R: need 4
            * replaced by R1: need 2 (4 in all), 4 in stock
            * and replaced by R2: need 2, 3 in stock
          * 2 x R1: need 2 (4 in all), 4 in stock

    """
  expect_shown(text, "DRUM", expected)
}

test "only the serials with no other route share a shortfall" with scenarios {
  text = """
    only P2 for 100..
    replace RACK -> 3000000 x PIN
    replace PIN -> P1
    replace PIN -> P2 for 100..
    replace PIN -> P3 for 200..
    stock P1 2000000
    stock P2 2000000
    stock P3 3000000
    """
  expected = """
    RACK

    Serials up to 99
      No route to stock
      - RACK: need 1
        - replaced by 3000000 x PIN: need 3000000
          - replaced by P1: need 3000000, only 2000000 in stock

    Serials 100 to 199
      Pick 2000000 x P1
      Pick 1000000 x P2
      * RACK: need 1
        * replaced by 3000000 x PIN: need 3000000
          * replaced by P1: need 2000000, 2000000 in stock
          * and replaced by P2: need 1000000, 2000000 in stock

    Serials from 200
      Pick 3000000 x P3
      * RACK: need 1
        * replaced by 3000000 x PIN: need 3000000
          * replaced by P3: need 3000000, 3000000 in stock
          - or replaced by P1: need 3000000, only 2000000 in stock
          - or replaced by P2: need 3000000, only 2000000 in stock

    """
  expect_shown(text, "RACK", expected)
}

test "a branch that sharing can fill is also possible, and shows its shares" with scenarios {
  text = """
    replace DRUM -> 4 x R
    replace DRUM -> NEW
    replace R -> R1
    replace R -> R2
    stock R1 3
    stock R2 2
    stock NEW 1
    """
  expected = """
    DRUM

    All serials
      Pick 1 x NEW
      * DRUM: need 1
        * replaced by NEW: need 1, 1 in stock
        o or replaced by 4 x R: need 4
          o replaced by R1: need 3, 3 in stock
          o and replaced by R2: need 1, 2 in stock

    """
  expect_shown(text, "DRUM", expected)
}
