// What `job` prints for one serial.
import server/scenarios
import ../main { expect_job }

test "a job's parts share one stock" with scenarios {
  text = """
    part SEAL-2 Lip seal
    replace PUMP -> P2 + SEAL-2
    replace PUMP -> P3
    replace MOTOR -> M2 + SEAL-2
    stock P2 1
    stock P3 1
    stock M2 1
    stock SEAL-2 1
    """
  expected = """
    Job for serial 100
      Pick 1 x M2
      Pick 1 x P3
      Pick 1 x SEAL-2  Lip seal
      * PUMP: need 1
        * replaced by P3: need 1, 1 in stock
      * MOTOR: need 1
        * replaced by all of
          * M2: need 1, 1 in stock
          * SEAL-2: need 1, 1 in stock

    """
  expect_job(text, "PUMP MOTOR --serial 100", expected)
}

test "a part that's named again adds to its first mention" with scenarios {
  text = """
    replace ROLLER -> R1
    replace ROLLER -> R2
    replace DRUM -> KIT-D
    kit KIT-D = D2 + 2 x ROLLER
    stock ROLLER 1
    stock R1 2
    stock R2 3
    stock D2 1
    """
  expected = """
    Job for serial 7
      Pick 1 x D2
      Pick 2 x R1
      Pick 2 x R2
      Pick 1 x ROLLER
      * 3 x ROLLER: need 3 (5 in all), only 1 in stock
        * replaced by R1: need 2, 2 in stock
        * and replaced by R2: need 2, 3 in stock
      * DRUM: need 1
        * replaced by KIT-D: need 1
          * contains all of
            * D2: need 1, 1 in stock
            * 2 x ROLLER: need 2 (5 in all), only 1 in stock, see above

    """
  expect_job(text, "roller:2 DRUM ROLLER --serial 7", expected)
}

test "a job orders the fewest pieces, even by a later line" with scenarios {
  text = """
    part HARN Three-pin harness
    replace PUMP -> P2 + 2 x HOSE
    replace PUMP -> KIT-P
    kit KIT-P = P3 + HARN + 2 x FEET
    kit FEET = FOOT + 4 x SCREW
    replace TIMER -> T2 + 2 x SCREW
    stock P3 1
    stock FOOT 2
    stock SCREW 9
    stock T2 4
    """
  expected = """
    Job for serial 50000
      Pick 2 x FOOT
      Pick 1 x P3
      Pick 9 x SCREW
      Pick 1 x T2
      Order 1 x HARN  Three-pin harness
      Order 1 x SCREW
      * PUMP: need 1
        * replaced by KIT-P: need 1
          * contains all of
            * P3: need 1, 1 in stock
            * HARN: need 1, 0 in stock + 1 to order
            * 2 x FEET: need 2
              * contains all of
                * FOOT: need 2, 2 in stock
                * 4 x SCREW: need 8 (10 in all), 9 in stock + 1 to order
      * TIMER: need 1
        * replaced by all of
          * T2: need 1, 4 in stock
          * 2 x SCREW: need 2 (10 in all), 9 in stock + 1 to order

    """
  expect_job(text, "PUMP TIMER --serial 50000 --out job.svg", expected)
}

test "a job orders the first named of the parts that fit and aren't replaced" with scenarios {
  text = """
    replace VALVE -> V1
    replace V1 -> V9 for 5000..
    replace VALVE -> V2
    only V2 for ..99
    replace VALVE -> ZED
    replace VALVE -> ACE
    pair ZED <-> BEE
    stock BEE 1
    stock V2 5
    """
  expected = """
    Job for serial 100
      Pick 1 x BEE
      Order 2 x ZED
      * 3 x VALVE: need 3
        * replaced by ZED = BEE: need 3, 1 in stock + 2 to order

    """
  expect_job(text, "VALVE:3 --serial 100", expected)
}

test "a part that no order can supply is left out whole" with scenarios {
  text = """
    part LID Lid with hinge
    replace DOOR -> HINGE + GLASS
    replace LID -> 2 x HINGE + KNOB
    replace FLAP -> HINGE + KNOB
    replace HINGE -> H2 for 5000..
    only BELT for 5000..
    stock HINGE 2
    stock KNOB 1
    stock BELT 3
    """
  expected = """
    Job for serial 100
      Pick 2 x HINGE
      Pick 1 x KNOB
      Order 1 x GLASS
      Can't supply 1 x LID  Lid with hinge
      Can't supply 1 x BELT
      * DOOR: need 1
        * replaced by all of
          * HINGE: need 1 (2 in all), 2 in stock
          * GLASS: need 1, 0 in stock + 1 to order
      * FLAP: need 1
        * replaced by all of
          * HINGE: need 1 (2 in all), 2 in stock
          * KNOB: need 1, 1 in stock

    """
  expect_job(text, "DOOR LID BELT FLAP --serial 100", expected)
}

test "a job shares millions of pieces if that makes its order smaller" with scenarios {
  text = """
    replace RACK -> 1000 x PIN
    replace PIN -> P1 + CLIP
    replace PIN -> 2 x P2
    stock P1 2000000
    stock CLIP 1500000
    stock P2 1000000
    """
  expected = """
    Job for serial 1
      Pick 1500000 x CLIP
      Pick 2000000 x P1
      Pick 1000000 x P2
      Order 1000000 x CLIP
      Order 500000 x P1
      * 3000 x RACK: need 3000
        * replaced by 1000 x PIN: need 3000000
          * replaced by all of
            * P1: need 2500000, 2000000 in stock + 500000 to order
            * CLIP: need 2500000, 1500000 in stock + 1000000 to order
          * and replaced by 2 x P2: need 1000000, 1000000 in stock

    """
  expect_job(text, "RACK:3000 --serial 1", expected)
}

const six_parts: [u8] = embed "../../test/catalogs/six_parts.txt"
const two_parts: [u8] = embed "../../test/catalogs/two_parts.txt"

test "six parts that compete for six kinds of hardware get the smallest order" with scenarios {
  expected = """
    Job for serial 1
      Pick 20 x BOLT
      Pick 45 x CLAMP
      Pick 11 x CLIP
      Pick 1 x N2C
      Pick 1 x N4B
      Pick 39 x NUT
      Pick 16 x SCREW
      Pick 12 x SEAL
      Order 9 x CLAMP
      Order 22 x CLIP0
      Order 1 x N0A
      Order 1 x N0C
      Order 1 x N2B
      Order 1 x N3B
      Order 2 x N4A
      Order 2 x N5A
      Order 1 x N6A
      Order 3 x NUT
      * 2 x P0: need 2
        * replaced by all of
          * N0A: need 1, 0 in stock + 1 to order
          * 8 x BOLT: need 8 (20 in all), 20 in stock
          * 8 x NUT: need 8 (42 in all), 39 in stock + 3 to order
        * and replaced by all of
          * N0C: need 1, 0 in stock + 1 to order
          * 12 x NUT: need 12 (42 in all), 39 in stock + 3 to order
      * 2 x P2: need 2
        * replaced by all of
          * N2B: need 1, 0 in stock + 1 to order
          * 16 x SCREW: need 16, 22 in stock
        * and replaced by all of
          * N2C: need 1, 6 in stock
          * 6 x SEAL: need 6 (12 in all), 21 in stock
          * 24 x CLAMP: need 24 (54 in all), 45 in stock + 9 to order
      * P3: need 1
        * replaced by all of
          * N3B: need 1, 0 in stock + 1 to order
          * 12 x NUT: need 12 (42 in all), 39 in stock + 3 to order
          * SEAL: need 1 (12 in all), 21 in stock
      * 3 x P4: need 3
        * replaced by all of
          * N4A: need 2, 0 in stock + 2 to order
          * 6 x BOLT: need 12 (20 in all), 20 in stock
          * CLIP: need 2 (22 in all), only 11 in stock
            * replaced by all of
              * 2 x CLIP0: need 22, 0 in stock + 22 to order
              * 2 x CLAMP: need 22 (54 in all), 45 in stock + 9 to order
        * and replaced by all of
          * N4B: need 1, 1 in stock
          * 10 x NUT: need 10 (42 in all), 39 in stock + 3 to order
          * SEAL: need 1 (12 in all), 21 in stock
      * 2 x P5: need 2
        * replaced by all of
          * N5A: need 2, 0 in stock + 2 to order
          * 2 x SEAL: need 4 (12 in all), 21 in stock
          * 10 x CLIP: need 20 (22 in all), only 11 in stock, see above
      * P6: need 1
        * replaced by all of
          * N6A: need 1, 0 in stock + 1 to order
          * 8 x CLAMP: need 8 (54 in all), 45 in stock + 9 to order

    """
  expect_job(six_parts.utf8_lossy(), "P0:2 P2:2 P3 P4:3 P5:2 P6 --serial 1", expected)
}

test "two parts in large counts get the smallest order" with scenarios {
  expected = """
    Job for serial 1
      Pick 42482 x P3
      Pick 44180 x P6
      Order 6686 x P3
      Order 19205596 x P8
      * 2934 x P0: need 2934
        * replaced by all of
          * 100 x P2: need 100
            * replaced by 250 x P3: need 25000 (49168 in all), 42482 in stock + 6686 to order
          * P8: need 1 (19205596 in all), 0 in stock + 19205596 to order
        * and replaced by all of
          * 4 x P6: need 10380 (44180 in all), 44204 in stock
          * P8: need 2595 (19205596 in all), 0 in stock + 19205596 to order
          * 100 x P5: need 259500
            * replaced by all of
              * P7: need 259500
                * replaced by 24 x P8: need 6228000 (19205596 in all), 0 in stock + 19205596 to order
              * 50 x P8: need 12975000 (19205596 in all), 0 in stock + 19205596 to order
        * and replaced by 100 x P6: need 33800 (44180 in all), 44204 in stock, see above
      * 1007 x P1: need 1007
        * replaced by 24 x P3: need 24168 (49168 in all), 42482 in stock + 6686 to order

    """
  expect_job(two_parts.utf8_lossy(), "P0:2934 P1:1007 --serial 1", expected)
}

test "a box can be picked from, ordered and replaced at once" with scenarios {
  text = "pair A <-> B\nreplace A -> C\nreplace C -> D for 9\nstock A 1\nstock C 2"
  expected = """
    Job for serial 1
      Pick 1 x A
      Pick 2 x C
      Order 2 x B
      * 5 x A = B: need 5, 1 in stock + 2 to order
        * replaced by C: need 2, 2 in stock

    """
  expect_job(text, "A:5 --serial 1", expected)
}

test "a job may have nothing that can be supplied" with scenarios {
  expect_job("stock A 5\nonly A for 9", "a:2 -s 1", "Job for serial 1\n  Can't supply 2 x A\n")
}

test "a part that's on no rule's line can be ordered" with scenarios {
  expected = "Job for serial 1\n  Order 1 x A  Belt\n  * A: need 1, 0 in stock + 1 to order\n"
  expect_job("part A Belt", "A -s 1", expected)
}

test "a real part number may look like a count and a part" with scenarios {
  text = """
    replace PUMP -> 8X32 + 2X32 + 4X100 + 32
    part 8X32 Machine screw
    stock 2X32 3
    stock 32 5
    """
  expected = """
    Job for serial 100
      Pick 1 x 2X32
      Pick 1 x 32
      Order 1 x 4X100
      Order 1 x 8X32  Machine screw
      * PUMP: need 1
        * replaced by all of
          * 8X32: need 1, 0 in stock + 1 to order
          * 2X32: need 1, 3 in stock
          * 4X100: need 1, 0 in stock + 1 to order
          * 32: need 1, 5 in stock

    """
  expect_job(text, "PUMP --serial 100", expected)
}
