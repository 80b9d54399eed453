// What `job` prints and draws for a range of serials.
import random
import server/scenarios { CommandResult, read_file, run_command, write_file }
import ../main { expect_job, with_tool }
import ../model { World }
import ../reader
import ../samples
import ../serials

const pump_and_lid = """
  part HOSE Adapter hose
  replace PUMP -> P2 for ..19999
  replace PUMP -> P3 + 2 x HOSE for 20000..
  only LID for ..9999
  stock P2 5
  stock P3 2
  stock HOSE 3
  stock LID 1
  """

test "a job for a range with two ends" with scenarios {
  expected = """
    Job for serials 40000 to 49999
      Pick 3 x HOSE  Adapter hose
      Pick 2 x P3
      Order 1 x HOSE  Adapter hose
      * 2 x PUMP: need 2
        * replaced by all of
          * P3: need 2, 2 in stock
          * 2 x HOSE: need 4, 3 in stock + 1 to order

    """
  expect_job(pump_and_lid, "PUMP:2 --serial 40000..49999 --out job.svg", expected)
}

test "a job for a range with no upper end" with scenarios {
  expected = """
    Job for serials from 20000
      Pick 2 x HOSE  Adapter hose
      Pick 1 x P3
      Can't supply 1 x LID
      * PUMP: need 1
        * replaced by all of
          * P3: need 1, 2 in stock
          * 2 x HOSE: need 2, 3 in stock

    """
  expect_job(pump_and_lid, "LID PUMP --serial 20000..", expected)
}

test "a job for all serials" with scenarios {
  expected =
    "Job for all serials\n  Pick 2 x HOSE  Adapter hose\n  * 2 x HOSE: need 2, 3 in stock\n"
  expect_job(pump_and_lid, "HOSE:2 --serial ..", expected)
}

test "a job for a range of one serial" with scenarios {
  expected = """
    Job for serial 500
      Pick 1 x LID
      Pick 1 x P2
      * PUMP: need 1
        * replaced by P2: need 1, 5 in stock
      * LID: need 1, 1 in stock

    """
  expect_job(pump_and_lid, "PUMP LID --serial 500..500", expected)
}

test "serials that need different plans each get their own, from the whole stock" with scenarios {
  expected = """
    3 plans for different serials. Pick and order for just one of them.

    Job for serials up to 9999
      Pick 1 x LID
      Pick 5 x P2
      * 5 x PUMP: need 5
        * replaced by P2: need 5, 5 in stock
      * LID: need 1, 1 in stock

    Job for serials 10000 to 19999
      Pick 5 x P2
      Can't supply 1 x LID
      * 5 x PUMP: need 5
        * replaced by P2: need 5, 5 in stock

    Job for serial 20000
      Pick 3 x HOSE  Adapter hose
      Pick 2 x P3
      Order 7 x HOSE  Adapter hose
      Order 3 x P3
      Can't supply 1 x LID
      * 5 x PUMP: need 5
        * replaced by all of
          * P3: need 5, 2 in stock + 3 to order
          * 2 x HOSE: need 10, 3 in stock + 7 to order

    """
  expect_job(pump_and_lid, "PUMP:5 LID --serial ..20000", expected)
}

test "two plans may have the same picks, and a plan's serials may be apart" with scenarios {
  text = """
    replace PUMP -> P2 for ..99 or 300..
    replace PUMP -> KIT for 100..199
    kit KIT = P2
    replace PUMP -> P3 for 200..299
    stock P2 1
    """
  expected = """
    3 plans for different serials. Pick and order for just one of them.

    Job for serials up to 99 and from 300
      Pick 1 x P2
      * PUMP: need 1
        * replaced by P2: need 1, 1 in stock

    Job for serials 100 to 199
      Pick 1 x P2
      * PUMP: need 1
        * replaced by KIT: need 1
          * contains P2: need 1, 1 in stock

    Job for serials 200 to 299
      Order 1 x P3
      * PUMP: need 1
        * replaced by P3: need 1, 0 in stock + 1 to order

    """
  expect_job(text, "PUMP --serial ..", expected)
}

test "a job with several plans says that they're alternatives, in its picture too" with scenarios {
  notice = "2 plans for different serials. Pick and order for just one of them."
  expected = """
    {notice}

    Job for serials 40000 to 44999
      Pick 1 x P2
      * PUMP: need 1
        * replaced by P2: need 1, 1 in stock

    Job for serials 45000 to 49999
      Order 1 x P3
      * PUMP: need 1
        * replaced by P3: need 1, 0 in stock + 1 to order

    """
  with_tool(() => {
    write_file(
      "pumps",
      "replace PUMP -> P2 for ..44999\nreplace PUMP -> P3 for 45000..\nstock P2 1",
    )
    expect run_command("job pumps PUMP --serial 40000..49999 --out job.svg")
      == CommandResult { stdout: expected }
    expect (read_file("job.svg") else "").contains(">{notice}</text>")
  })
}

test "a job's picture names its serials as its text does" with scenarios {
  titles: List<(Text, Text)> = [
    ("40000..49999", "Job for serials 40000 to 49999"),
    ("..49999", "Job for serials up to 49999"),
    ("40000..", "Job for serials from 40000"),
    ("..", "Job for all serials"),
    ("500..500", "Job for serial 500"),
  ]
  with_tool(() => {
    for (value, title) in titles {
      expect run_command("job small C -s {value} -o job.svg").stdout.starts_with("{title}\n")
      svg = read_file("job.svg") else ""
      expect svg.contains("<title>{title}</title>") and svg.contains(">{title}</text>")
    }
  })
}

test "a job for a range prints for each of its serials what that serial gets alone" (seed: u32)
    with scenarios {
  var rng = random.new(seed)
  (world, possible) = (World.random(edit rng), samples.random_serials(edit rng))
  parts = model.random_job(edit rng).map(((part, count)) => "P{part}:{count}").join(" ")
  with_tool(() => {
    // A job's parts have to be in the catalog.
    names = List.filled_by(model.part_count, part => "part P{part} Spare\n").join("")
    write_file("world", names + world.written())
    printed = run_command("job world {parts} -s {possible.first}..{possible.last}").stdout
    blocks = printed.split_text("\n\n").map(block => Text(block))
    notices = reader.notices_for(printed.count("Job for"))
    expect blocks[..notices.size] == notices

    plans = blocks[notices.size..].map(plan => {
      (title, rest) = plan.trim_end().cut('\n')
      (reader.job_ranges(title), Text(rest else ""))
    })

    expect Set.of(plans.map(((_, lines)) => lines)).size == plans.size
    for serial in [0, 1, 2, 3, 4, 5, serials.last_serial] {
      holding = plans.filter(((ranges, _)) => ranges.any(range => range.has(serial)))
      alone = run_command("job world {parts} -s {serial}").stdout
      expect holding.map(((_, lines)) => "Job for serial {serial}\n{lines}\n")
        == if possible.has(serial) { [alone] } else { [] }
    }
  })
}
