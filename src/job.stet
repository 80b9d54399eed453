// A whole repair: several parts for one machine, with a plan for each serial that it may have.
import ./bands { Band, cover_once }
import ./catalog { Catalog, Items }
import ./likeness
import ./plan { Plan, is_right }
import ./route
import ./serials { Range, Serial, covers }

// The plans are alternatives, so each has the whole stock. They're in order of their first serials.
pub data Job { possible: Range, plans: List<Band<Plan>> }

// No part may be `wanted` twice.
pub fn Job.new(catalog: Catalog, wanted: Items, possible: Range) -> Job {
  claim if succeeds {
    result.possible == possible and cover_once(result.plans, possible)
  }

  // A plan is right for all of its serials, and not only the one that it was made for.
  claim if succeeds {
    every band in result.plans {
      every serial: Int {
        if covers(band.ranges, serial) { is_right(catalog, wanted, serial, band.content) }
      }
    }
  }

  ahead = likeness.parts_ahead(catalog, wanted.map(item => item.part) + [plan.kit_number])
  plans = bands.of(catalog, ahead, possible, serial => Plan(catalog, wanted, serial))
  prove every band in plans {
    every alike: Serial {
      every serial: Serial {
        if route.are_alike(catalog, ahead, alike, serial)
            and is_right(catalog, wanted, alike, band.content) {
          is_right(catalog, wanted, serial, band.content)
        }
      }
    }
  } by {
    plan.stays_right(catalog, wanted, ahead, alike, serial, band.content)
  }

  Job { possible, plans }
}
