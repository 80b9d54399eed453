// What a card says: a part's trails, with the serials that each one holds for.
import ./bands { Band, cover_once }
import ./catalog { Catalog, PartNumber }
import ./likeness
import ./route
import ./serials { Range, Serial, covers }
import ./soundness { highlight_suits, is_sound }
import ./trail { Trail }

// The bands are in order of their first serials.
pub data Card { part: PartNumber, bands: List<Band<Trail>> }

pub fn Card.new(catalog: Catalog, part: Str, wanted: Range) -> Card {
  claim result.part == part
  claim cover_once(result.bands, wanted)

  // A band's trail is right for all of its serials, and not only the one that it was traced for.
  claim every band in result.bands {
    every serial: Int {
      if covers(band.ranges, serial) { is_sound(catalog, part, serial, band.content) }
    }
  }

  claim every band in result.bands {
    every serial: Int {
      if covers(band.ranges, serial) { highlight_suits(catalog, serial, band.content.start) }
    }
  } by {
    soundness.sound_trail_suits(catalog, part, serial, band.content)
  }

  ahead = likeness.parts_ahead(catalog, [part])
  traced = bands.of(catalog, ahead, wanted, serial => Trail(catalog, part, serial))
  prove every band in traced {
    every alike: Serial {
      every serial: Int {
        if route.are_alike(catalog, ahead, alike, serial)
            and is_sound(catalog, part, alike, band.content) {
          is_sound(catalog, part, serial, band.content)
        }
      }
    }
  } by {
    soundness.stays_sound(catalog, part, ahead, alike, serial, band.content)
  }

  Card { part, bands: traced }
}
