// Lets a removal notice that an entry has changed, without sending every entry to the page. The
// entries' times alone won't do, since two saves can share a millisecond, and a clock can be set
// back.
import json { Json }
import xxh
import ../share/needs { Needs }
import ./rows { Entry }

data Version is Json { piece_id: Text, section_id: Text, needs: Needs, saved_at: Moment }

// Each entry comes with its piece and its section.
pub fn of(entries: [((Text, Text), Entry)]) -> Text {
  versions = entries.map((((piece_id, section_id), entry)) => {
    Version { piece_id, section_id, needs: entry.needs, saved_at: entry.saved_at }
  })

  xxh.xxh64(json.encode(versions)).hex(16)
}
