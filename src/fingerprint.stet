// Lets a removal notice that an entry has changed, without sending every entry to the page. The
// entries' times alone won't do, since two saves can share a millisecond, and a clock can be set
// back.
import json { Json }
import xxh
import ../share/needs { Needs }
import ./rows { Entry }

data Version is Json { needs: Needs, saved_at: Moment }

pub fn of(entries: [Entry]) -> Text {
  versions = entries.map(entry => Version { needs: entry.needs, saved_at: entry.saved_at })
  xxh.xxh64(json.encode(versions)).hex(16)
}
