// The families of sections, in the order that a score lists them.
pub table Family | label: Str {
  woodwind       | "Woodwind"
  brass          | "Brass"
  percussion     | "Percussion"
  keyboards      | "Harps and keyboards"
  soloists       | "Conductor and soloists"
  strings        | "Strings"
}
