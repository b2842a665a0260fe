// A packing list as a file for a spreadsheet.
import browser
import calls
import csv
import icons { Icon }
import ../../src/packing { PackingList }
import ./catching_up { list_status }
import ./packing_totals { totals_in }
import ./wording

pub view SpreadsheetButton(list: PackingList, status: list_status, title: Str) {
  // A press doesn't wait for the change, since its file would be short if that were taken back.
  <button
    class="ghost"
    on.click={
      if status.is_behind {
        fail calls.invalid("No spreadsheet was made. Press again once the new figures have come.")
      }
      Files.download(File([spreadsheet(list)], "{title}.csv"))
    }
  >
    <Icon name={icons.download}/>
    "Spreadsheet"
  </button>
}

fn spreadsheet(list: PackingList) -> Text {
  var sheet = csv.Writer.for_people(',', [:words])
  totals = totals_in(list)
  at_least = if list.is_finished { "" } else { " at least" }
  sheet.write_row([Text("Item")] + totals.map(total => Text("{total.label}{at_least}")))
  for line in list.lines {
    sheet.write_row([line.bring.name] + totals.map(total => Text("{total.on_line(list, line).0}")))
  }

  for reason in wording.why_unfinished(list) {
    sheet.write_row([reason] + totals.map(_ => Text("")))
  }

  // Without the byte-order mark, Excel garbles accented letters.
  "\u{feff}{sheet.take_text()}"
}
