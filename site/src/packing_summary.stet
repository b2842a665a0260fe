// The few figures that head a packing list, and a warning if they aren't final.
import ../../src/lineup { Load }
import ../../src/packing { PackingList }
import ./catching_up { list_status }
import ./wording

// `children` are any further figures.
pub view PackingSummary(list: PackingList, status: list_status, children: view()) {
  live loads = list.lines.map(line => line.bring).filter(load => load.count > 0)
  live seats = @loads.filter(load => load.item is :seat(_))
  live stands = @loads.filter(load => load.item is :stand)
  live instruments = @loads.filter(load => load.item is :instrument(_))

  if status.is_behind {
    <p class="alert warning out-of-date" role="status">
      "These figures are out of date, and may leave out the latest change."
    </p>
  }
  <dl class="stats">
    <Figure label="Seats to pack" value={total(@seats, list.is_finished)}>
      if @seats.size > 1 {
        <dd class="kinds wide-only">
          if not list.is_finished { "At least " }
          {wording.loads(@seats)}
        </dd>
      }
    </Figure>
    <Figure label="Stands" value={total(@stands, list.is_finished)}/>
    <Figure label="Large instruments" value={total(@instruments, list.is_finished)}/>
    children()
  </dl>
  if not list.is_finished {
    <p class="alert warning">
      "{wording.why_unfinished(list).join(". ")}, so these counts may grow."
    </p>
  }
}

pub view Figure(label: Str, value: Str, children: view()) {
  <div>
    <dt>{label}</dt>
    <dd class="figure">{value}</dd>
    children()
  </div>
}

fn total(loads: [Load], is_finished: Bool) -> Text {
  wording.figure(loads.sum(load => load.count), is_finished)
}
