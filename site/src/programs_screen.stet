// The first screen, which has the saved tours, the concerts to come and then those that are over.
import icons { Icon }
import ../../src/account
import ../../src/halls
import ../../src/programs { ListedProgram }
import ../../src/tours { ListedTour }
import ./layout { Shell }
import ./parts { Completeness }
import ./program_form { NewProgramDialog }
import ./today { is_past }
import ./wording

view ProgramsScreen() at "/" in Shell {
  live me = await Server.account.me()
  live listed = await Server.programs.list()
  live all_halls = await Server.halls.list()
  live all_tours = await Server.tours.list()
  live coming = @listed.filter(program => not is_past(program.outline.details.date))
  live past = @listed.filter(program => is_past(program.outline.details.date)).reversed()
  var is_adding = false

  <title>"Programs"</title>
  <header>
    <hgroup><h1>"Programs"</h1><p>"What has to travel, and what moves between pieces."</p></hgroup>
    if @coming.size > 1 {
      <a class="button ghost" href="/tour?concerts={@coming.map(it => it.outline.id).join(",")}">
        <Icon name={icons.truck}/>
        "Pack for a tour"
      </a>
    }
    if @me.is_manager {
      <button class="primary" on.click={@is_adding = true}>
        <Icon name={icons.plus}/>"New program"
      </button>
    }
  </header>
  if @is_adding {
    <NewProgramDialog
      others={@listed.map(program => program.outline)}
      all_halls={@all_halls}
      on.close={@is_adding = false}
    />
  }
  if not @all_tours.is_empty() { <TourList listed={@all_tours}/> }
  if @coming.is_empty() {
    <NoConcerts is_first_visit={@me.is_manager and @listed.is_empty()}/>
  }
  <ul class="bills coming">
    for program in @coming key program.outline.id { <Bill program={program}/> }
  </ul>
  if not @past.is_empty() {
    <h2>"Past concerts"</h2>
    <ul class="bills past">
      for program in @past key program.outline.id { <Bill program={program}/> }
    </ul>
  }
}

view TourList(listed: List<ListedTour>) {
  <ul class="list compact tours" aria-label="Saved tours">
    for tour in listed {
      <li>
        <Icon name={icons.truck}/>
        <a class="work slot" href="/tours/{tour.id}">{tour.name}</a>
        <span class="muted">{tour.program_ids.size.with_noun("concert", "concerts")}</span>
      </li>
    }
  </ul>
}

view NoConcerts(is_first_visit: Bool) {
  <div class="empty">
    <p>"No concerts are coming up."</p>
    if is_first_visit {
      <p>
        "To begin, "<a href="/people">"invite the leaders"</a>", "
        <a href="/orchestra">"set up their sections"</a>
        " and "
        <a href="/pieces">"add some pieces"</a>"."
      </p>
    }
  </div>
}

// A program, laid out as it would be on a poster.
view Bill(program: ListedProgram) {
  live billing = program.outline.billing
  live played = program.slots.filter_map(slot => slot.piece)

  <li class="card bill">
    <hgroup>
      <h2><a href="/programs/{program.outline.id}">{@billing.title}</a></h2>
      <p>{wording.when_and_where(@billing)}</p>
    </hgroup>
    <ol>
      for slot in program.slots {
        if slot.piece is some(piece) {
          <li><span class="composer">{piece.details.composer}</span>" {piece.details.title}"</li>
        } else {
          <li class="intermission">"Intermission"</li>
        }
      }
    </ol>
    if @played.is_empty() {
      <span class="badge">"No pieces yet"</span>
    } else {
      <Completeness
        is_finished={@played.all(piece => piece.is_finished)}
        blank_count={program.blank_count}
      />
    }
  </li>
}
