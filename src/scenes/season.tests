// Plays generated seasons on the server and on the model. It reads back what the claims leave out
// as well: the wording and order of each list, the players, the corrections and the intermissions.
import server/scenarios { TestClient, kill, start }
import ../../share/needs { InstrumentNeed, Needs, Seating }
import ../cue_sheet { StageChange }
import ../duties
import ../entries
import ../halls { HallDetails, InstrumentLoan }
import ../lineup { Line, Load }
import ../main { play }
import ../packing { Borrowing, FromHall, PackingList, Subject }
import ../pieces
import ../programs
import ../running_order
import ../sections { SectionDetails }
import ../staging { Item }
import ../testing/orchestras { Company, new_company }
import ../testing/requests {
  add_program, change_hall, change_section, clear_entry, fill_in, remove_section, section_with_id,
  set_hall,
}
import ../tours
import ./season_model {
  Concert, Desk, Few, Request, Season, Stock, Thing, Venue, Work, in_words, once_each,
}

type Night = first | second

type Step =
  | fill(Work, Desk, Request)
  | tacet(Work, Desk)
  | rest_tacet(Desk)
  | clear(Work, Desk)
  | reseat(Desk, Seating)
  | disband(Desk)
  | append(Night, Work?)
  | move(Night, from: Few, to: Few)
  | take_out(Night, at: Few)
  | tick(Night, Thing, Few)
  | lend(Venue, [Stock; 6])
  | book(Night, Venue?)
  | mark(Night, Thing, Bool)
  | put_on_tour(Night, Bool)
  | tick_tour(Thing, Few)
  | restart

type Steps = List<Step> where it.size <= 18

// The server's side of a season, with the ids that stand for the model's names.
data RealSeason { company: Company, program_ids: List<Text>, hall_ids: List<Text>, tour_id: Text }

// It begins partly filled in, since a few generated steps would seldom get two pieces on one bill.
test "the server agrees with a plain model of a season" (
  requests: [Request?; 9],
  orders: [[Work?; 4]; 2],
  stocks: [[Stock; 6]; 2],
  bookings: [Venue?; 2],
  steps: Steps,
) with scenarios {
  set_time_limit(3m)
  play(() => {
    company = new_company()
    program_ids = Night.all.map(night => add_program(company.sam, [], night.name))
    hall_ids =
      Venue.all.map(venue => company.sam.send(Server.halls.add(HallDetails { name: venue.name })))
    tour_id = company.sam.send(Server.tours.add(program_ids, "Both nights"))
    real = RealSeason { company, program_ids, hall_ids, tour_id }
    var season = Season {
      seatings: Map.of(Desk.all, desk => {
        (desk, section_with_id(real.company.sam, real.section(desk)).details.seating)
      }),
    }

    for i, given in requests {
      if given is some(request) {
        take_step(real, edit season, :fill(Work.all[i / 3], Desk.all[i % 3], request))
      }
    }

    for venue in Venue.all {
      take_step(real, edit season, :lend(venue, stocks[Int(venue)]))
    }

    for night in Night.all {
      take_step(real, edit season, :book(night, bookings[Int(night)]))
      for work in orders[Int(night)] { take_step(real, edit season, :append(night, work)) }
    }

    compare(real, season)
    for step in steps {
      take_step(real, edit season, step)
      compare(real, season)
    }
  })
}

// ## Taking a step on both sides

fn take_step(real: RealSeason, edit season: Season, step: Step) {
  sam = real.company.sam
  match step {
    :fill(work, desk, request) => if season.seatings.has(desk) {
      fill_in(
        real.leader(desk),
        real.piece(work),
        real.section(desk),
        real.needs(request.as_saved()),
      )
      season.write(work, desk, request.as_saved())
    }
    :tacet(work, desk) => {
      marking = Server.entries.mark_tacet(real.piece(work), real.section(desk))
      is_blank = season.seatings.has(desk) and not season.entries.has((work, desk))
      expect (real.leader(desk).post_call(marking).status() == 200) == is_blank
      if is_blank { season.write(work, desk, season_model.tacet) }
    }
    :rest_tacet(desk) => if season.seatings.has(desk) {
      piece_ids = real.leader(desk).send(Server.duties.blanks())[0].piece_ids
      expect piece_ids.size == Work.all.count(work => not season.entries.has((work, desk)))
      real.leader(desk).send(Server.entries.mark_rest_tacet(real.section(desk), piece_ids))
      season.mark_rest_tacet(desk)
    }
    :clear(work, desk) => if season.seatings.has(desk) {
      clear_entry(real.leader(desk), real.piece(work), real.section(desk))
      _ = season.entries.swap_remove((work, desk))
    }
    :reseat(desk, seating) => if season.seatings.has(desk) {
      change_section(sam, real.section(desk), was => SectionDetails { ..was, seating })
      season.seatings[desk] = seating
    }
    :disband(desk) => if season.seatings.swap_remove(desk) is not none {
      remove_section(sam, real.section(desk))
    }
    :append(night, work) => {
      if work is some(piece) {
        sam.send(Server.running_order.add_piece(real.program(night), real.piece(piece)))
      } else {
        sam.send(Server.running_order.add_intermission(real.program(night)))
      }

      season.concerts[Int(night)].order.push(work)
    }
    :move(night, from, to) => if real.slot_ids(night).get(from) is some(id) and from != to {
      sam.send(Server.running_order.move(real.program(night), id, real.slot_ids(night).get(to)))
      edit order = season.concerts[Int(night)].order
      moving = order.remove(from)
      order.insert(min(if to > from { to - 1 } else { to }, order.size), moving)
    }
    :take_out(night, at) => if real.slot_ids(night).get(at) is some(id) {
      sam.send(Server.running_order.remove(real.program(night), id))
      _ = season.concerts[Int(night)].order.remove(at)
    }
    :tick(night, thing, count) => {
      sam.send(Server.packing.set_loaded(real.program(night), real.item(thing), count))
      season.concerts[Int(night)].ticks[thing] = count
    }
    :lend(venue, counts) => {
      change_hall(sam, real.hall_ids[Int(venue)], _ => real.hall(venue, counts))
      for i, thing in Thing.all { season.stock[(venue, thing)] = counts[i] }
    }
    :book(night, venue) => {
      set_hall(sam, real.program(night), venue.map(it => real.hall_ids[Int(it)]))
      season.concerts[Int(night)].hall = venue
    }
    :mark(night, thing, is_marked) => {
      marking = Server.halls.set_marked(real.program(night), real.item(thing), is_marked)
      is_allowed = not is_marked or season.concerts[Int(night)].hall is not none
      expect (sam.post_call(marking).status() == 200) == is_allowed
      if is_allowed { season.concerts[Int(night)].marks[thing] = is_marked }
    }
    :put_on_tour(night, is_on_tour) => {
      sam.send(Server.tours.set_concert(real.tour_id, real.program(night), is_on_tour))
      season.concerts[Int(night)].is_on_saved_tour = is_on_tour
    }
    :tick_tour(thing, count) => {
      sam.send(Server.packing.set_loaded_on_tour(real.tour_id, real.item(thing), count))
      season.tour_ticks[thing] = count
    }
    :restart => {
      kill()
      start([])
    }
  }
}

fn RealSeason.program(self, night: Night) -> Text { @program_ids[Int(night)] }

fn RealSeason.slot_ids(self, night: Night) -> List<Text> {
  @company.sam.send(Server.programs.one(@program(night))).outline.slot_ids
}

fn RealSeason.piece(self, work: Work) -> Text {
  [@company.nocturne, @company.symphony, @company.overture][Int(work)]
}

fn RealSeason.section(self, desk: Desk) -> Text {
  [@company.horns, @company.percussion, @company.violas][Int(desk)]
}

fn RealSeason.leader(self, desk: Desk) -> TestClient {
  match desk {
    :horns => copy @company.bo
    :percussion => copy @company.cy
    :violas => copy @company.ann
  }
}

fn RealSeason.item(self, thing: Thing) -> Item {
  match thing {
    :chair => :seat(:chair)
    :stool => :seat(:stool)
    :bench => :seat(:bench)
    :stand => :stand
    :celesta => :instrument(@company.celesta)
    :timpani => :instrument(@company.timpani)
  }
}

fn RealSeason.needs(self, request: Request) -> Needs {
  var instruments = List<InstrumentNeed>()
  for (instrument_id, count) in [
    (@company.timpani, request.timpani),
    (@company.celesta, request.celestas),
  ] {
    if count > 0 { instruments.push(InstrumentNeed { instrument_id, count }) }
  }

  Needs { players: request.players, seats: request.seats, stands: request.stands, instruments }
}

// The counts are in the order of Thing.
fn RealSeason.hall(self, venue: Venue, counts: [Stock; 6]) -> HallDetails {
  HallDetails {
    name: venue.name,
    chairs: counts[0],
    stools: counts[1],
    benches: counts[2],
    stands: counts[3],
    instruments: [
      InstrumentLoan { instrument_id: @company.celesta, count: counts[4] },
      InstrumentLoan { instrument_id: @company.timpani, count: counts[5] },
    ],
  }
}

// ## Comparing what each screen is sent

fn compare(real: RealSeason, season: Season) {
  compare_repertoire(real, season)
  for night in Night.all {
    (id, concert) = (real.program(night), season.concerts[Int(night)])
    works = once_each(concert.works())
    columns = works.map(work => (Text(work.title), Concert { order: [some(work)] }))
    list = real.company.ann.send(Server.packing.of_program(id))
    compare_packing(season, list, columns, concert.ticks)
    compare_readiness(season, list, [night])
    compare_borrowing(season, list, [concert], :at_a_concert)
    compare_cues(real, season, night)
    listed = real.company.ann.send(Server.programs.one(id))
    expect listed.slots.map(slot => slot.piece?.id)
      == concert.order.map(work => work.map(it => real.piece(it)))
    expect listed.outline.billing.venue == (concert.hall?.name else "")
    expect listed.blank_count == works.sum(work => season.waiting_for([work]).size)
  }

  // A link to a tour may name a concert twice, or one that has gone.
  both =
    real.company.ann.send(Server.packing.of_tour(real.program_ids + real.program_ids + ["gone"]))
  compare_tour(season, both, Night.all, Map())
  saved = real.company.ann.send(Server.packing.of_saved_tour(real.tour_id))
  nights = Night.all.filter(night => season.concerts[Int(night)].is_on_saved_tour)
  compare_tour(season, saved, nights, season.tour_ticks)
}

fn compare_tour(season: Season, list: PackingList, nights: [Night], ticks: Map<Thing, Int>) {
  columns = nights.map(night => (Text(night.name), season.concerts[Int(night)]))
  compare_packing(season, list, columns, ticks)
  compare_readiness(season, list, nights)
  compare_borrowing(season, list, columns.map(column => column.1), :on_tour)
}

fn compare_repertoire(real: RealSeason, season: Season) {
  listed = real.company.sam.send(Server.pieces.list())
  expect listed.map(piece => (piece.id, piece.players, piece.blank_count)) == Work.all.map(
    work => (real.piece(work), season.players(work), Int(season.waiting_for([work]).size))
  )
  expect listed.map(piece => piece.is_finished) == Work.all.map(work => season.is_finished([work]))

  for desk in Desk.all {
    works = Work.all.filter(_ => season.seatings.has(desk))
    blanks = works.filter(work => not season.entries.has((work, desk)))
    expect real.leader(desk).send(Server.duties.blank_count()) == blanks.size
    mine = real.leader(desk).send(Server.duties.mine())
    expect mine.map(duty => duty.piece_id) == works.map(work => real.piece(work))
    for i, work in works { compare_line(real, season, mine[i].line, work, desk) }
  }
}

fn compare_line(real: RealSeason, season: Season, line: Line, work: Work, desk: Desk) {
  written = season.entries.get((work, desk))
  expect line.section == desk.title
  expect line.entry?.author == written.map(_ => Text(desk.leader))
  expect line.entry?.answer.needs == written.map(it => real.needs(it.now))
  expect line.entry?.previous?.needs == written?.before.map(it => real.needs(it))
  expect line.entry.map(it => texts(it.answer.loads))
    == written.map(it => in_words(thing => season.asked(desk, it.now, thing)))
}

// A piece's column is that of a concert with just that piece, and no hall.
fn compare_packing(
  season: Season,
  list: PackingList,
  columns: [(Text, Concert)],
  ticks: Map<Thing, Int>,
) {
  works = columns.flat_map(column => column.1.works())
  things = Thing.all.filter(thing => season.most(works, thing) > 0 or (ticks.get(thing) else 0) > 0)
  expect list.lines.map(line => line.bring.name) == things.map(thing => Text(thing.title))
  for i, thing in things {
    expect list.lines[i].need == season.most(works, thing)
    expect list.lines[i].by_source == columns.map(column => season.to_bring([column.1], thing))
    expect list.lines[i].loaded == (ticks.get(thing) else 0)
  }

  expect list.sources.map(source => (title_of(source.subject), source.is_finished))
    == columns.map(column => (column.0, season.is_final([column.1])))
  expect list.waiting_for == season.waiting_for(works)
}

// `with_a_hall` is the kind of list that it is if any of the concerts has one.
fn compare_borrowing(
  season: Season,
  list: PackingList,
  concerts: [Concert],
  with_a_hall: Borrowing,
) {
  expect list.borrowing == if concerts.all(it => it.hall is none) { :nothing } else { with_a_hall }
  for line in list.lines {
    thing = Thing.all.first_where(it => it.title == line.bring.name) else panic("no such thing")
    expect line.bring.count == season.to_bring(concerts, thing)
    if list.borrowing is :at_a_concert {
      count = season.most(concerts[0].works(), thing) - season.to_bring(concerts, thing)
      expect line.from_hall == FromHall {
        count,
        is_final: season.is_final(concerts) or count == season.may_borrow(concerts[0], thing),
        is_marked: concerts[0].marks.get(thing) == true,
      }
    } else {
      expect line.from_hall is none
    }
  }
}

fn compare_readiness(season: Season, list: PackingList, nights: [Night]) {
  expect list.is_finished == season.is_final(nights.map(night => season.concerts[Int(night)]))
  expect list.has_sections == not season.desks().is_empty()
  unplanned = nights.filter(night => season.concerts[Int(night)].works().is_empty())
  expect list.without_pieces.map(it => Text(it.title)) == unplanned.map(night => Text(night.name))
}

fn title_of(subject: Subject) -> Text {
  match subject {
    :piece(details) => details.title
    :concert(details) => details.title
  }
}

fn compare_cues(real: RealSeason, season: Season, night: Night) {
  concert = season.concerts[Int(night)]
  sheet = real.company.ann.send(Server.cue_sheet.of_program(real.program(night)))
  expect sheet.cues.size == concert.works().size

  var position = 0, playing: Work? = none, is_interval = false
  for slot in concert.order {
    if slot is some(work) {
      cue = sheet.cues[position]
      expect cue.piece.details.title == work.title and cue.follows_intermission == is_interval
      expect texts(cue.on_stage) == in_words(thing => season.on_stage(work, thing))
      for i, desk in season.desks() { compare_line(real, season, cue.lines[i], work, desk) }
      compare_change(season, cue.change, playing, work)
      position += 1
      playing = work
    }

    is_interval = slot is none
  }

  compare_change(season, sheet.strike, playing, none)
}

fn compare_change(season: Season, change: StageChange, from: Work?, to: Work?) {
  expect texts(change.carry_off)
    == in_words(it => season.on_stage(from, it) - season.on_stage(to, it))
  expect texts(change.carry_on)
    == in_words(it => season.on_stage(to, it) - season.on_stage(from, it))
  neighbors = [from, to].filter_map(work => work)
  expect change.waiting_for == season.waiting_for(neighbors)
  expect change.is_finished == season.is_finished(neighbors)
}

fn texts(loads: [Load]) -> List<Text> { loads.map(load => load.text) }
