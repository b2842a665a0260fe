// A plain model of a season, written from SPEC.md and NOTES.md. It calls none of the server's code.
import ../../share/needs { Seating }

// In the order that each is listed.
pub table Desk | title: Str   | leader: Str {
  horns        | "Horns"      | "bo"
  percussion   | "Percussion" | "cy"
  violas       | "Violas"     | "ann"
}

pub table Work | title: Str {
  nocturne     | "Nocturne"
  symphony     | "Symphony"
  overture     | "Overture"
}

pub table Thing | title: Str    | one: Str     | several: Str {
  chair         | "Chairs"      | "chair"      | "chairs"
  stool         | "High stools" | "high stool" | "high stools"
  bench         | "Benches"     | "bench"      | "benches"
  stand         | "Stands"      | "stand"      | "stands"
  celesta       | "Celesta"     | "× Celesta"  | "× Celesta"
  timpani       | "Timpani"     | "× Timpani"  | "× Timpani"
}

pub type Few = Int where 0 <= it <= 7

// With no players, the rest is ignored.
pub data Request { players: Few, seats: Few?, stands: Few?, celestas: Few, timpani: Few }

pub const tacet = Request { players: 0, seats: none, stands: none, celestas: 0, timpani: 0 }

pub fn Request.as_saved(self) -> Request {
  if @players > 0 { self } else { tacet }
}

pub data Written { now: Request, before: Request? }

pub type Venue = abbey | barn
pub type Stock = Int where 0 <= it <= 15

// An intermission has no work.
pub data Concert {
  order: List<Work?> = [],
  ticks: Map<Thing, Int> = Map(),
  hall: Venue? = none,
  marks: Map<Thing, Bool> = Map(),
  is_on_saved_tour: Bool = true,
}

pub fn Concert.works(self) -> List<Work> { @order.filter_map(work => work) }

pub data Season {
  seatings: Map<Desk, Seating>,
  entries: Map<(Work, Desk), Written> = Map(),
  concerts: List<Concert> = [Concert {}, Concert {}],
  stock: Map<(Venue, Thing), Int> = Map(),
  tour_ticks: Map<Thing, Int> = Map(),
}

pub fn Season.desks(self) -> List<Desk> { Desk.all.filter(desk => @seatings.has(desk)) }

pub fn Season.write(edit self, work: Work, desk: Desk, request: Request) {
  before = @entries.get((work, desk))?.now
  if before != request { @entries[(work, desk)] = Written { now: request, before } }
}

pub fn Season.mark_rest_tacet(edit self, desk: Desk) {
  for work in Work.all {
    if not @entries.has((work, desk)) { @write(work, desk, tacet) }
  }
}

pub fn Season.asked(self, desk: Desk, request: Request, thing: Thing) -> Int {
  seating = @seatings[desk]
  their_seat: Thing = match seating.seat {
    none | some(:chair) => :chair
    some(:stool) => :stool
    some(:bench) => :bench
  }

  match thing {
    :celesta => request.celestas
    :timpani => request.timpani
    :stand => request.stands else match seating.stands {
      :own => request.players
      :shared => request.players / 2 + request.players % 2
      :from_memory => 0
    }
    else => if thing != their_seat {
      0
    } else {
      request.seats else if seating.seat is none { 0 } else { request.players }
    }
  }
}

// With no work, the stage is bare.
pub fn Season.on_stage(self, playing: Work?, thing: Thing) -> Int {
  work = playing else return 0
  @desks().sum(desk => @entries.get((work, desk)).map(it => @asked(desk, it.now, thing)) else 0)
}

pub fn Season.most(self, works: [Work], thing: Thing) -> Int {
  works.map(work => @on_stage(work, thing)).max() else 0
}

pub fn Season.may_borrow(self, concert: Concert, thing: Thing) -> Int {
  hall = concert.hall else return 0
  if concert.marks.get(thing) == true { 0 } else { @stock.get((hall, thing)) else 0 }
}

// Loads one at a time, until no piece is short at any of the concerts.
pub fn Season.to_bring(self, concerts: [Concert], thing: Thing) -> Int {
  var on_truck = 0
  for concert in concerts {
    for work in concert.works() {
      while on_truck + @may_borrow(concert, thing) < @on_stage(work, thing) { on_truck += 1 }
    }
  }

  on_truck
}

pub fn Season.players(self, work: Work) -> Int {
  @desks().sum(desk => Int(@entries.get((work, desk))?.now.players else 0))
}

pub fn Season.waiting_for(self, works: [Work]) -> List<Text> {
  @desks()
    .filter(desk => works.any(work => not @entries.has((work, desk))))
    .map(desk => Text(desk.title))
}

pub fn Season.is_finished(self, works: [Work]) -> Bool {
  not @desks().is_empty() and @waiting_for(works).is_empty()
}

// Whether a packing list for these concerts is final.
pub fn Season.is_final(self, concerts: [Concert]) -> Bool {
  not @desks().is_empty()
    and concerts.all(it => not it.works().is_empty() and @waiting_for(it.works()).is_empty())
}

// Such as "3 chairs" and "1 × Celesta", for each thing of which there are some.
pub fn in_words(count_of: fn(Thing) -> Int) -> List<Text> {
  Thing.all.filter(thing => count_of(thing) > 0).map(thing => {
    Text("{count_of(thing)} {if count_of(thing) == 1 { thing.one } else { thing.several }}")
  })
}

pub fn once_each(works: [Work]) -> List<Work> {
  var found = List<Work>()
  for work in works {
    if not found.has(work) { found.push(work) }
  }

  found
}
