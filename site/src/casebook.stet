// What's kept between visits: the work on each case, and the bones that it has earned.
import json { Json }
import ./arrows { Arrow, Ends }
import ./cases { Number }
import ./levels { Level }
import ./spots { Spot }

pub data CaseId { level: Level = :puppy, number: Number = 1 }

// A case that hasn't been solved has no bones.
pub type Bones = Int where 0 <= it <= 3

// `places` is the tracing so far, and `slips` counts the rejections and hints. `paid_for` has the
// tracings that they came at. No hint is given at the basket, so one list serves for both.
pub data Notes {
  places: List<Spot> = [],
  slips: u8 = 0,
  bones: Bones = 0,
  paid_for: List<List<Spot>> = [],

  // This changes whenever `places` does. It's only compared with itself, so it may wrap round.
  revision: u32 = 0,
  arrows: List<Arrow> = [],
}

pub data Casebook { latest: CaseId = CaseId {}, notes: Map<Text, Notes> = Map() }
pub Casebook is Json

fn CaseId.key(self) -> Text { "{@level.name}-{@number}" }

// The case that many places along, if there is one.
pub fn CaseId.plus(self, offset: i8) -> CaseId? {
  CaseId { level: @level, number: try Number.of(@number + Int(offset)) }
}

pub table bones_for(slips: u8) -> Bones {
  0     => 3
  1..=2 => 2
  else  => 1
}

// Nobody gains by a hint or a rejection, however many they've had.
claim every slips: u8 {
  every fewer: u8 {
    if fewer <= slips { bones_for(slips) <= bones_for(fewer) }
  }
}

// Counts a hint or a rejection, unless there has already been one at that tracing.
pub fn Notes.slip(edit self, tracing: List<Spot>) {
  spec is_new = not (old @paid_for).has(tracing)
  claim @slips == if is_new { min(old @slips + 1, 255) } else { old @slips }
  claim every other: List<Spot> {
    @paid_for.has(other) == (other == tracing or (old @paid_for).has(other))
  }

  claim @bones == old @bones and @places == old @places and @arrows == old @arrows

  if @paid_for.has(tracing) { return }
  @paid_for.push(tracing)
  if @slips < u8.max_value() { @slips += 1 }
}

pub fn Notes.retrace(edit self, places: List<Spot>) {
  claim @places == places and @revision != old @revision
  claim @slips == old @slips and @bones == old @bones and @arrows == old @arrows
  claim every other: List<Spot> {
    @paid_for.has(other)
      == ((old @paid_for).has(other) or (other == old @places and other.last() == Spot.basket))
  }

  // A saved route that reaches the basket has been judged, but an older casebook doesn't list it.
  if @places.last() == spots.finish and not @paid_for.has(@places) { @paid_for.push(@places) }
  @places = places
  @revision = @revision +% 1
}

// Only the first solving counts, since by the second the player knows the way.
pub fn Notes.solve(edit self) {
  claim @bones >= 1
  claim if old @bones > 0 { @bones == old @bones }
  claim if old @bones == 0 {
    (@bones == 3) == (@slips == 0) and (@bones == 1) == (@slips > 2)
  }

  claim @slips == old @slips and @places == old @places and @paid_for == old @paid_for
  claim @arrows == old @arrows

  if @bones == 0 { @bones = bones_for(@slips) }
}

// An arrow is free. It isn't a change to the tracing either, so an offer to put that back stands.
pub fn Notes.mark(edit self, track: Ends) {
  claim identical(self, Notes { ..old self, arrows: @arrows })

  arrows.mark(edit @arrows, track)
}

pub fn Casebook.notes_on(self, id: CaseId) -> Notes { @notes.get(id.key()) else Notes {} }

pub fn Casebook.page_for(edit self, id: CaseId) -> edit Notes {
  @notes.get_or_insert(id.key(), Notes {})
}

pub fn Casebook.bones(self) -> Int { @notes.values().sum(it => Int(it.bones)) }

pub fn Casebook.first_unsolved(self, level: Level) -> CaseId {
  var id = CaseId { level }
  while @notes_on(id).bones > 0 { id = id.plus(1) else break }
  id
}
