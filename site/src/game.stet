// The case that's open, and all that a player can do to it.
import router
import storage
import ./arrows { Ends }
import ./attempt { Attempt, Hint }
import ./casebook { CaseId, Casebook }
import ./cases { Number }
import ./clues { Objection, Step }
import ./levels { Level }
import ./rebuttal { rebut }
import ./replay
import ./spots { Spot }

live saved = storage.slot("casebook", Casebook {}, on.outside_change: catch_up())
pub live book = @saved.value

pub var id = id_in_address() else @saved.value.latest
pub var case = cases.generate(@id.level, @id.number)
pub var attempt = resumed()

// Each move saves the whole tracing, so one that had fallen behind would wipe out newer work.
tested claim @attempt.route == resumed().route

// A hint lasts until the tracing changes.
pub var hint: Hint? = none

// The turning that the pointer or the focus rests on in the notebook, which the board picks out.
pub var considered: Step? = none

// The revision of the saved tracing that the latest drop made. A tab that was frozen can tell by it
// that another has moved since, even if that one came back to the same place.
var dropped_in: u32 = 0

// While the pencil is on, the board takes arrows in place of steps.
pub var is_pencil_on = false
tested claim @has_pencil or not @is_pencil_on

pub live notes = @book.notes_on(@id)
pub live outcome = @attempt.outcome()
pub live is_solved = @outcome is :solved(_)
pub live objection: Objection? = if @outcome is :rejected(objection) { objection } else { none }

// The part of the tracing that stands. After a rejection, it stops short of the step at fault.
pub live standing = @attempt.route[..standing_count()].list()
pub live rebuttal = @objection.map(it => rebut(@case, @attempt.route, it))
pub live can_have_hint = @outcome == :unfinished and @hint is none
pub live can_put_back = @attempt.before_drop is not none and @notes.revision == @dropped_in
pub live scuffed_tracks = arrows.scuffed_tracks(@case.mystery.evidence)
pub live has_pencil = @outcome == :unfinished and not @scuffed_tracks.is_empty()

// The stretches are numbered in the order that they were walked, so they mustn't be offered in it.
pub live choices = @attempt.open_steps().sorted_by(step => step.to.label)

fn standing_count() -> Size {
  at = @objection?.at else return @attempt.route.size
  min(at, @attempt.route.size - 1)
}

fn id_in_address() -> CaseId? {
  level = try Level.from_name(try router.query("level"))
  number = router.query("case") else return @book.first_unsolved(level)
  CaseId { level, number: try Number.of(try number.to_int()) }
}

// The address always names the open case, so it can be sent to a friend.
task show_in_address {
  restart on @id

  router.replace("?level={@id.level.name}&case={@id.number}")
}

// The saved steps are traced again one by one, so that damaged notes can't break the rules.
fn resumed() -> Attempt {
  Attempt.through(@case.mystery, @saved.value.notes_on(@id).places)
}

// Another tab may have this case open too.
fn catch_up() {
  newest = resumed()
  if newest.route == @attempt.route { return }
  replay.stop()
  @hint = none
  @considered = none
  @attempt = newest
  if not @has_pencil { @is_pencil_on = false }
}

// A tab that's frozen, or waiting behind the Back button, isn't told of other tabs' saves.
task read_again_when_shown {
  loop {
    await Window.wait_for(["visibilitychange", "pageshow"])
    @saved.read_again()
  }
}

pub fn open(wanted: CaseId) {
  replay.stop()
  @hint = none
  @considered = none
  @is_pencil_on = false
  @id = wanted
  @case = cases.generate(wanted.level, wanted.number)
  @attempt = resumed()
  @saved.change(it => it.latest = wanted)
}

// Opens the case that many places along, if there is one.
pub fn turn_page(offset: i8) {
  if @id.plus(offset) is some(next) { open(next) }
}

pub fn go(to: Spot) {
  if @outcome != :unfinished or not @attempt.go(to) { return }
  tracing_changed()
  if @objection is not none { count_slip() }
  if @is_solved { close_case() }
}

fn rewind(count: Size) {
  replay.stop()
  @attempt.rewind(count)
  tracing_changed()
}

// Goes back to an earlier step, and offers to put back the ones after it.
pub fn drop_after(count: Size) {
  if count >= @attempt.route.size { return }
  replay.stop()
  @attempt.drop_after(count)
  tracing_changed()
  @dropped_in = @notes.revision
}

// The route was judged when it was first traced, so there's nothing to count or to replay.
pub fn put_back() {
  if not @can_put_back { return }
  @attempt.put_back()
  tracing_changed()
}

pub fn undo() {
  if not @is_solved and @attempt.route.size > 0 { rewind(@attempt.route.size - 1) }
}

pub fn consider(step: Step?) { @considered = step }

pub fn ask_for_hint() {
  if not @can_have_hint { return }
  @hint = @attempt.hint()
  count_slip()
}

pub fn switch_pencil() { @is_pencil_on = @has_pencil and not @is_pencil_on }

// This marks the newest notes that are saved, so it keeps the arrows and steps of other tabs.
pub fn mark(track: Ends) {
  open_id = @id
  @saved.change(it => {
    it.latest = open_id
    it.page_for(open_id).mark(track)
  })
}

pub fn arrow_tip(track: Ends) -> Spot? { arrows.tip_of(@notes.arrows, track) }

fn traced_places() -> List<Spot> { @attempt.route.map(step => step.to) }

fn tracing_changed() {
  @hint = none
  @considered = none
  if not @has_pencil { @is_pencil_on = false }
  (open_id, places) = (@id, traced_places())
  @saved.change(it => {
    it.latest = open_id
    it.page_for(open_id).retrace(places)
  })
}

fn count_slip() {
  (open_id, places) = (@id, traced_places())
  @saved.change(it => it.page_for(open_id).slip(places))
}

fn close_case() {
  open_id = @id
  @saved.change(it => it.page_for(open_id).solve())
  if not Window.matches_media("(prefers-reduced-motion: reduce)") { replay.play() }
}
