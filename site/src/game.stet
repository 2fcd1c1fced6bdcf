// The case that's open, and all that a player can do to it.
import router
import storage
import ./arrows { Ends }
import ./attempt { Attempt, Hint }
import ./casebook { CaseId, Casebook, Notes }
import ./cases { Number }
import ./clues { Objection, Step }
import ./levels { Level }
import ./rebuttal { rebut }
import ./replay
import ./scrolling
import ./spots { Spot }

live saved = storage.slot("casebook", Casebook {}, on.outside_change: catch_up())
pub live book = @saved.value

pub var id = id_in_address() else @saved.value.latest
pub var case = cases.generate(@id.level, @id.number)
pub var attempt = resumed()

// Each move saves the whole tracing, so one that had fallen behind would wipe out newer work.
tested claim @attempt.route == resumed().route

// A hint lasts until the tracing changes.
pub var hint: Hint? = none

// The turning that the pointer or the focus rests on in the notebook, which the board picks out.
pub var considered: Step? = none

// The revision of the saved tracing that the latest drop made. A tab that was frozen can tell by it
// that another has moved since, even if that one came back to the same place.
var dropped_in: u32 = 0

// While the pencil is on, the board takes arrows in place of steps.
pub var is_pencil_on = false
tested claim @has_pencil or not @is_pencil_on

pub live notes = @book.notes_on(@id)
pub live outcome = @attempt.outcome()
pub live is_solved = @outcome is :solved(_)
pub live objection: Objection? = if @outcome is :rejected(objection) { objection } else { none }

// The part of the tracing that stands. After a rejection, it stops short of the step at fault.
pub live standing = @attempt.route[..standing_count()].list()
pub live rebuttal = @objection.map(it => rebut(@case, @attempt.route, it))
pub live can_have_hint = @outcome == :unfinished and @hint is none
pub live can_put_back = @attempt.before_drop is not none and @notes.revision == @dropped_in
pub live scuffed_tracks = arrows.scuffed_tracks(@case.mystery.evidence)
pub live has_pencil = @outcome == :unfinished and not @scuffed_tracks.is_empty()

// The stretches are numbered in the order that they were walked, so they mustn't be offered in it.
pub live choices = @attempt.open_steps().sorted_by(step => step.to.label)

fn standing_count() -> Size {
  at = @objection?.at else return @attempt.route.size
  min(at, @attempt.route.size - 1)
}

fn id_in_address() -> CaseId? {
  level = try Level.from_name(try router.query("level"))
  number = router.query("case") else return @book.first_unsolved(level)
  CaseId { level, number: try Number.of(try number.to_int()) }
}

// The address always names the open case, so it can be sent to a friend.
task show_in_address {
  restart on @id

  router.replace("?level={@id.level.name}&case={@id.number}")
}

// The saved steps are traced again one by one, so that damaged notes can't break the rules.
fn resumed() -> Attempt {
  Attempt.through(@case.mystery, @saved.value.notes_on(@id).places)
}

// Another tab may have this case open too.
fn catch_up() {
  newest = resumed()
  if newest.route == @attempt.route { return }
  @attempt = newest
  clear_up(is_same_case: true)
}

// A tab that's frozen, or waiting behind the Back button, isn't told of other tabs' saves.
task read_again_when_shown {
  loop {
    await Window.wait_for(["visibilitychange", "pageshow"])
    @saved.read_again()
  }
}

pub fn open(wanted: CaseId) {
  clear_up(is_same_case: false)
  @id = wanted
  @case = cases.generate(wanted.level, wanted.number)
  @attempt = resumed()
  @saved.change(it => it.latest = wanted)
}

// Opens the case that many places along, if there is one.
pub fn turn_page(offset: i8) {
  if @id.plus(offset) is some(next) { open(next) }
}

pub fn go(to: Spot) {
  if @outcome != :unfinished or not @attempt.go(to) { return }
  tracing_changed()
  if @objection is not none { count_slip() }
  if @is_solved { close_case() }
}

// Goes back to an earlier step, and offers to put back the ones after it.
pub fn drop_after(count: Size) {
  if count >= @attempt.route.size { return }
  @attempt.drop_after(count)
  tracing_changed()
  @dropped_in = @notes.revision
}

// The route was judged when it was first traced, so there's nothing to count or to replay.
pub fn put_back() {
  if not @can_put_back { return }
  @attempt.put_back()
  tracing_changed()
}

// Undo may be pressed again and again at one point, so the page mustn't slide as the notebook
// shrinks.
pub fn undo() {
  step_back()
  scrolling.keep_place()
}

pub fn step_back() {
  if @is_solved or @attempt.route.is_empty() { return }
  @attempt.rewind(@attempt.route.size - 1)
  tracing_changed()
}

pub fn consider(step: Step?) { @considered = step }

pub fn ask_for_hint() {
  if not @can_have_hint { return }
  @hint = @attempt.hint()
  count_slip()
}

pub fn switch_pencil() { @is_pencil_on = @has_pencil and not @is_pencil_on }

pub fn mark(track: Ends) { save_notes(it => it.mark(track), makes_latest: true) }

pub fn arrow_tip(track: Ends) -> Spot? { arrows.tip_of(@notes.arrows, track) }

fn traced_places() -> List<Spot> { @attempt.route.map(step => step.to) }

fn tracing_changed() {
  clear_up(is_same_case: true)
  places = traced_places()
  save_notes(it => it.retrace(places), makes_latest: true)
}

fn count_slip() {
  places = traced_places()
  save_notes(it => it.slip(places), makes_latest: false)
}

fn close_case() {
  save_notes(it => it.solve(), makes_latest: false)
  if not Window.matches_media("(prefers-reduced-motion: reduce)") { replay.play() }
}

// Ends all that belongs to one tracing, when that changes in any tab or another case is opened.
fn clear_up(is_same_case: Bool) {
  replay.stop()
  @hint = none
  @considered = none
  @is_pencil_on = @is_pencil_on and is_same_case and @has_pencil
}

// Changes the newest notes that are saved on the open case, and so keeps the work of other tabs.
// The latest case is the one that opens when the address names none. A step or an arrow makes this
// one the latest, but a hint doesn't.
fn save_notes(change: pure fn(edit Notes), makes_latest: Bool) {
  // The closure runs again if another tab saves meanwhile, so it isn't allowed to read a var.
  open_id = @id
  @saved.change(it => {
    if makes_latest { it.latest = open_id }
    change(edit it.page_for(open_id))
  })
}
