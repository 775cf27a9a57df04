// The line that's being practised, if any. It has a pad and a fall of its own, so the week's are
// left as they were, and each way in claims that it saves nothing.
import router
import ./falling
import ./game
import ./progress
import ./rules/days { Day }
import ./rules/fall { Fall }
import ./rules/link { Link }
import ./rules/pad { Input }
import ./rules/round { Round }
import ./rules/session { Session }
import ./rules/setup { Change }

pub var current: Session? = none
pub var fall: Fall? = none

// The query that the page was loaded with, until it has been acted on. It's kept here, since one
// with no week in it is soon replaced.
var first_query: Text? = progress.query

// The week changes with "New week", and also by the browser's Back and Forward.
task keep_to_the_week {
  restart on progress.number

  close()
  query = @first_query.take() else return

  // If its week can't be read, progress says so.
  if link.is_to_a_line(query) and link.week_in(query) is not none { follow_link(query) }
}

fn follow_link(query: Str) {
  claim never uses Storage.set

  router.replace("?week={progress.number}")
  @current = Session.follow(progress.this_week, Link.read(query)) catch why {
    progress.refuse_link(why)
    return
  }
}

pub fn open(day: Day) {
  claim never uses Storage.set

  opened = Session.open(progress.this_week, day) else return
  game.abandon_gesture()
  stop_fall()
  @current = opened
}

pub fn close() {
  claim never uses Storage.set

  stop_fall()
  @current = none
}

// A rope that's coiled again stops falling.
fn change_session(change: fn(edit Session)) {
  claim never uses Storage.set

  edit changing = @current else return
  change(edit changing)
  if changing.drop is none { stop_fall() }
}

pub fn use_pad(input: Input) { change_session(it => it.use_pad(input)) }
pub fn change_line(change: Change) { change_session(it => it.change(change)) }
pub fn try_again() { change_session(it => it.try_again()) }
pub fn start_over() { change_session(it => it.start_over()) }

pub fn let_go() {
  claim never uses Storage.set

  edit changing = @current else return
  if changing.let_go() { drop_rope() }
}

pub fn drop_rope() {
  claim never uses Storage.set

  if @current?.drop is some(drop) { play_fall(drop.round) }
}

action play_fall(round: Round) {
  skip if running

  await falling.play(round, fall => @fall = fall)
}

fn stop_fall() {
  play_fall.stop()
  @fall = none
}
