// What the page does with each kind of address. No other file acts on the address, or changes it.
import router
import widgets/toasts
import ./picture/figures
import ./practice
import ./rules/link { Refusal, Request }
import ./rules/new_week
import ./rules/week { WeekNumber, last_week }
import ./saves

live request = Request.read(router.url.cut('#').0.cut('?').1 else "")

// With no week that can be read in its address, the page carries on with the latest one.
var usual_number: WeekNumber = saves.diary.weeks.last()?.number else new_number(none)

pub live week_number = @request.named_week() else @usual_number

// The week changes with "New week", and also by the browser's Back and Forward.
task follow_the_address {
  restart on @week_number

  opened = @week_number
  practice.close()
  saves.change_diary(it => it.open(opened))
  match @request {
    :week(_) => return
    :just_the_page => {}
    :bad_week => refuse(:unreadable(:week))
    :bad_line(_, why) => refuse(why)
    :line(link) => practice.follow(saves.diary.week(opened), link) catch why { refuse(why) }
  }

  // With just the week left in it, the address can be shared, and a reload or Back returns to the
  // week without following a link again.
  router.replace("?week={opened}")
}

fn refuse(why: Refusal) {
  toasts.show(figures.refusal(why), kind: :warning, duration: 0s)
}

pub fn start_new_week() { router.push("?week={new_number(@week_number)}") }

fn new_number(current: WeekNumber?) -> WeekNumber {
  new_week.choose(1 + Random.below(last_week), current, saves.diary, saves.drafts)
    else panic("Every week has been played.")
}
