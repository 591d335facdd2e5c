// The game that's being played, the clock that moves it, and the dialogs that pause it.
import locale
import widgets/toasts
import ./garden { Lettuce }
import ./play { play_for }
import ./saving
import ./sound

// A hidden tab gets no frames, so a long gap between two counts as only this many milliseconds.
const longest_frame = 50.0

pub var lettuce: Lettuce = saving.stars.first_unreached() else todays_salad()
pub var current = play_for(@lettuce)

var best_before_round = saving.best_score
pub live is_new_best = @current.round.eaten > @best_before_round

// The game stands still while a dialog is open.
pub type Dialog = menu | help
pub var dialog: Dialog? = none

task keep_time {
  run while @dialog is none

  var last_frame = await Window.next_frame()
  loop {
    now = await Window.next_frame()
    if @current.advance(min(now - last_frame, longest_frame) / 1000.0) { sound.announce(@current) }
    last_frame = now
  }
}

// Stars and scores are saved at the press that earns them, so they're safe if the player leaves
// before the bite.
pub fn press() {
  sound.wake()
  if @current.phase != :strolling { return }
  @current.press()
  saving.save_round(@lettuce.id, @current.round)
}

// Any salad stands for today's, since it may have been chosen or drawn before midnight.
pub fn start(chosen: Lettuce) {
  // A salad is only served if the calendar has just been asked, and gave its date.
  claim before play_for(served) {
    if served.date is some(date) { last locale.local_date returned some(date) }
  }

  @lettuce = if chosen.date is none { chosen } else { todays_salad() }
  @current = play_for(@lettuce)
  @best_before_round = saving.best_score
  close_dialog()
}

pub fn restart() {
  earlier = copy @lettuce
  start(earlier)
  if @lettuce.date != earlier.date { toasts.show("A new day, a new salad.", duration: 3s) }
}

pub fn open_dialog(chosen: Dialog) { @dialog = chosen }

pub fn close_dialog() {
  @dialog = none
  take_focus()
}

// After a button has been used, the next Space is meant for the game and not for that button.
pub fn take_focus() {
  Window.focus(if @current.phase == :over { "carry-on" } else { "drop" })
}

pub fn todays_salad() -> Lettuce {
  garden.daily(locale.local_date(Clock.now()) else panic("the browser has no time zone"))
}
