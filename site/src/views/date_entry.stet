// The field for the start or the deadline. It's read and filled here, since a field that's given a
// `value` tells the page nothing of a half-typed date, and may put the earlier one back.
import browser
import locale
import time
import ../desk
import ../rules/worksheet { DateAnswer, DateField }

// `children` is the hint.
pub view DateEntry(field: DateField, children: view()) {
  var input: HTMLInputElement? = none

  // What the field showed when it was last looked at, so that passing through it changes nothing.
  var seen: DateAnswer? = none

  live answer = desk.sheet.date(field)
  live is_half_typed = @answer == :half_typed

  task follow_answer {
    restart on @input, @answer

    if @seen != @answer { fill() }
  }

  fn fill() {
    element = @input else return
    element.value = if @answer is :at(moment) { text_for(moment) } else { "" }
    @seen = answer_in(element)
  }

  fn take_answer() {
    found = answer_in(@input else return) else return
    @seen = found
    desk.set_date(field, found)
  }

  // There's no input event while a date stays half typed, or as its last part is erased.
  fn look() {
    if answer_in(@input else return) != @seen { take_answer() }
  }

  // This puts back a year that can't be read, and moves on a time that the clocks skip.
  fn leave() {
    look()
    if not @is_half_typed { fill() }
  }

  fn start_now() {
    desk.set_date(:start, :blank)
    Window.focus("start")
  }

  // Outside a form, Stet would add a notice of its own about a half-typed date.
  <form class="date-entry" on.submit={look()}>
    <label>
      {field.label}
      <input
        type="datetime-local"
        id={field.name}
        aria-label={field.label}
        aria-invalid={@is_half_typed}
        on.mount={@input = element}
        on.input={take_answer()}
        on.keyup={look()}
        on.blur={leave()}
      />
      if @is_half_typed {
        <small class="mistake" role="alert">"Finish the date and its time."</small>
      } else {
        <small>children()</small>
      }
    </label>
    // After a reload a half-typed start looks blank, so there's nothing in it to clear.
    if @is_half_typed and field == :start {
      <button type="button" class="small" on.click={start_now()}>"Start now instead"</button>
    }
  </form>
}

// Returns none for a year of more than four digits, which a browser allows.
fn answer_in(input: HTMLInputElement) -> DateAnswer? {
  // A browser gives a year that's only been begun, such as 20, as 0020.
  if input.validity.bad_input or input.value.starts_with("0") { return some(:half_typed) }
  if input.value.is_empty() { return some(:blank) }
  clock = try time.parse("{input.value}:00Z")
  some(:at(try locale.moment_at(time.date(clock), time.time_of_day(clock))))
}

// As in 2027-03-01T11:45, in the device's zone.
fn text_for(moment: Moment) -> Text {
  offset = locale.utc_offset(moment) else panic("a device knows its own zone")
  time.format_ms(moment + offset).first_bytes(16)
}
