// The field for the film's minutes or its seconds, which says why it turns a text down.
import unicode

// `unit` is what it counts, and `most` the largest number that it takes.
pub view LengthField(label: Str, unit: Literal, number: Int, most: Int, on.set: Int) {
  // What she has typed, until that's saved.
  var typed: Text? = none
  var is_refused = false

  fn forget() {
    @typed = none
    @is_refused = false
  }

  // The message comes as she types, since she may leave the field for another screen. But a field
  // that she has only cleared is no mistake yet.
  fn note(text: Str) {
    @typed = text
    @is_refused = not text.is_blank() and read_number(text, most) is none
  }

  fn save(text: Str) {
    given = read_number(text, most) else {
      @is_refused = true
      return
    }

    if given != number { on.set(given) }
    forget()
  }

  // Undo and other tabs change the length too.
  task follow_the_length {
    restart on number

    forget()
  }

  <div>
    <label>
      {label}
      <input
        inputmode="numeric"
        aria-invalid={@is_refused}
        aria-describedby="{unit}-problem"
        value={@typed else "{number}"}
        on.input={note(value)}
        on.change={save(value)}
      />
    </label>
    <small id="{unit}-problem" class="danger" role="status">
      if @is_refused {
        "Give whole {unit}, from 0 to {most}. The length wasn’t changed."
      }
    </small>
  </div>
}

// Like the page's other fields, it takes the digits of any script.
fn read_number(text: Str, most: Int) -> Int? {
  var digits = ""
  for char in unicode.trim(text).chars {
    if unicode.digit_value(char) is some(digit) {
      digits.add("{digit}")
    } else {
      digits.push_char(char)
    }
  }

  number = try digits.to_int()
  if 0 <= number <= most { number } else { none }
}

test read_number {
  " 059 ", 59 => 59
  "١٦", 59    => 16
  "60", 59    => none
  "-1", 59    => none
  "15.5", 999 => none
  "", 999     => none
}
