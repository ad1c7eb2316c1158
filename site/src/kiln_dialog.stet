// Where a new bowl is asked for.
import icons { Icon }
import unicode
import widgets/dialog
import ./kiln/label { Grade, Label, Number, last_number, read_number }

// This is remembered for the next time that the kiln is opened.
var grade = Grade.easy

pub view KilnDialog(on.fire: Label, on.close) {
  var typed = ""
  var is_refused = false

  fn submit() {
    is_blank = unicode.trim(@typed).is_empty()
    number: Number? = if is_blank { 1 + Random.below(last_number) } else { read_number(@typed) }
    if number is some(chosen) {
      on.fire(Label { grade: @grade, number: chosen })
    } else {
      @is_refused = true
      Window.focus("number")
    }
  }

  <dialog.Dialog class="kiln" aria-label="The kiln" on.close={on.close()}>
    <h2>"The kiln"</h2>
    <form on.submit={submit()}>
      <fieldset>
        <legend>"Grade"</legend>
        for choice in Grade.all {
          <label>
            <input
              type="radio"
              name="grade"
              checked={@grade == choice}
              on.change={@grade = choice}
            />
            "{choice.title} ({choice.fewest_flowers} to {choice.most_flowers} flowers)"
          </label>
        }
      </fieldset>
      <label>
        "Number"
        <input
          id="number"
          inputmode="numeric"
          autocomplete="off"
          autofocus
          aria-invalid={@is_refused}
          value={edit @typed}
          on.input={@is_refused = false}
        />
        <small>"From 1 to {last_number}, or blank for a random one."</small>
      </label>
      if @is_refused {
        <p class="alert danger" role="alert">
          "That isn't a whole number from 1 to {last_number}, so nothing was fired."
        </p>
      }
      <footer>
        <button type="button" on.click={on.close()}>"Cancel"</button>
        <button class="primary"><Icon name={icons.flame}/>"Fire"</button>
      </footer>
    </form>
  </dialog.Dialog>
}
