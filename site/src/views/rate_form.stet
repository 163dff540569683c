// A field for one rate, which shows how it's being read as it's typed.
import ../fraction { whole }
import ../rate { Rate, RateError }
import ../wording

type Reading = understood(Rate) | refused(RateError)

fn read_phrase(phrase: Str) -> Reading {
  :understood(rate.parse(phrase) catch error { return :refused(error) })
}

fn restate(found: Rate) -> Text {
  if found.per_second.is_below(whole(1)) {
    "{found.name}: {wording.one_every(found.per_second)}"
  } else {
    "{found.name}: {wording.number(found.per_second)} a second"
  }
}

pub view RateForm(
  label: Str,
  button: Str,
  first_phrase: Str = "",
  on.rate: Rate,
  children: view(),
) {
  var phrase = "{first_phrase}"

  // A phrase that's still being typed isn't a mistake, so it's only marked once it's been sent.
  var was_refused = false
  live reading = read_phrase(@phrase)

  fn submit() {
    :understood(found) = copy @reading else {
      @was_refused = true
      return
    }

    @phrase = ""
    on.rate(found)
  }

  <form on.submit={submit()}>
    <div class="line">
      <input
        aria-label={label}
        aria-invalid={@was_refused}
        placeholder="three coffees a day"
        autocomplete="off"
        autofocus={not first_phrase.is_empty()}
        value={@phrase}
        on.input={
          @phrase = value
          @was_refused = false
        }
      />
      <button>{button}</button>
      children()
    </div>
    <p class="reading" class.danger={@was_refused} role="status">
      match @reading {
        :understood(found) => "{restate(found)}"
        :refused(error) if @was_refused => "{error.advice}"
        :refused(_) => "Try “twice a week”, “every 90 minutes” or “440 Hz”."
      }
    </p>
  </form>
}
