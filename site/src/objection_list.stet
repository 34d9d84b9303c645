// The smaller groups that would pay less by building alone.
import icons { Icon }
import ../../share/groups { Group }
import ../../share/objections { Objection, objections_to }
import ../../share/survey { Survey }
import ../../share/terms { Terms }

const shown_at_first = 3

// `drawn` is the group whose network is on the map. `on.draw` asks for another, or for none.
pub view ObjectionList(survey: Survey, terms: Terms, drawn: Group?, on.draw: Group?) {
  var shows_all = false
  live found = objections_to(survey, terms)
  live shown = if @shows_all { @found } else { @found[..min(@found.size, shown_at_first)] }

  if @found.is_empty() {
    <p class="verdict stable">
      <Icon name={icons.shield_check}/>"No smaller group could build for less."
    </p>
  } else {
    <div class="objections">
      <p class="verdict">
        <Icon name={icons.split}/>
        "{@found.size.with_noun("smaller group", "smaller groups")} could build for less"
      </p>
      <ul>
        for objection in @shown key objection.group.bits {
          <li>
            <ObjectionRow
              survey={survey}
              objection={objection}
              aria-pressed={drawn == objection.group}
              on.click={on.draw(if drawn == objection.group { none } else { objection.group })}
            />
          </li>
        }
      </ul>
      if @found.size > shown_at_first {
        <button type="button" class="link" on.click={@shows_all = not @shows_all}>
          if @shows_all { "Show fewer" } else { "Show all {@found.size}" }
        </button>
      }
    </div>
  }
}

view ObjectionRow(survey: Survey, objection: Objection, ...button) {
  live names = survey.valley.names_of(objection.group)

  <button type="button" class="plain objection" data-tip="Draw their own network" ...>
    <span>
      <strong>{@names}</strong>
      <small>"Charged {objection.charged}, could build for {objection.price}"</small>
    </span>
    <span class="saving">"Saves {objection.saving()}"</span>
    <Icon name={icons.map}/>
  </button>
}

// How a village's share compares with what it would pay alone.
pub view Saving(amount: Int) {
  <span class="gain" class.success={amount > 0} class.danger={amount < 0}>
    if amount > 0 {
      "saves {amount}"
    } else if amount < 0 {
      "loses {-amount}"
    } else {
      "as if alone"
    }
  </span>
}
