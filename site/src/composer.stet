// Choosing partners and splitting their bill, with the objections shown as it's typed.
import ../../share/groups { Group, VillageNumber, max_villages }
import ../../share/splits { Method, split }
import ../../share/survey { Survey }
import ../../share/terms { Share, Terms }
import ./board { Emblem }
import ./deal_map { Picture }
import ./objection_list { ObjectionList, Saving }

// Terms that are being worked on. An amount is none while its field is blank or isn't a share.
// `breakaway` is the objection that's drawn on the map.
pub data Offer {
  group: Group,
  amounts: List<Share?>,
  method: Method = :equally,
  breakaway: Group? = none,
}

pub fn Offer.from(terms: Terms) -> Offer {
  Offer { group: terms.group, amounts: terms.shares.map(share => some(share)) }
}

pub fn Offer.suggested(survey: Survey, group: Group, method: Method = :equally) -> Offer {
  terms = if group.is_empty() { Terms.of(group, []) } else { split(survey, group, method) }
  Offer { ..Offer.from(terms), method }
}

// Adds a village or takes it out, and splits the new bill by the last method that was used.
pub fn Offer.toggled(self, survey: Survey, village: VillageNumber) -> Offer {
  one = Group.only(village)
  Offer.suggested(
    survey,
    if @group.has(village) { @group.minus(one) } else { @group.plus(one) },
    @method,
  )
}

pub fn Offer.terms(self) -> Terms { Terms.of(@group, @amounts.map(amount => amount else 0)) }

// Returns what's wrong with the split, or none if it's complete and adds up.
pub fn Offer.problem(self, survey: Survey) -> Text? {
  if @group.is_empty() { return "Choose the villages that would share a network." }
  if @group.members().any(village => @amounts[village] is none) {
    return "Give each village a share, in whole crowns."
  }

  left = survey.price(@group) - @terms().total()
  if left > 0 {
    return "The shares are {left.with_noun("crown", "crowns")} short."
  }

  if left < 0 {
    return "The shares are {(-left).with_noun("crown", "crowns")} too much."
  }

  none
}

pub fn Offer.picture(self, survey: Survey, built: List<Terms>) -> Picture {
  if @group.is_empty() {
    return Picture { caption: "Press a village to add it.", built }
  }

  terms = @terms()

  // An objection stays on the map only for as long as it's true.
  breakaway = if @breakaway is some(part) and survey.price(part) < terms.charge(part) {
    part
  } else {
    none
  }

  caption =
    "The cheapest network for {survey.valley.names_of(@group)} costs {survey.price(@group)} crowns."
  Picture { caption, built, terms, breakaway }
}

// The villages that are `taken` can't be added. `children` go at the end.
pub view Composer(survey: Survey, edit offer: Offer, taken: Group, children: view()) {
  live price = survey.price(@offer.group)
  live problem = @offer.problem(survey)

  <section class="card composer" data-never-store="">
    <ul class="shares">
      for number, _ in survey.valley.villages key number {
        <ShareRow survey={survey} offer={edit @offer} number={number} is_taken={taken.has(number)}/>
      }
    </ul>
    <div class="total">
      <p role="status" class.danger={@problem is not none}>{@problem else "The shares add up."}</p>
      <p>"The network costs " <strong>"{@price}"</strong></p>
    </div>
    if @offer.group.size() > 1 {
      <div class="row methods">
        <span class="muted">"Split it"</span>
        for method in Method.all {
          <button
            class="small"
            data-tip={method.summary}
            on.click={@offer = Offer.suggested(survey, @offer.group, method)}
          >
            {method.label}
          </button>
        }
      </div>
    }
    children()
    if @offer.group.size() > 1 and @problem is none {
      <ObjectionList
        survey={survey}
        terms={@offer.terms()}
        drawn={@offer.breakaway}
        on.draw={@offer.breakaway = value}
      />
    }
  </section>
}

view ShareRow(survey: Survey, edit offer: Offer, number: VillageNumber, is_taken: Bool) {
  live name = survey.valley.villages[number].name
  live alone = survey.price(Group.only(number))
  live is_in = @offer.group.has(number)
  live left = survey.price(@offer.group) - @offer.terms().total()

  // What this village would pay if it made up the difference.
  live balanced = Share.of((@offer.amounts[number] else 0) + @left)

  <li>
    <label>
      <input
        type="checkbox"
        aria-label="Include {@name}"
        checked={@is_in}
        disabled={is_taken and not @is_in}
        on.change={@offer = @offer.toggled(survey, number)}
      />
      <Emblem number={number} name={@name}/>
      <span>
        {@name} <small>
          if is_taken { "In a deal" } else { "{@alone} alone" }
        </small>
      </span>
    </label>
    if @is_in {
      if @left != 0 and @balanced is some(share) {
        <button
          class="small"
          aria-label="Make up the difference with {@name}"
          on.click={@offer.amounts[number] = share}
        >
          if @left > 0 { "+{@left}" } else { "−{-@left}" }
        </button>
      } else if @offer.amounts[number] is some(share) {
        <Saving amount={@alone - share}/>
      }
      <div class="amount">
        <input type="number" min="0" aria-label="{@name} pays" value={edit @offer.amounts[number]}/>
      </div>
    }
  </li>
}
