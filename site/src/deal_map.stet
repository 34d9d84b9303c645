// The map while there's bargaining, with the networks that are being talked about.
import ../../share/groups { Group, VillageNumber }
import ../../share/survey { Survey }
import ../../share/terms { Terms }
import ./board { Board, House, Legend, Pipes, Spring, center_of }

// `built` is the deals that bind, `terms` is the proposal that's being looked at, and `breakaway`
// is a group whose own network is drawn over it.
pub data Picture {
  caption: Text,
  built: List<Terms> = [],
  terms: Terms? = none,
  breakaway: Group? = none,
}

// The figure over a village's roof, which is what it would pay.
fn Picture.tag(self, survey: Survey, village: VillageNumber) -> Int? {
  if @terms is some(terms) {
    return if terms.group.has(village) { terms.shares[village] } else { none }
  }

  deal =
    @built.first_where(it => it.group.has(village)) else return survey.price(Group.only(village))
  deal.shares[village]
}

pub view DealMap(survey: Survey, picture: Picture, on.press: VillageNumber) {
  live valley = survey.valley
  live in_focus = picture.breakaway else picture.terms?.group else @valley.everyone()

  <figure id="map" class="deal-map">
    <Board ground={@valley.ground} role="group" aria-label="The map">
      for lane, deal in picture.built key deal.group.bits {
        // Each deal lays its own pipes, so those that take the same way are drawn side by side.
        offset = (2 * lane + 1 - picture.built.size) * (if picture.built.size > 4 { 2 } else { 3 })
        <Pipes
          class="built village-{deal.group.bits.trailing_zeros()}"
          class.thin={picture.built.size > 1}
          transform="translate({offset} {offset})"
          class.faint={picture.terms is not none}
          pipes={survey.network(deal.group)}
        />
      }
      if picture.terms is some(terms) {
        <Pipes
          class="proposed"
          class.faint={picture.breakaway is not none}
          pipes={survey.network(terms.group)}
        />
      }
      if picture.breakaway is some(group) {
        <Pipes class="breakaway" pipes={survey.network(group)}/>
      }
      <Spring square={@valley.spring}/>
      for number, village in @valley.villages key number {
        <House
          number={number}
          village={village}
          class.faint={not @in_focus.has(number)}
          role="button"
          tabindex="0"
          aria-label={village.name}
          on.click={on.press(number)}
          on.keydown.enter={on.press(number)}
          on.keydown.space.prevent={on.press(number)}
        />
      }
      for number, village in @valley.villages key number {
        if picture.tag(survey, number) is some(amount) {
          <g class="tag village-{number}" transform="translate({center_of(village.square)})">
            <rect x="-22" y="-47" width="44" height="23" rx="11.5"/>
            <text y="-35">"{amount}"</text>
          </g>
        }
      }
    </Board>
    <figcaption>
      if picture.breakaway is some(group) {
        <p class="breakaway">
          "{@valley.names_of(group)} could build this for {survey.price(group)} crowns."
        </p>
      } else {
        <p>{picture.caption}</p>
      }
      <Legend/>
    </figcaption>
  </figure>
}
