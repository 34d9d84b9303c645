// The map while there's bargaining, with the networks that are being talked about.
import ../../share/groups { Group, VillageNumber }
import ../../share/survey { Survey }
import ../../share/terms { Terms }
import ./board { Board, House, Legend, Pipes, Spring, Tag }
import ./map_layout { lay_out }

// `built` is the deals that bind, `terms` is the proposal that's being looked at, and `breakaway`
// is a group whose own network is drawn over it.
pub data Picture {
  caption: Text,
  built: List<Terms> = [],
  terms: Terms? = none,
  breakaway: Group? = none,
}

// A village's figure, which is what it would pay.
fn Picture.tag(self, survey: Survey, village: VillageNumber) -> Int? {
  if @terms is some(terms) {
    return if terms.group.has(village) { terms.shares[village] } else { none }
  }

  deal =
    @built.first_where(it => it.group.has(village)) else return survey.price(Group.only(village))
  deal.shares[village]
}

pub view DealMap(survey: Survey, picture: Picture, on.press: VillageNumber) {
  live valley = survey.valley
  live in_focus = picture.breakaway else picture.terms?.group else @valley.everyone()
  live figures = List.filled_by(@valley.villages.size, village => picture.tag(survey, village))
  live plots = lay_out(@valley, @figures)

  <figure id="map" class="deal-map">
    <Board ground={@valley.ground} role="group" aria-label="The map">
      for lane, deal in picture.built key deal.group.bits {
        // Each deal lays its own pipes, so those that take the same way are drawn side by side.
        offset = (2 * lane + 1 - picture.built.size) * (if picture.built.size > 4 { 2 } else { 3 })
        <Pipes
          class="built village-{deal.group.bits.trailing_zeros()}"
          class.thin={picture.built.size > 1}
          transform="translate({offset} {offset})"
          class.faint={picture.terms is not none}
          pipes={survey.network(deal.group)}
        />
      }
      if picture.terms is some(terms) {
        <Pipes
          class="proposed"
          class.faint={picture.breakaway is not none}
          pipes={survey.network(terms.group)}
        />
      }
      if picture.breakaway is some(group) {
        <Pipes class="breakaway" pipes={survey.network(group)}/>
      }
      <Spring plot={@plots[@valley.villages.size]}/>
      for number, village in @valley.villages key number {
        <House
          number={number}
          plot={@plots[number]}
          class.faint={not @in_focus.has(number)}
          role="button"
          tabindex="0"
          aria-label={village.name}
          on.click={on.press(number)}
          on.keydown.enter={on.press(number)}
          on.keydown.space.prevent={on.press(number)}
        />
      }
      for number, figure in @figures key number {
        if figure is some(amount) {
          <Tag number={number} plot={@plots[number]} amount={amount}/>
        }
      }
    </Board>
    <figcaption>
      if picture.breakaway is some(group) {
        <p class="breakaway">
          "{@valley.names_of(group)} could build this for {survey.price(group)} crowns."
        </p>
      } else {
        <p>{picture.caption}</p>
      }
      <Legend/>
    </figcaption>
  </figure>
}
