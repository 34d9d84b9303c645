// The practice on the "How to play" screen, which has the same map and form as a game.
import test_tabs { BrowserTab, css, open_tab }
import server/scenarios
import ./helpers/pages { piped_squares }
import ./main { play }

with scenarios, test_tabs

fn type_shares(tab: BrowserTab, shares: [Str]) {
  for i, name in ["Ashby", "Brook End", "Cole Hill"] { tab.type("{name} pays", shares[i]) }
}

test "the form prices each group, and the map draws its network" {
  play(() => {
    tab = open_tab("/how-to-play")
    expect tab.is_visible("The network costs 170")
    tab.click("Include Cole Hill")
    expect tab.texts(css("figcaption p"))
      == ["The cheapest network for Ashby and Brook End costs 120 crowns."]
    expect piped_squares(tab, "proposed") == "C5 D5 E5 F5 G5 H5 I3 I4 I5 J5 K5 K6"

    tab.click("By what each adds")
    expect tab.texts(css(".tag")) == ["55", "65"] and tab.value("Brook End pays") == "65"
    tab.click("Equally")
    expect tab.texts(css(".gain")) == ["saves 30", "saves 40"]
    tab.click(css(".village.village-0"))
    expect tab.is_visible("The network costs 100")
  })
}

test "objections follow what's typed, and one can be drawn for as long as it's true" {
  play(() => {
    tab = open_tab("/how-to-play")
    type_shares(tab, ["10", "95", "65"])
    expect tab.texts(css(".objection strong")) == ["Brook End and Cole Hill", "Cole Hill"]
    expect tab.texts(css(".objection small"))
      == ["Charged 160, could build for 150", "Charged 65, could build for 60"]
    expect tab.texts(css(".saving")) == ["Saves 10", "Saves 5"]
    expect tab.texts(css(".gain")) == ["saves 80", "saves 5", "loses 5"]

    type_shares(tab, ["61", "60", "49"])
    tab.click(css(".objection"))
    expect tab.is_visible("Ashby and Brook End could build this for 120 crowns.")
    expect piped_squares(tab, "breakaway") == "C5 D5 E5 F5 G5 H5 I3 I4 I5 J5 K5 K6"

    type_shares(tab, ["60", "60", "50"])
    expect tab.is_visible("No smaller group could build for less.")
    expect tab.count(css(".pipes.breakaway")) == 0
  })
}

test "a split that doesn't add up says why, and one village can make up the difference" {
  play(() => {
    tab = open_tab("/how-to-play")
    type_shares(tab, ["50", each("", "-1", "60.5"), "50"])
    expect tab.is_visible("Give each village a share, in whole crowns.")
    tab.type("Brook End pays", "71")
    expect tab.is_visible("The shares are 1 crown too much.")
    tab.type("Brook End pays", "60")
    expect tab.is_visible("The shares are 10 crowns short.") and tab.count(css(".verdict")) == 0
    tab.click("Make up the difference with Ashby")
    expect tab.value("Ashby pays") == "60" and tab.is_visible("The shares add up.")
  })
}

// With Alder paying all 230, every smaller group that has Alder in it is overcharged, and there
// are 15 of those.
test "a long list of objections starts with the three largest" {
  play(() => {
    tab = open_tab("/how-to-play")
    tab.type("Map", "The High Pass")
    for name in ["Birkdale", "Crag Foot", "Dunmere", "Elmstead"] { tab.type("{name} pays", "0") }
    tab.type("Alder pays", "230")
    expect tab.texts(css(".saving")) == ["Saves 190", "Saves 150", "Saves 90"]
    tab.click("Show all 15")
    expect tab.count(css(".objection")) == 15
  })
}
