import test_tabs { css }
import server/scenarios { wait }
import ./account { joined }
import ./deals { open_table, seated_table }
import ./main { play }
import ./playing { soon_shows }
import ./seats

with scenarios

test "a remark reaches the others, and is counted until they've read it" with test_tabs {
  play(() => {
    table = open_table()
    (ann, bo) = (table.tab_of(table.ann), table.tab_of(table.bo))
    ann.click("Talk")
    for text in ["55 is my limit", "Well, 56"] {
      ann.type("Message", text)
      ann.click("Send")
    }

    expect soon_shows(bo, "Talk (2)") and ann.value("Message") == ""
    bo.click("Talk (2)")
    expect bo.texts(css(".remark p")) == ["55 is my limit", "Well, 56"]
    expect bo.texts(css(".remark strong")) == ["ann", "ann"]
    bo.click("Proposals")
    expect not bo.has_text(css("[role=tablist]"), "(")
  })
}

test "a half-written remark is still there after a look at the proposals" with test_tabs {
  play(() => {
    table = open_table()
    ann = table.tab_of(table.ann)
    ann.click("Talk")
    ann.type("Message", "I could go as high as")
    ann.click("Proposals")
    ann.click("Talk")
    expect ann.value("Message") == "I could go as high as"
  })
}

test "a remark that's slow to send is cleared once it's sent, unless the next is begun"
    with test_tabs {
  play(() => {
    table = open_table()
    ann = table.tab_of(table.ann)
    ann.click("Talk")
    ann.type("Message", "55 is my limit")
    ann.set_network(:late_reply(1s))
    ann.click("Send")
    ann.click("Proposals")
    ann.click("Talk")
    next = each("", "Well,")
    if not next.is_empty() { ann.type("Message", next) }
    wait(5s)
    expect ann.texts(css(".remark p")) == ["55 is my limit"] and ann.value("Message") == next
  })
}

test "a stranger, or a player who has left, can neither read the talk nor add to it" {
  play(() => {
    table = seated_table()
    table.cy.send(Server.talk.say(table.id, "Sorry, I have to go"))
    table.cy.send(Server.seats.leave(table.id))
    for outsider in [joined("mal"), copy table.cy] {
      expect outsider.send(Server.talk.list(table.id)) fails e and e.kind is :not_found
      expect outsider.send(Server.talk.say(table.id, "Hello")) fails e and e.kind is :not_found
    }

    expect table.flo.send(Server.talk.list(table.id)).map(it => copy it.author) == ["cy"]
  })
}

test "a game keeps its latest 200 remarks" {
  play(() => {
    table = seated_table()
    for number in 1..=202 { table.ann.send(Server.talk.say(table.id, "{number}")) }
    kept = table.bo.send(Server.talk.list(table.id))
    expect kept.size == 200 and kept[0].text == "3" and kept[199].text == "202"
  })
}
