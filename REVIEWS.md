# Reviews

Each review tells of the code as it was then. These have been fixed or settled since: the first review's bugs 1 and 2, the second's bug 1, when a player gets the card's figures, picking a village that has moved, and "Decline" not asking first. The rest are open.

## 2027-01-09, after "Beside the other tables" (f5bbbcd)
Three bugs, all on the page. None loses data, miscounts money or shows anyone what isn't theirs.

### Bugs, worst first
**1. "Open the bargaining" is refused if the facilitator watched the players join.**
- Input: host a game on Three Farms and stay on its page, which has the invitation. Three guests take the three villages, and the page shows them and says "Every village has a player." Press "Open the bargaining", and then "Open it". Nobody else does anything.
- Right answer: it opens. NOTES.md refuses it only if a seat has changed hands since the page showed it, and these are the very people on the page.
- What happened: the game stayed in setting up, with "That wasn't saved, because this has changed since you opened it. Please check it and try again." Pressing and confirming again opened it. This is the usual way to start a game.
- Also seen on a class table's own page, a full minute after its last player sat down. So was a table's "Open" on the class page, after the table filled, lost a player and filled again, and "Free the seat" for someone who had been removed and had come back. Each time, the page already showed the seats as they were.

**2. On a desktop, one player's long name pushes what everyone pays out of the results.**
- Input: a game on Three Farms in which Brook End's player is called María Fernanda González Rodríguez (33 characters, of the 100 allowed). End it, and look at Results in a window 1280 or 1920 px wide.
- Right answer: each village's "Pays" and "Saves" are in sight, as they are with short names, and on a phone with any name. They're what the results are for.
- What happened: the table showed only Village, Deal and Alone, and looked complete. So its only figures were the prices alone, which can be taken for the payments. The other two columns were off to the right, until the table was scrolled sideways.
- "Alexandra Richardson" is enough to hide "Saves" at 1280 px. At 1024 px, "Christopher Jones" hides "Pays" too.

**3. A player's name can turn the price beside it around.**
- Input: an account whose name is "Sam" followed by U+202E, the right-to-left override, takes Brook End on Three Farms.
- Right answer: the list of seats says "Sam · 100 alone", or the name is refused.
- What happened: another player's page said "Samenola 001 ·". Only that seat's line was affected.

### For the owner to decide
Each was seen, and may be what's wanted.
- **A player gets no figures on the card until the class ends,** even when every table has finished (the open question in NOTES.md). A facilitator can then delete the class without ending it, and its players never get them.
- **A guest can get a village that has moved since their page showed it.** Ann's connection dropped while her invitation showed Cole Hill at 60 alone. The facilitator moved it to L9, she pressed "Play", and on reconnecting she had it at 160 alone, with no warning. She can leave until the bargaining opens. Should rule 9 refuse that pick?
- **A village can change color as a guest sits down.** At a table that lost Ashby, Brook End is purple on the invitation and the class page, but red on the table's own page and its card, where Cole Hill takes the purple.
- **Two passing guests can silence a table until it opens.** Each sat down, sent 100 messages and left. The facilitator's own message was then refused.

### What was tried, and held
All on the built server, with its page in Chromium, but for the last line.
- A class of 20 tables on a repainted map of eight villages, with odd names, five different sets of villages and random deals, some with shares of 0. Every figure of every card matched a separate calculation, which had its own prices. The card filled in without a reload, and each village kept its color and column on the class page.
- The largest class: 160 guests who each pressed "Seat me anywhere" twice at once, and then 480 proposals and nearly 800 messages at each table. The card came in under a second. With 160 players following changes, a message in another game showed in 0.3 s. After `kill -9`, the comparison was the same, and the table that was checked had all its proposals and talk.
- A stranger and another table's player, on a table and on its class. The same message sent three times at once. A seat changing hands during "Open table 1?". Jumping between two tables in the browser's history. Shares typed as 60.5, 6e1, -60 and 60000.
- About 800,000 random maps of eight villages, given straight to the search for a stable split. None panicked or took 5 seconds.

## 2027-01-09, a second review of the same code (cfc5fc6)
Five more bugs, all small. None loses data, miscounts money or shows anyone what isn't theirs. The three above are still to be fixed. "A phone" here is Chromium with touch turned on, which makes the lettering larger than a narrow window alone does.

### Bugs, worst first
**1. On a phone, a player can't see that anyone has written to them while a proposal is open.**
- Input: a game on Three Farms, with Ashby's page open on a phone 360 or 375 px wide. Brook End proposes 50 and 70 to Ashby, and sends three messages.
- Right answer: the tab "Talk (3)" is in sight. It's the only sign of a new message, and the only way to the talk during the bargaining.
- What happened: the row showed "Proposals (1)", "Make a proposal" and "Standings", and looked complete. Talk was wholly off its end, until the row was scrolled sideways. At 390 px it read "Ta", and at 412 px the count was still cut off. It fitted at 430 px.

**2. On a screen 768 px wide, as many upright tablets are, the comparison has no headings.**
- Input: end a class of two tables on Three Farms, where table 1 dealt at 54, 66 and 50. Open "Compare the tables" at a width of exactly 768 px.
- Right answer: each figure has its village or its heading, as it does at 767 px.
- What happened: table 1 was a bare column of 54, 66, 50, "All three", 170, 0 and 0, and table 2 was like it. On Long Valley it's twelve lines with nothing to say what they are.

**3. The map editor doesn't fit a phone.**
- Input: host a game on Three Farms, on a phone 360 px wide.
- Right answer: the whole map is in sight, as README.md says, and as it is once the bargaining opens.
- What happened: the page was 411 px wide. Column L, part of Brook End, the word "Rock" on its tool and the end of the hint were off the screen, until the page was dragged sideways.

**4. The page says that a message may not have been saved, when it has been.**
- Input: in Talk, type "I will pay 50" and don't send it. Press "How to play", go Back, open Talk and press "Send".
- Right answer: no warning. NOTES.md says that a half-written message is kept, and it was.
- What happened: on going Back, "This page has changed, and your text may not have been saved. You had typed: “I will pay 50”". That was still there after the message had been sent and was in the talk, which invites sending it twice.

**5. Two villages can have names that read the same.**
- Input: on Three Farms, rename Brook End to "Ashby" followed by U+2800, the blank Braille pattern.
- Right answer: "Another village has that name." NOTES.md says that invisible characters don't make a name different.
- What happened: it was saved, and the map and the list of seats each showed two villages called Ashby. U+2800 alone is taken as a name too. Only a facilitator can do this, and hardly by accident.

### For the owner to decide
Each was seen, and may be what's wanted.
- **A guest can pass for the facilitator in the talk.** Someone joined under the facilitator's name, sat down, wrote "Class is cancelled" and left. Their message then looked exactly like the facilitator's own, since neither has a village beside it.
- **"Decline" can close the wrong proposal, and doesn't ask first.** Proposal 1 was withdrawn, and proposal 2's "Decline" moved into the place of its own. A press 0.4 s later was stopped, but one 0.9 s later closed proposal 2 for good.
- **A game can be left with nobody who can end it,** as NOTES.md says. An admin disabled its facilitator in mid-bargain. Neither the admin nor a player could end it, and the player couldn't leave. Unless the last village builds alone, those who dealt get no results.
- **Nobody can correct their name.** One that's mistyped on joining shows in every game, and the first admin is always "Admin".

### What was tried, and held
All on the built server, with its page in Chromium.
- 25 random maps of two to eight villages, with random deals, against a separate calculation of the prices. Each of 137 drawn networks reached its villages and cost its price. The lists of overcharged groups, 1,814 in all, matched exactly, as did the results' totals and their figures on the map.
- Accounts: 160 people joining and signing in from one address, joining after being invited, joining from an invitation's link, and resetting a password. A player who was disabled got no more talk, and whoever signed in next in that tab didn't get their half-written message.
- Upgrading from the release before classes (b9c7fbb) in mid-bargain, with a page left open, and going back. A log that was cut short or had a byte changed, on which the server refused to start and said why.
- 80 races between three acceptances, a refusal and the end of the game. Proposing while the server was down. A double click on "Decline". A proposal closing, or a deal binding, while a question was open.
- Painting the whole map in one drag over a slow line, placing villages faster than they're saved, and 11 tabs in one browser.
- 100 hosted games, and showing all 480 proposals of a game, which took 5 s with the processor slowed four times. The main screens at widths from 320 to 1280 px, and the bargaining in the dark theme.
