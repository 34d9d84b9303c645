# Reviews

## 2027-01-09, after "Beside the other tables" (f5bbbcd)
Three bugs, all on the page. None loses data, miscounts money or shows anyone what isn't theirs.

### Bugs, worst first
**1. "Open the bargaining" is refused if the facilitator watched the players join.**
- Input: host a game on Three Farms and stay on its page, which has the invitation. Three guests take the three villages, and the page shows them and says "Every village has a player." Press "Open the bargaining", and then "Open it". Nobody else does anything.
- Right answer: it opens. NOTES.md refuses it only if a seat has changed hands since the page showed it, and these are the very people on the page.
- What happened: the game stayed in setting up, with "That wasn't saved, because this has changed since you opened it. Please check it and try again." Pressing and confirming again opened it. This is the usual way to start a game.
- Also seen on a class table's own page, a full minute after its last player sat down. So was a table's "Open" on the class page, after the table filled, lost a player and filled again, and "Free the seat" for someone who had been removed and had come back. Each time, the page already showed the seats as they were.

**2. On a desktop, one player's long name pushes what everyone pays out of the results.**
- Input: a game on Three Farms in which Brook End's player is called María Fernanda González Rodríguez (33 characters, of the 100 allowed). End it, and look at Results in a window 1280 or 1920 px wide.
- Right answer: each village's "Pays" and "Saves" are in sight, as they are with short names, and on a phone with any name. They're what the results are for.
- What happened: the table showed only Village, Deal and Alone, and looked complete. So its only figures were the prices alone, which can be taken for the payments. The other two columns were off to the right, until the table was scrolled sideways.
- "Alexandra Richardson" is enough to hide "Saves" at 1280 px. At 1024 px, "Christopher Jones" hides "Pays" too.

**3. A player's name can turn the price beside it around.**
- Input: an account whose name is "Sam" followed by U+202E, the right-to-left override, takes Brook End on Three Farms.
- Right answer: the list of seats says "Sam · 100 alone", or the name is refused.
- What happened: another player's page said "Samenola 001 ·". Only that seat's line was affected.

### For the owner to decide
Each was seen, and may be what's wanted.
- **A player gets no figures on the card until the class ends,** even when every table has finished (the open question in NOTES.md). A facilitator can then delete the class without ending it, and its players never get them.
- **A guest can get a village that has moved since their page showed it.** Ann's connection dropped while her invitation showed Cole Hill at 60 alone. The facilitator moved it to L9, she pressed "Play", and on reconnecting she had it at 160 alone, with no warning. She can leave until the bargaining opens. Should rule 9 refuse that pick?
- **A village can change color as a guest sits down.** At a table that lost Ashby, Brook End is purple on the invitation and the class page, but red on the table's own page and its card, where Cole Hill takes the purple.
- **Two passing guests can silence a table until it opens.** Each sat down, sent 100 messages and left. The facilitator's own message was then refused.

### What was tried, and held
All on the built server, with its page in Chromium, but for the last line.
- A class of 20 tables on a repainted map of eight villages, with odd names, five different sets of villages and random deals, some with shares of 0. Every figure of every card matched a separate calculation, which had its own prices. The card filled in without a reload, and each village kept its color and column on the class page.
- The largest class: 160 guests who each pressed "Seat me anywhere" twice at once, and then 480 proposals and nearly 800 messages at each table. The card came in under a second. With 160 players following changes, a message in another game showed in 0.3 s. After `kill -9`, the comparison was the same, and the table that was checked had all its proposals and talk.
- A stranger and another table's player, on a table and on its class. The same message sent three times at once. A seat changing hands during "Open table 1?". Jumping between two tables in the browser's history. Shares typed as 60.5, 6e1, -60 and 60000.
- About 800,000 random maps of eight villages, given straight to the search for a stable split. None panicked or took 5 seconds.
