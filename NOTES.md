# Notes

## Rules that must always hold
Money
1. Shares are whole numbers, none is negative, and they add up exactly to the cost of the group's cheapest network.
2. The network that's drawn reaches every village in the group from the spring, and costs what the app says.
3. Any group that's called overcharged really could build for less, and no such group is left out.

Deals

4. A deal binds only when every village in it has accepted the same terms. Terms never change once they're proposed.
5. No village joins two deals.
6. Only a village's own player proposes, accepts or declines for it, and only in a proposal that names it. Nobody declines a proposal other than the one they confirmed.
7. A deal that binds is never undone, and a proposal that has closed never reopens. A game can only be deleted before or after its bargaining.

Games

8. A game has one spring and up to eight villages, each on its own square.
9. A village has one player, and nobody plays two villages in a game. Nobody is given a village that they didn't choose, or on a square other than the one they picked, and "Seat me anywhere" counts as choosing. A player's village stays on the square where they took it, for as long as they have it, even if they're the facilitator.
10. Only the facilitator changes the map, opens the bargaining, ends it early or deletes the game. They remove, or open the bargaining with, just the people whom their page showed at the press, and are never refused for a change that it already showed.
11. Once bargaining opens, the map, the prices and the players are fixed.

Who sees what

12. A game's facilitator and players see all of it: the map, every proposal and the table talk.
13. Someone with its invitation sees its title, its facilitator's name, its map and who plays, and nothing more, until bargaining opens.
14. Anyone else can't tell that it exists. That includes staff and admins, who only look after accounts.

Lapses, endings and talk

15. A proposal lapses only when one of its villages joins a deal, or the game ends.
16. A game that's over never reopens, and its results never change.
17. Only a game's facilitator and players add to its table talk. A message that was sent stays, unchanged, until its game is deleted.

Classes

18. A class has 2 to 20 numbered tables. Each is a game, and the rules above hold for it. The class's facilitator is each table's, and plays at none. A table has no invitation, and is deleted only with its class.
19. Nobody has two seats in a class, and nobody whose table has opened ever sits at another.
20. A table's map never changes, except that a village with no player may be removed from that table alone, down to two.
21. Only its facilitator ends a class, and it never reopens. No table bargains after that, and one that hadn't opened never does.
22. Someone with a class's invitation sees its title, its facilitator's name, its map and who sits where at tables that haven't opened, until it ends. Apart from its facilitator, nobody without a seat or the invitation can tell that it exists.
23. Until the class ends, a player is sent nothing of another table's proposals, deals or talk. Afterwards, they get only what the comparison shows, which names no people.
24. Every figure in the comparison, and on the card "Beside the other tables", agrees with the tables' own results.
25. On each line of that card, the three counts add up to the number of other tables. A table is never one of its own others.

On the screen

26. What each village pays and saves, in Standings and Results, is wholly in sight with its headings, without scrolling sideways. That holds from 320 to 1920 px wide, for any allowed names.
27. A game's four tabs, with their counts, are in sight without scrolling sideways from 320 px up, with or without touch. Their labels wrap where they have to.

## Other rules
- The grid is 12 by 9. A pipe costs 10 crowns to lay into meadow, 20 into woods and 50 into rock, and that includes a village's own square.
- Pipes run from square to square, never diagonally. They may branch on any square, and pass through a village that isn't in the group. So the cheapest network can be cheaper than one that only joins village to village, and a map may have no split that satisfies every group, as The Ring shows.
- Only groups made of a proposal's own villages can object to it. One that would need a village from outside it isn't listed.
- An overcharging proposal is allowed. The groups that could do better are shown beside it, and the players decide.
- Each deal pays for all of its own pipes, even where another's run the same way.
- Proposing counts as accepting. So a proposal to build alone binds at once.
- A village may accept several proposals. The first to bind wins, and every open one that names any of its villages lapses.
- One village's refusal closes a proposal. A village can back out after accepting, until the deal binds.
- "Decline", "Withdraw" and "Back out" ask first, as "Accept" does. The question gives the proposal's number, its proposer and the player's share, and says that this closes it for everyone. If it closes or binds meanwhile, confirming changes no proposal.
- The same terms can't be open twice. A counter is a new proposal, and leaves the first one open.
- A village may have 3 proposals open, and make 60 in a game. Building alone is always allowed while it has no deal.
- Anyone may create an account, and host. Whoever hosts a game is the facilitator of that game alone, and outside a class may also play one village.
- Bargaining needs at least two villages, each with a player.
- A game ends when every village is in a deal, or when the facilitator ends it. A village with no deal then builds alone.
- Nobody takes the place of a player who walks away from the bargaining, since that would let one person accept for two villages. The others can deal without them, and the facilitator can end the game. If the facilitator has gone too, it never ends and shows no results.
- Until bargaining opens, a player can change village or leave, and the facilitator can remove them or replace the invitation. Removing a village removes its player from the game.
- Until then, outside a class, the facilitator may also rename any village, move one that has no player, move the spring and paint the ground. Moving one that has a player is refused, with a message that says to free the seat first, which the map editor says as soon as it's picked up.
- "Play" is refused if the village isn't on the square that the page showed at the press, with a message that says where it has moved, and the person keeps any seat that they had. That goes for the invitation and for a game's own page, even the facilitator's. A village that has moved back is fine, and painting or moving anything else never refuses a pick, though it may change the price.
- Two people may share a name, and a game shows nobody's email address. Freeing a seat, removing its village and opening the bargaining are refused if a seat concerned isn't as the page showed it at the press, even between namesakes or while the question is open. Deleting a game or a class goes by its stages in the same way.
- A question is taken back, with a notice, if the button that asked it goes while it's open, as "Free the seat" does when its player leaves. A click on a button that someone else's change has only just moved under the pointer is dropped, also with a notice.
- No two villages in a game have the same name, even with another case, extra spaces or invisible characters. Letters that only look alike count as different.
- On every map, no name or figure covers another, the spring or another village's house. A figure has its village's color and touches its house. It's over the roof, or under the house if the square above is taken or it's in the top row.
- A name goes under its house, or else beside it, and is left off the map if it has no room in a phone's lettering. So is the word "Spring". The ready-made maps keep all of their names.
- In Standings and Results, a village's name wraps. A player's name that doesn't fit wraps at up to 768 px, where "Alone" is left out, and otherwise ends in "…", as it does in the bar at the top.
- Table talk is open to the whole game at every stage.
- Each person may send 100 messages in a game, and leaving and coming back doesn't renew them. Someone who has ten or fewer left is told how many.
- Before bargaining opens, the whole table may send 200 between them, counting those of people who have left. That limit ends when it opens.
- A message over either limit is refused, with the reason, and stays in its box. If it's over both, the reason is the person's own limit.
- A game that was saved before those limits keeps the messages that it had, and they count toward them.
- A half-written message or split is kept, for each game, until the page is reloaded.
- Anyone in a game can host a new one on its map. One person can host 100 games at a time, and each table of a class counts as one.

Classes
- A class is hosted on a copy of a ready-made map, or of that of any game or table which its facilitator is in. The map needs at least two villages. The facilitator's list of games shows the class once, and a player's shows their table.
- A guest picks a table and a village. Picking another gives up the first, and is refused once the first's table has opened. Moving to another table takes the current invitation, and what they said at the first stays there. They then read the new table's talk from its start, as anyone who joins a game does.
- "Seat me anywhere" takes the table with the fewest free villages, of those that have any, and the lowest-numbered on a tie. It gives that table's first free village. It leaves someone who's seated where they are, and otherwise is refused if nothing is free.
- "Open the full tables" opens those that the page showed waiting with every village played when it was pressed. If any of those has changed since, none opens. One that has filled since stays waiting.
- "End the class" ends the invitation and every table that's bargaining. A class ends in no other way, even if every table has finished.
- A table that hadn't opened by then is "Not played". Its map and its players are fixed from then on, as a finished table's are, so its players keep the comparison. Its talk stays open, with the limits of a game that hasn't opened.
- A class can be deleted, ended or not, unless a table is bargaining. Its tables and their talk go with it.
- The facilitator sees the comparison throughout, and everyone with a seat once the class has ended, with their own table marked. It has a row for each finished table.
- A village that has agreed to build alone counts as having a deal on the class page. The comparison doesn't list it as having dealt together, or tell it from one that made no deal.
- A village's lowest, mean and highest payment count only finished tables that kept every village, and are blank if there are none. A mean has one decimal, with halves rounded up.
- A finished table has the card "Beside the other tables" beneath its results. The facilitator gets its figures at once, and its players once the class has ended, with their own village marked. No other table has the card, and nor does a game outside a class.
- The card has a line for each of the table's villages: what it pays here, its mean at the other tables, and at how many of those it pays less than here, the same and more. The other tables are the class's other finished ones that have just the same villages. If there are none, it says "No other table to compare with."
- On the class page, a village has the same color and column at every table, and one that a table has lost leaves a gap. A table's own page, with its card, colors the villages in the order of its own map.
