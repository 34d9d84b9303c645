# Notes

## Rules that must always hold
The code's comments cite these by number.

### Money
1. Shares are whole numbers, none is negative, and they add up exactly to the cost of the group's cheapest network.
2. The network that's drawn reaches every village in the group from the spring, and costs what the app says.
3. Any group that's called overcharged really could build for less, and no such group is left out. Only groups made of a proposal's own villages count.

### Deals
4. A deal binds only when every village in it has accepted the same terms. Terms never change once they're proposed.
5. No village joins two deals.
6. Only a village's own player proposes, accepts or declines for it, and only in a proposal that names it. "Accept", "Decline", "Withdraw" and "Back out" each ask first, and answer no proposal but the one that was confirmed. If that has closed or bound meanwhile, confirming changes nothing.
7. A deal that binds is never undone, and a proposal that has closed never reopens. A game can only be deleted before or after its bargaining.

### Games
8. A game has one spring and up to eight villages, each on its own square.
9. A village has one player, and nobody plays two villages in a game. Nobody is given a village that they didn't choose, and "Seat me anywhere" counts as choosing. This holds for the facilitator too:
   - "Play" is refused if the village isn't on the square that the page showed at the press, on the invitation or within the game. The message says where it has moved, and the person keeps any seat that they had. A village that has moved back can be picked, and so can one whose price has changed.
   - A village stays on its square for as long as it has a player. The map editor says to free the seat first, as soon as the village is picked up.
10. Only the facilitator changes the map, opens the bargaining, ends it early or deletes the game. Freeing a seat, removing a village and opening the bargaining go by the very people whom their page showed at the press, even if two share a name. Each is refused if a seat concerned isn't as it was shown, even by a change while the question is open, and never for a change that the page already showed. Deleting a game or a class goes by its stages in the same way.
11. Bargaining opens with at least two villages, each with a player. The map, the prices and the players are then fixed. So nobody takes the place of a player who walks away, which would let one person accept for two villages.

### Who sees what
12. A game's facilitator and players see all of it: the map, every proposal and the table talk from its start. A game shows nobody's email address.
13. Someone with its invitation sees its title, its facilitator's name, its map and who plays, and nothing more, until bargaining opens.
14. Anyone else can't tell that it exists. That includes staff and admins, who only look after accounts.

### Lapses, endings and talk
15. A proposal lapses only when one of its villages joins a deal, or the game ends.
16. A game that's over never reopens, and its results never change.
17. Only a game's facilitator and players add to its table talk, which they may do at every stage. A message that was sent stays, unchanged, until its game is deleted.

### Classes
18. A class has 2 to 20 numbered tables. Each is a game, and the rules above hold for it. The class's facilitator is each table's, and plays at none. A table has no invitation, and is deleted only with its class. A class can be deleted, ended or not, unless a table is bargaining, and its tables and their talk go with it.
19. Nobody has two seats in a class. Picking another gives up the first, and nobody whose table has opened ever sits at another.
20. A table's map never changes, except that a village with no player may be removed from that table alone, down to two.
21. A class ends only when its facilitator ends it, even if every table has finished, and it never reopens. That ends its invitation and all its bargaining. A table that hadn't opened is then "Not played": it never opens, and its map and its players are fixed.
22. Someone with a class's invitation sees its title, its facilitator's name, its map and who sits where at tables that haven't opened, until it ends. Apart from its facilitator, nobody without a seat or the invitation can tell that it exists.
23. Until the class ends, a player is sent nothing of another table's proposals, deals or talk, so only the facilitator gets the comparison and the figures of the card "Beside the other tables". Afterwards, everyone with a seat gets just what the comparison shows, which names no people.
24. Every figure in the comparison, and on that card, agrees with the tables' own results.
25. On each line of that card, the three counts add up to the number of other tables. Those are the class's other finished tables that have just the same villages, so a table is never one of its own others.

### On the screen
26. What each village pays and saves, in Standings and Results, is wholly in sight with its headings, without scrolling sideways. That holds from 320 to 1920 px wide, for any allowed names.
27. A game's four tabs, with their counts, are in sight without scrolling sideways from 320 px up, with or without touch. Their labels wrap where they have to.

## Other rules
These are the ones that neither SPEC.md nor README.md gives.

### Maps and prices
- The grid is 12 by 9. A pipe costs 10 crowns to lay into meadow, 20 into woods and 50 into rock, and that includes a village's own square.
- Pipes run from square to square, never diagonally. They may branch on any square, and pass through a village that isn't in the group. So the cheapest network can be cheaper than one that only joins village to village, and a map may have no split that satisfies every group, as The Ring shows.
- Each deal pays for all of its own pipes, even where another's run the same way.
- No two villages in a game have the same name, even with another case, extra spaces or invisible characters, apart from the known limit in README.md. Letters that only look alike count as different.

### Setting up
- Anyone with an account may host. Whoever hosts a game is the facilitator of that game alone, and outside a class may also play one village.
- Anyone in a game can host a new one on its map. One person can host 100 games at a time, and each table of a class counts as one.
- Until bargaining opens, a player can change village or leave, and the facilitator can remove them or replace the invitation. Removing a village removes its player from the game.
- Until then, outside a class, the facilitator may also rename any village, move one that has no player, move the spring and paint the ground.

### Bargaining
- An overcharging proposal is allowed. The groups that could do better are shown beside it, and the players decide.
- Proposing counts as accepting. So a proposal to build alone binds at once.
- A village may accept several proposals. The first to bind wins, and every open one that names any of its villages lapses.
- One village's refusal closes a proposal. A village can back out after accepting, until the deal binds. The question before a refusal gives the proposal's number, its proposer and the player's share, and says that this closes it for everyone.
- The same terms can't be open twice. A counter is a new proposal, and leaves the first one open.
- If a player walks away, the others can deal without them, and the facilitator can end the game. If the facilitator has gone too, it never ends and shows no results.

### Table talk
- The two limits in README.md count every message that the game has, including those of people who have left or come back. So two passing guests can silence a game until it opens, and a table that's "Not played" keeps both limits.
- Someone who has ten or fewer of their own messages left is told how many.
- A message over either limit is refused, with the reason, and stays in its box. If it's over both, the reason is the person's own limit.

### The page
- A half-written message or split is kept, for each game, until the page is reloaded.
- A question is taken back, with a notice, if the button that asked it goes while it's open, as "Free the seat" does when its player leaves. A click on a button that someone else's change has only just moved under the pointer is dropped, also with a notice.
- On the map, a figure has its village's color and touches its house. It's over the roof, or under the house if the square above is taken or it's in the top row.
- A name goes under its house, or else beside it, and is left off the map if it has no room in a phone's lettering. So is the word "Spring".
- In Standings and Results, a village's name wraps. A player's name that doesn't fit wraps at up to 768 px, where "Alone" is left out, and otherwise ends in "…", as it does in the bar at the top.

### Running a class
- A class is hosted on a copy of a ready-made map, or of that of any game or table which its facilitator is in. The map needs at least two villages. The facilitator's list of games shows the class once, and a player's shows their table.
- Moving to another table takes the current invitation, and what the guest said at the first table stays there.
- "Seat me anywhere" gives the first free village of the table that it chooses. It leaves someone who's seated where they are, and otherwise is refused if nothing is free.
- "Open the full tables" opens those that the page showed waiting with every village played when it was pressed. If any of those has changed since, none opens. One that has filled since stays waiting.
- On the class page, a village has the same color and column at every table, and one that a table has lost leaves a gap. A table's own page, with its card, colors the villages in the order of its own map.

### Comparing tables
- The comparison marks a player's own table, and the card marks their own village.
- A village that has agreed to build alone counts as having a deal on the class page. The comparison doesn't list it as having dealt together, or tell it from one that made no deal.
- A village's lowest, mean and highest payment count only finished tables that kept every village, and are blank if there are none. A mean has one decimal.
- Only a finished table has the card, beneath its results. It has a line for each of the table's villages: what it pays here, its mean at the other tables, and at how many of those it pays less than here, the same and more. If there are no others, it says "No other table to compare with."
