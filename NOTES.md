# Notes

## Open questions
The brief is silent on these, so here is what was decided.
- **Where may pipes run?** From square to square, never diagonally. They may branch on any square, and pass through a village that isn't in the group. So the cheapest network can be cheaper than one that only joins village to village, and a valley may have no split that satisfies every group.
- **Is an overcharging proposal allowed?** Yes. The groups that could do better are shown beside it, and the players decide.
- **Who is a facilitator?** Whoever hosts a game, for that game alone. Anyone with an account can host, and may also play one village.
- **What if a player walks away?** Nobody takes their place, since that would let one person accept for two villages. The others can deal without them, and the facilitator can end the game.

## Rules that must always hold
Money
1. Shares are whole numbers, none is negative, and they add up exactly to the cost of the group's cheapest network.
2. The network that's drawn reaches every village in the group from the spring, and costs what the app says.
3. Any group that's called overcharged really could build for less, and no such group is left out.

Deals

4. A deal binds only when every village in it has accepted the same terms. Terms never change once they're proposed.
5. No village joins two deals.
6. Only a village's own player proposes, accepts or declines for it, and only in a proposal that names it.
7. A deal that binds is never undone, and a proposal that has closed never reopens.

Games

8. A game has one spring and up to eight villages, each on its own square.
9. A village has one player, and nobody plays two villages in a game. Nobody is given a village that they didn't choose.
10. Only the facilitator changes the map, opens the bargaining, ends it early or deletes the game.
11. Once bargaining opens, the map, the prices and the players are fixed.

Who sees what

12. A game's facilitator and players see all of it: the map, every proposal and the table talk.
13. Someone with its invitation sees its title, its map and who plays, until bargaining opens.
14. Anyone else can't tell that it exists. That includes staff and admins, who only look after accounts.
