# Pipeline Villages

Pipeline Villages is a bargaining game for two to eight players, which shows why a cost is hard to share fairly. Each player speaks for a village that needs a pipe from the spring. Sharing pipes is cheaper, but only if the villages can agree who pays what.

A facilitator draws the map and sends an invitation. The players then propose partnerships, and counter, accept or decline them. The app draws each group's cheapest network, and lists beside every proposal the smaller groups that would pay less by themselves. At the end, it compares what was paid with what was possible.

SPEC.md is the owner's brief, and NOTES.md has the rules in full.

## Your first game
You need Stet, and Node 22.15 or later. Start the server from this folder:

    stet run --watch

You'll play two people. Ann facilitates and also plays a village, and Bo plays another. Give Ann an ordinary browser window and Bo a private one, so that each has their own sign-in.

1. As Ann, open http://127.0.0.1:8081 and press "Create an account". Enter ann@example.com, the name Ann and a password such as water-for-ashby, and press "Join". The server prints a code in the terminal in place of a mail. Enter it, and press "Join" again.
2. Press "Host a game", enter the title Friday, leave Three Farms chosen and press "Set the table". Building alone, Ashby would pay 90 crowns, Brook End 100 and Cole Hill 60.
3. Every village needs a player, so press Cole Hill on the map and then "Remove". The map now says "One network for every village costs 120 crowns." Press "Play" beside Ashby.
4. Press "Copy the link", and open that link in Bo's window. Create an account for bo@example.com with the name Bo, as you did for Ann, and press "Play" beside Brook End.
5. As Ann, press "Open the bargaining" and then "Open it".
6. Press "Make a proposal" and tick Brook End. Enter 10 for Ashby and 110 for Brook End, and press "Propose". Beside that proposal, Bo sees that Brook End could do better alone: "Charged 110, could build for 100".
7. As Bo, press "Counter" and then "By what each adds". That gives Ashby 55 and Brook End 65, and the page says "No smaller group could build for less." Press "Propose".
8. As Ann, press "Accept" on proposal 2, and confirm it. The deal binds, and since every village is now in a deal, the game ends.

Both windows then show the results. "Each alone" is 190, "Paid in all" is 120 and "Least possible" is 120.

| Village | Deal | Alone | Pays | Saves |
|-|-|-|-|-|
| Ashby | Proposal 2 | 90 | 55 | 35 |
| Brook End | Proposal 2 | 100 | 65 | 35 |

If the players can't agree, the facilitator presses "End the game". To try splitting a bill by yourself, open /how-to-play, which needs no account.

## Running a class
For a whole class, press "Host a class" and choose a map and 2 to 20 tables. Each table is a game of its own, and they all share one invitation. A guest picks a table and a village, or presses "Seat me anywhere".

From the class's page you open the tables as they fill, and end the class when time is up. "Compare the tables" shows how each one came out. Beneath a finished table's results, the card "Beside the other tables" shows how each of its villages did. You get those figures at once, and the players get them when the class has ended.

## Known limits
- The comparison of a class's tables has no headings in a window that's exactly 768 px wide, as many upright tablets are.
- The map editor needs 411 px on a touch phone. On a narrower one, the page has to be dragged sideways.
- After Back, the page can say that a half-written message "may not have been saved", although it was kept.
- U+202E, the right-to-left override, in a player's name reverses the price beside it. U+2800, the blank Braille pattern, makes a village's name count as different although it reads the same.
- Nobody can change their name, and a guest who has left can pass for a facilitator of the same name in the talk.

## What's proved, and what's only tested
The lists below use three labels:
- **Always proved** means that it's proved of every change to the saved data, even by a call that's added later.
- **Proved** means that it's proved for every input of the code that the app has now. A new call needs a proof of its own.
- **Only tested** means that tests try it on some inputs. That's so of everything that the page shows and sends, apart from one rule under "Proposals and deals".

### Prices and splits
Proved:
- A group's network reaches each of its villages from the spring and costs exactly its price, and no network along the grid costs less.
- Any group that's called overcharged really could build for less, and every smaller group of a proposal's own villages that could is listed.
- Each of the three suggested splits adds up exactly.

It's only tested what each kind of ground costs, that the page draws those networks and objections, and that no set of deals costs less than one network for everyone.

### Setting up a game
Always proved:
- Only the facilitator changes the map, opens the bargaining, ends it early, deletes the game or frees someone else's village.
- Nobody is put in a village by someone else. A player's village stays on its square for as long as they have it, even if they're the facilitator.
- Bargaining opens with two or more villages, a player for each and the map's true prices, and all of those are then fixed.

Proved:
- A player who picks a free village gets it if it's on the square that their page sent, and is refused if it's on another. No other change to the map refuses a pick of a village that still has its name.
- No edit of the map moves a player to another village.
- The facilitator only removes, or opens with, the very people whom their page was sent, even if two share a name.

Every change is also checked, as it's made, to leave at most eight villages, each on its own square, with nobody playing two.

It's only tested that the page sends the square and the seats that it showed at the press, and that hosting, editing the map, leaving, freeing a seat, opening and deleting work when they should. So are the limit of 100 games, and that village names differ in more than case, extra spaces and most invisible characters.

### Proposals and deals
Always proved:
- Only a village's own player proposes, accepts or declines for it, and only in a proposal that names it.
- Terms never change, a closed proposal stays as it closed, and a deal stands for as long as its game is kept.
- A proposal lapses only if one of its villages is in a deal, or the game is ended.

Proved:
- A valid proposal, acceptance or refusal is saved as it was asked for, and any other is refused.
- Shares are whole numbers, never negative, that add up exactly to the group's price.
- A deal binds when every village in it has accepted, and only then. No village is in two deals.
- A village may have 3 proposals open and make 60 in a game, and neither limit stops it from building alone.
- The page only accepts, declines, withdraws or backs out of a proposal after a yes to a question. This covers any button that's added later, and rests on Stet's experimental model of a page.

The saved types check shares, acceptances and deals again on every change, whichever call made it. It's only tested that the question names the very proposal that's answered, and that the page keeps a half-written split.

### The end and the results
Always proved:
- A game can't be deleted in mid-bargain. Once it's over, it never reopens and its proposals never change.

Proved:
- The facilitator can end a game that has opened. A game is over just when they have, or every village is in a deal.
- In the results, a village pays its share of its deal, or its price alone if it has none. It never pays more than it would alone, unless it accepted that amount.
- If any split of one network for everyone overcharges no group, the results offer a split, and it names every village.

That the offered split adds up and overcharges no group is checked on every call. It's only tested that the page shows these payments.

### Table talk
Always proved:
- Only a game's own people add to its talk, in their own names.
- A message is never edited, and goes only when its game is deleted, which deletes all of its talk.

Proved:
- A message is saved as it was written if its sender is in the game, has sent fewer than 100 there, and either the bargaining has opened or the game has fewer than 200. Any other is refused.

It's only tested that the page keeps a half-written message, and says how many are left.

### A class and its tables
Always proved:
- Only its facilitator hosts, changes, ends or deletes a class. It keeps its map and its tables, and never reopens.
- A table comes and goes only with its class, and starts on its map. It then only loses villages that have no player, down to two.
- Nobody takes a seat at a table while they keep one at another of its class. Since an opened table's players are fixed, they never sit at another.
- Ending a class ends all its tables' bargaining, and one that hadn't opened never opens or changes its players.

Proved:
- A guest who picks a seat gets that table and village, or is refused. Which picks are refused is only tested.
- "Seat me anywhere" chooses the table with the fewest free villages but at least one, and the lowest-numbered on a tie. Counting the free villages and seating the guest are only tested.
- "Open the full tables" opens just the tables that the page asks for, all or none, with the very people whom the page was sent. That it works when nothing has changed is only tested.

Every change is also checked, as it's made, to leave a class with 2 to 20 tables, which have no invitation and at which its facilitator doesn't play. It's only tested that hosting, ending and deleting a class work when they should.

### Comparing tables
Proved:
- Only a finished table gets a row in the comparison. The row's payments, total, "Above the least" and count of smaller groups agree with the table's own results. That the comparison lists every finished table is only tested.
- The partnerships that are found for a table are its deals of two or more villages. Putting them in its row is only tested.
- The lowest, mean and highest are right for the payments that they're given, with halves rounded up. Choosing those payments, and each price alone, is only tested.
- The card sets a table beside just the other tables in the comparison that have the same villages, and never beside itself.
- On the card, a village's payment is the one in the comparison. Its mean, with halves rounded up, and its three counts are right for those other tables, and the counts add up to the number of them.

It's only tested that the card matches those figures to the table and the villages on the screen, that it marks a player's own village, and which tables have it.

### Who sees what
Proved, for the five queries on games (one game, your games, their maps, the talk and an invitation), which cover a class's tables too:
- A game's facilitator and players get its map, every proposal and every message.
- Someone who only holds its invitation gets a reply that depends on nothing in the game but its title, its map, and the names of its facilitator and of each village's player. Once bargaining opens, the invitation finds nothing.
- Anyone else, whatever their role, gets the same replies and refusals as if the game didn't exist. That includes any change that they try to make to it. For hosting on its map and replacing its invitation, that's only tested.

Proved, for the four queries on classes (one class, your classes, the comparison and an invitation):
- Only its facilitator can list a class, see its page, open its tables together, end it or delete it. To anyone else it's as if it didn't exist, and so is its comparison to anyone else who has no seat. For replacing its invitation, that's only tested.
- Only a class's own code finds it, and only until it ends. That every call for guests checks the code in this way is only tested.
- The invitation, picking a seat and "Seat me anywhere" tell a guest nothing about someone else's opened table, except that it has opened. Before a table opens, any guest may take a free seat there and read its talk.
- Until the class ends, nobody but its facilitator gets the comparison, and the refusal doesn't depend on another table's play. Afterwards it tells a player nothing about another table that played, beyond that table's row. The card gets its figures from the comparison, so the same holds for it.

Games, their talk and classes are private rows, which only src/access.stet and the rules can open. Every route, including a new one, is also tested by comparing the replies that an outsider, an invitation's holder or a player at another table gets from two servers that differ in a secret.

None of that says how long a reply takes, or how hard an invitation is to guess. Reading a typed code, whatever its case, spacing and punctuation, is only tested.

### Reading the screen
Proved:
- Every figure gets a space on the map. No name's or figure's space overlaps another, the spring or another house.

The rest is only tested, by measuring the page in Chromium at several sizes, and the known limits above are its exceptions:
- Each name and figure on the map is drawn inside its space, and the ready-made maps keep their names.
- No name hides what a village pays or saves, and a game's four tabs fit a phone.
- The comparison fits a phone and a projector, and the card fits a phone.
- A village keeps its color and column on the class's page.

### Accounts and failures
Every change is checked, as it's made, so that only staff can set someone else's name. The rest of accounts is only tested, and so are races, lost replies, crashes and restarts. Setting up a game and running a class are each tested against a plain model too.

### What the proofs leave out
- They say what a call does if it finishes, and don't promise that it won't crash or hang. They take Stet's store, sign-in and private rows on trust.
- What's always proved is about each change, so it says nothing of data that another release saved. If a class has lost a table, or has the caller in two seats, a call that notices stops with an error.
- It also doesn't know what the caller asked for. A new call that seated its caller without an invitation, or in the wrong village, would pass.

## Working on it
    stet test       # checks the code and runs its tests
    stet prove      # proves the claims
    stet release    # writes a release of the server, with the page in it, to out/

AGENTS.md says what to keep in mind when you change something.

- share/ has the mathematics, which the server and the page both use. Start at networks.stet, survey.stet and objections.stet.
- src/ is the server. Start at game.stet and bargain.stet. state.stet says what's saved, rules/ how it may change, and access.stet who may see it. A class is in class.stet, and classes.stet, class_seats.stet and comparison.stet have its calls. The tests share the helpers in helpers/.
- site/ is the page, which starts in site/src/app.stet. map_layout.stet places the map's names and figures, and other_tables.stet sets a table beside the others.

The page uses Stet's look, data table, tabs, dialogs, toasts and tooltips. It leaves extra/zoomable, since the map is small enough to show whole and dragging paints it. It leaves extra/panes, since the map has a fixed shape, and MultiSelect, since each of the eight villages needs a row for its share anyway.

To find the check for one of the numbered rules in NOTES.md, start here. The files in src/rules/ cite those numbers.

| Rule | Where it's checked |
|-|-|
| 1 | `Terms` in share/terms.stet, and `add_up` in src/bargain.stet |
| 2 | share/survey.stet, share/survey_proof.stet and share/cheapest_proof.stet |
| 3 | share/objections.stet |
| 4 | `Proposal` in share/proposals.stet, and src/rules/bargain_rules.stet |
| 5 | `are_exclusive` in src/bargain.stet |
| 6 | src/rules/bargain_rules.stet, and for the questions, site/src/app.stet and src/declining.tests |
| 7, 15 and 16 | src/rules/bargain_rules.stet |
| 8 | `Valley` in share/valleys.stet |
| 9 to 11 | `Game` in src/game.stet, src/rules/game_rules.stet and src/moves_proof.stet, and for the presses, src/late_picks.tests and src/watched_seats.tests |
| 12 to 14 | src/privacy_proof.stet and src/access.tests |
| 17 | src/rules/talk_rules.stet |
| 18 to 21 | `Class` in src/class.stet, `Game` in src/game.stet, and src/rules/class_rules.stet |
| 22 and 23 | src/class_privacy_proof.stet and src/class_privacy.tests |
| 24 and 25 | src/comparison_proof.stet and site/src/other_tables.stet |
| 26 | src/payments_in_sight.tests |
| 27 | src/tabs_in_sight.tests |

## Putting it online
Stet's pages are experimental, so try the app in the browsers that your players will use.

Anyone can create an account, unless share/joining.stet says otherwise. A built server needs the mail settings below before they can, or `SMTP=log` to print the mail. Staff and admins only look after accounts, at /people. Admins give roles, and can demote or disable each other.

Two earlier changes matter when you replace a running server:
- Since commit 5eaa769, a pick sends its village's square. On a page that was opened before you upgraded past that commit, "Play" is refused until it's reloaded, except on a class's invitation.
- Classes came after commit b9c7fbb. Once a class has been saved, a release from that commit or an earlier one won't start on the data.

Anyone can join and host 100 games, so allow for what they can store. One account that fills those with its own longest messages stores about 17 MB on disk, and takes about 25 MB of memory. It can add about 0.17 MB to each game or table of someone else's that it joins. With other accounts' help a game can reach 1,100 messages, which makes about 180 MB for one host's 100 games. Nothing limits the number of accounts, unless share/joining.stet makes them by invitation only.

For a hosting service, run `stet release --verify --target x86_64-linux-gnu` and then `stet deploy docker`, which adds a Dockerfile and out/backup. Ship everything in out/, and give it these settings. `stet doc DEPLOY BACKUPS` has the rest.
- HOST=0.0.0.0 serves other machines, and PORT is 8080 by default. HOSTS lists the names that people call it by, separated by commas, such as notes.example.com or a router's nas.lan or nas.fritz.box. The server refuses any other, apart from an address or a local name such as localhost.
- STET_BEHIND_PROXY=https says that a proxy in front of it handles TLS. With no proxy, as on a local network, set it to `none`. Passwords and cookies then travel unencrypted.
- DATA is the folder that it saves in, which has to be on a disk that lasts. After the first start, set DATA_THERE=1, so that it won't start empty if that disk is missing. Back it up with `out/backup --from FOLDER --to NEW_FOLDER`, and never with cp.
- ADMIN_EMAIL and ADMIN_PASSWORD add an admin. Use an address that's yours, since its mail can reset the password. If no admin can sign in, a new address adds another.
- SMTP is the mail relay's HOST:PORT, and SMTP_LOGIN is user:password@HOST if it needs a login. MAIL_FROM is the sender's address, and SITE_URL is where a mail's links lead.
