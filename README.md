# Pipeline Villages

A bargaining game for two to eight players. Each speaks for a village that needs a pipe from the spring, and sharing pipes is cheaper, if they can agree who pays what. A facilitator draws the map and sends an invitation. Players then propose partnerships, counter, accept and decline. The app draws each group's cheapest network, and lists beside every proposal the smaller groups that would pay less by themselves. At the end it compares what was paid with what was possible.

For a whole class, a facilitator hosts 2 to 20 tables on one map, with one invitation. They open and end the tables from one page, and then compare how each came out. Beneath a finished table's results, a card shows how each of its villages did beside the other tables. The facilitator gets its figures at once, and players when the class has ended.

    stet run --watch    # serves it at http://127.0.0.1:8081, and needs Node 22.15 or later
    stet test           # checks the code and runs its tests
    stet prove          # proves the claims
    stet release        # writes a release of the server, with the page in it, to out/

Create an account with the code that `stet run` prints in place of a mail, and host a game. A built server needs the mail settings below before anyone can join, or `SMTP=log` to print the mail. To try it alone, open /how-to-play, which needs no account. NOTES.md has the rules in full.

## What's proved
The proofs say what a call does if it finishes, and don't promise that it won't crash or hang. They take Stet's store, sign-in and private rows on trust. What the page shows and sends is only tested, apart from one rule below, whose proof rests on Stet's experimental model of a page. "Today's calls" are those that the app has now, so a new one needs its own proof.

For every map:
- A group's network reaches each of its villages from the spring and costs exactly its price, and no network along the grid costs less.
- Any group that's called overcharged really could build for less, and every smaller group of a proposal's own villages that could is listed.
- Each of the three suggested splits adds up exactly.
- In the results, a village pays its share of its deal, or its price alone if it has none. It never pays more than it would alone, unless it accepted that amount.
- If any split of one network for everyone overcharges no group, the results offer a split, and it names every village.
- Every figure gets a space on the map. No name's or figure's space overlaps another, the spring or another house. That each is drawn inside its space, and that the ready-made maps keep their names, is only tested, in Chromium at a desktop's and a phone's size.

For today's calls that take a village within a game, propose, accept, decline and end a game:
- A valid move is saved as it was asked for, and any other is refused. A village may have 3 proposals open and make 60 in a game, and neither limit stops it from building alone.
- A player gets the village that they picked, on the square that their page sent, and is refused if it's on another. No other change to the map refuses a pick of a village that still has its name. That the page sends the square that it showed is only tested.
- Shares are whole numbers, never negative, that add up exactly to the group's price.
- A deal binds when every village in it has accepted, and only then. No village is in two deals.
- A game is over just when the facilitator has ended it or every village is in a deal.

For the page, including any button that's added later:
- It only accepts, declines, withdraws or backs out of a proposal after a yes to a question. That the question names that very proposal is only tested.

For today's calls that free a seat, remove a village and open the bargaining:
- The facilitator only removes, or opens with, the very people whom their page was sent, even if two share a name. That these calls work when nothing has changed is only tested, and so is that the page sends the seats as it showed them at the press.

For today's calls on a class:
- "Open the full tables" opens just the tables that the page asks for, all or none, with the very people whom the page was sent. That it works when nothing has changed is only tested.
- A guest who picks a seat gets that table and village, or is refused. Which picks are refused is only tested.
- "Seat me anywhere" chooses the table with the fewest free villages but at least one, and the lowest-numbered on a tie. Only that choice is proved. Counting the free villages and seating the guest are only tested.
- Only a finished table gets a row in the comparison. The row's payments, total, "Above the least" and count of smaller groups agree with the table's own results. That the comparison lists every finished table is only tested.
- The partnerships that are found for a table are its deals of two or more villages. Putting them in its row is only tested.
- The lowest, mean and highest are right for the payments that they're given, with halves rounded up. Choosing those payments, and each price alone, is only tested.

For the card "Beside the other tables", which the page works out from the comparison's rows:
- A table is set beside just the other tables in the comparison that have the same villages, and never beside itself.
- A village's payment is the one in the comparison. Its mean, with halves rounded up, and its three counts are right for those other tables, and the counts add up to the number of them.
- Matching those figures to the table and the villages on the screen, marking a player's own village and choosing which tables have the card are only tested.

For today's call that sends a message:
- It's saved as it was written if its sender is in the game, has sent fewer than 100 there, and either the bargaining has opened or the table has sent fewer than 200. Any other is refused.

For every call that changes anything, including any that's added later:
- Only a village's own player proposes, accepts or declines for it, and only in a proposal that names it.
- Terms never change, a closed proposal stays as it closed, and a deal stands for as long as its game is kept. A proposal lapses only if one of its villages is in a deal, or the game is ended.
- Bargaining opens with two or more villages, a player for each and the map's true prices, and all of those are then fixed.
- A game can't be deleted in mid-bargain. Once it's over, it never reopens and its proposals never change.
- Only the facilitator changes the map, opens the bargaining, ends it early, deletes the game or frees someone else's village.
- Nobody is put in a village by someone else. A player's village stays on its square for as long as they have it, even if they're the facilitator.
- Only a game's own people add to its talk, in their own names. A remark is never edited, and goes only when its game is deleted, which deletes all of its talk.
- Only its facilitator hosts, changes, ends or deletes a class. It keeps its map and its tables, and never reopens. A table comes and goes only with its class, and starts on its map.
- Nobody takes a seat at a table while they keep one at another of its class. Since an opened table's players are fixed, they never sit at another.
- A table's map only loses villages that have no player, down to two.
- Ending a class ends all its tables' bargaining, and one that hadn't opened never opens or changes its players.

Those rules have two gaps:
- They judge each change, so they say nothing of data that another release saved. If a class has lost a table, or has the caller in two seats, a call that notices stops with an error.
- They don't know what the caller asked for. A new call that seated its caller without an invitation, or in the wrong village, would pass them. Today's map edits are each proved to leave every player in their village.

Who sees what, for today's five queries on games (one game, your games, their maps, the talk and an invitation), which cover a class's tables too:
- A game's facilitator and players get its map, every proposal and every remark.
- Someone who only holds its invitation gets a reply that depends on nothing in the game but its title, its map, and the names of its facilitator and of each village's player. Once bargaining opens, the invitation finds nothing.
- Anyone else, whatever their role, gets the same replies and refusals as if the game didn't exist. That includes any change that they try to make to it. For hosting on its map and replacing its invitation, that's only tested.

Who sees what, for today's four queries on classes (one class, your classes, the comparison and an invitation):
- Only its facilitator can list a class, see its page, open its tables together, end it or delete it. To anyone else it's as if it didn't exist, and so is its comparison to anyone else who has no seat. For replacing its invitation, that's only tested.
- Only a class's own code finds it, and only until it ends. That every call for guests checks the code in this way is only tested.
- The invitation, picking a seat and "Seat me anywhere" tell a guest nothing about someone else's opened table, except that it has opened. Before a table opens, any guest may take a free seat there and read its talk.
- Until the class ends, nobody but its facilitator gets the comparison, and the refusal doesn't depend on another table's play. Afterwards it tells a player nothing about another table that played, beyond that table's row. The card "Beside the other tables" gets its figures from the comparison, so the same holds for it.

That says nothing of how long a reply takes, or of how hard an invitation is to guess. Reading a typed code, whatever its case, spacing and punctuation, is only tested. A new export isn't covered until it's added to src/privacy_proof.stet or src/class_privacy_proof.stet.

## What's checked or tested
- **Checked on every change:** there are at most eight villages, each with its own square, and nobody plays two. A class has 2 to 20 tables, which have no invitation, and its facilitator plays at none. The saved types also check shares, acceptances and deals again, whichever mutation made the change. Only staff can set someone else's name.
- **Checked on every call:** the split that the results offer adds up, and overcharges no group.
- **Only tested:** everything that the page shows, including that it draws the networks, objections and payments above, keeps what's half written, and says how many messages are left; what each kind of ground costs; that no set of deals costs less than one network for everyone; that hosting, editing the map, leaving, opening and deleting work when they should; that village names differ in more than case, extra spaces and invisible characters; that hosting, ending and deleting a class work when they should; that no name hides what a village pays or saves, that a game's four tabs fit a phone, that the comparison fits a phone and a projector, that the card beneath a table's results fits a phone, and that a village keeps its color and column on the class page, which are measured in Chromium; the limit of 100 games; accounts; and races, lost replies, crashes and restarts. Setting a table and running a class are each compared with a plain model.
- **Who sees what is also tested on every route,** including new ones, by comparing the replies that an outsider, an invitation's holder or a player at another table gets from two servers that differ in a secret. Games, their talk and classes are private rows, which only src/access.stet and the rules can open.

## Known limits
- The comparison of a class's tables has no headings in a window that's exactly 768 px wide, as many upright tablets are.
- The map editor needs 411 px on a touch phone. On a narrower one, the page has to be dragged sideways.
- After Back, the page can say that a half-written message "may not have been saved", although it was kept.
- U+202E, the right-to-left override, in a player's name reverses the price beside it. U+2800, the blank Braille pattern, makes a village's name count as different although it reads the same.
- Nobody can change their name, and a guest who has left can pass for a facilitator of the same name in the talk.

## Where things are
- share/ has the mathematics, which the server and the page both use. Start at networks.stet, survey.stet and objections.stet.
- src/ is the server. Start at game.stet and bargain.stet. state.stet and rules.stet say how a game may change, and access.stet who may see it. moves_proof.stet and privacy_proof.stet have the proofs about whole calls. A class is in class.stet, and each of its tables is a game. classes.stet, class_seats.stet and comparison.stet have its calls.
- site/ is the page, which starts in site/src/app.stet. map_layout.stet places the map's names and figures, and other_tables.stet sets a table beside the others. The page uses Stet's look, data table, tabs, dialogs, toasts and tooltips. It leaves extra/zoomable, since the whole map fits on a phone and dragging paints it; extra/panes, since the map has a fixed shape; and MultiSelect, since each of the eight villages needs a row for its share anyway.
- Anyone can join, unless share/joining.stet says otherwise. Staff and admins only look after accounts, at /people. Admins give roles, and can demote or disable each other.

## Putting it online
Stet's pages are experimental, and `stet doc KNOWN.pages` lists their known bugs.

On a page that was opened before this release, "Play" is refused until it's reloaded, except on a class's invitation.

Once this release has saved a class, an earlier one won't start on the data.

Anyone can join and host 100 games, so allow for what they can store. One account that fills those with its own longest messages stores about 17 MB on disk, and takes about 25 MB of memory. It can add about 0.17 MB to each game or table of someone else's that it joins. With other accounts' help a game can reach 1,100 messages, which makes about 180 MB for one host's 100 games. Nothing limits the number of accounts, unless share/joining.stet makes them by invitation only.

For a hosting service, run `stet release --verify --target x86_64-linux-gnu` and then `stet deploy docker`, which adds a Dockerfile and out/backup. Ship everything in out/, and give it these settings. `stet doc DEPLOY BACKUPS` has the rest.
- HOST=0.0.0.0 serves other machines, and PORT is 8080 by default. HOSTS lists the names that people call it by, separated by commas, such as notes.example.com or a router's nas.lan or nas.fritz.box. The server refuses any other, apart from an address or a local name such as localhost.
- STET_BEHIND_PROXY=https says that a proxy in front of it handles TLS. With no proxy, as on a local network, set it to `none`. Passwords and cookies then travel unencrypted.
- DATA is the folder that it saves in, which has to be on a disk that lasts. After the first start, set DATA_THERE=1, so that it won't start empty if that disk is missing. Back it up with `out/backup --from FOLDER --to NEW_FOLDER`, and never with cp.
- ADMIN_EMAIL and ADMIN_PASSWORD add an admin. Use an address that's yours, since its mail can reset the password. If no admin can sign in, a new address adds another.
- SMTP is the mail relay's HOST:PORT, and SMTP_LOGIN is user:password@HOST if it needs a login. MAIL_FROM is the sender's address, and SITE_URL is where a mail's links lead.
