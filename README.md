# Pipeline Villages

A bargaining game for two to eight players. Each speaks for a village that needs a pipe from the spring, and sharing pipes is cheaper, if they can agree who pays what. A facilitator draws the map and sends an invitation. Players then propose partnerships, counter, accept and decline. The app draws each group's cheapest network, and lists beside every proposal the smaller groups that would pay less by themselves. At the end it compares what was paid with what was possible.

    stet run --watch    # serves it at http://127.0.0.1:8081, and needs Node 22.15 or later
    stet test           # checks the code and runs its tests
    stet prove          # proves the claims
    stet release        # writes a release of the server, with the page in it, to out/

Create an account with the code that `stet run` prints in place of a mail, and host a game. A built server needs the mail settings below before anyone can join, or `SMTP=log` to print the mail. To try it alone, open /how-to-play, which needs no account. NOTES.md has the rules in full.

## What's proved
For every map, in calls that return:
- A group's network reaches each of its villages from the spring and costs exactly its price, and no network along the grid costs less.
- Any group that's called overcharged really could build for less, and every smaller group that could is listed.
- Each of the three suggested splits adds up exactly.

For every proposal, acceptance and refusal, and for ending a game. The saved types check these again on every change:
- Shares are whole numbers, never negative, that add up exactly to the group's price.
- A deal binds when every village in it has accepted, and only then. No village is in two deals.

For every mutation, including any that's added later:
- Only a village's own player proposes, accepts or declines for it.
- Terms never change, and a deal stands for as long as its game is kept.
- Bargaining opens with a player for each village and the map's true prices, and all three are then fixed.
- Only the facilitator changes the map, opens the bargaining, ends it early, deletes the game or frees someone else's village. Nobody is put in a game by someone else, or has words saved in their name.

## What's checked or tested
- **Checked on every change:** there are at most eight villages, each with its own square, and nobody plays two.
- **Checked on every call:** the split that the results offer overcharges no group. The search for it could miss one.
- **Only tested:** everything that the page shows, including that it draws the networks and objections above; that a fair proposal is taken; the limits; that a game can't be deleted mid-bargain; and races, lost replies, crashes and restarts.
- **Who sees what is tested** by comparing an outsider's replies with a game and without it. Games and their talk are private rows, which only src/access.stet and the rules can open.

## Where things are
- share/ has the mathematics, which the server and the page both use. Start at networks.stet, survey.stet and objections.stet.
- src/ is the server. Start at game.stet and bargain.stet. state.stet and rules.stet say how a game may change, and access.stet who may see it.
- site/ is the page, which starts in site/src/app.stet. It uses Stet's look, data table, tabs, dialogs, toasts and tooltips. It leaves extra/zoomable, since the whole map fits on a phone and dragging paints it; extra/panes, since the map has a fixed shape; and MultiSelect, since each of the eight villages needs a row for its share anyway.
- Anyone can join, unless share/joining.stet says otherwise. Staff and admins only look after accounts, at /people. Admins give roles, and can demote or disable each other.

## Putting it online
Stet's pages are experimental, and `stet doc KNOWN.pages` lists their known bugs.

For a hosting service, run `stet release --verify --target x86_64-linux-gnu` and then `stet deploy docker`, which adds a Dockerfile and out/backup. Ship everything in out/, and give it these settings. `stet doc DEPLOY BACKUPS` has the rest.
- HOST=0.0.0.0 serves other machines, and PORT is 8080 by default. HOSTS lists the names that people call it by, separated by commas, such as notes.example.com or a router's nas.lan or nas.fritz.box. The server refuses any other, apart from an address or a local name such as localhost.
- STET_BEHIND_PROXY=https says that a proxy in front of it handles TLS. With no proxy, as on a local network, set it to `none`. Passwords and cookies then travel unencrypted.
- DATA is the folder that it saves in, which has to be on a disk that lasts. After the first start, set DATA_THERE=1, so that it won't start empty if that disk is missing. Back it up with `out/backup --from FOLDER --to NEW_FOLDER`, and never with cp.
- ADMIN_EMAIL and ADMIN_PASSWORD add an admin. Use an address that's yours, since its mail can reset the password. If no admin can sign in, a new address adds another.
- SMTP is the mail relay's HOST:PORT, and SMTP_LOGIN is user:password@HOST if it needs a login. MAIL_FROM is the sender's address, and SITE_URL is where a mail's links lead.
