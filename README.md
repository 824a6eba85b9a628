# Loved, Unknown or Worn Out

This web app runs a radio station's listener panel, in French and English. It tells the songs that people dislike from those that they don't know yet, and those that they've heard too often.

Each week the station's *programmer* puts a list of songs to the panel. Listeners say of each one that they don't know it, like it, are tired of it or dislike it. When the week closes, the programmer gets advice for each song, and a chart that follows the same listeners from week to week. When two weeks agree, the app proposes a place on the playlist, and the programmer decides.

## Run a first week
You need Stet, and Node 22.15 or later. If your browser asks for French, the link at the foot of the page switches to English.

1. Start the server from this folder. It saves in data/, and prints its mail in the terminal instead of sending it.

       ADMIN_EMAIL=you@example.com ADMIN_PASSWORD=a-long-password stet run --watch

2. Open http://127.0.0.1:8081, and sign in with that address and password. You're now an admin, who is a programmer too.
3. Under "Add a new song", enter the title Minuit and the artist Les Ondes, and press "Add song". That puts it in the *line-up*, which is the list for the next week. Press "Open week 1".
4. Programmers don't answer, so open the same address in a private window, and press "Create an account". Enter ann@example.com, a name and a long password, and press "Join". Copy the code from the mail in the terminal, and press "Join" again.
5. As that listener, press "Like it" beside Minuit.
6. Back in the first window, press "Close now", and then "Close and count". Otherwise the week would close by itself, at midnight in Paris on its last day.

You now see "Advice from week 1". Minuit is under "Play heavily", with the reason "Liked by 1 of the 1 who know it." It's marked "Few answers", since fewer than ten people answered.

Listeners join by themselves, unless share/joining.stet says otherwise. On the Panel screen, programmers can invite and disable them, and admins give out roles. NOTES.md has the finer rules.

## The advice
A song gets the first of these that fits.

| When | Advice |
|-|-|
| Fewer than half of those answering know it, or nobody answered | Give it time |
| More dislike it than like it, and more dislike it than are tired of it | Drop it |
| At least 30% of those who know it are tired of it | Rest it |
| At least 60% of those who know it like it | Play heavily |
| Otherwise | Give it time |

A song is also marked as *fading* when at least one in five of the listeners who liked it last time, and answered again, is now tired of it.

## The playlist
Every song has one place, which is Unplaced, Light rotation, Heavy rotation, Resting or Dropped. A programmer changes it by making a *decision*, on the Playlist screen or the song's page.

A place is proposed when a song's last two closed weeks with at least 10 answers, among those that opened since its last decision, gave the same advice. "Give it time" proposes Light rotation. A song's present place isn't proposed, except for another rest. Nor is anything but Light rotation, if fewer than half knew the song in its latest closed week with answers.

Resting or dropping a song takes it off the line-up. A rested one sits out the next 1 to 12 weeks to open, and then joins the line-up again for a retest.

Until the next week opens, a song's page offers "Undo" for its newest decision. The song gets back its place, its rest and its proposal, and returns to the line-up if the decision took it off.

## Known limits
- Addresses that differ only after a "+" are separate listeners.
- Listeners can see an excerpt's file name.
- "Remove the excerpt" removes whichever one the song has by then. Between two programmers' uploads, the last to arrive is kept, and so it is between one programmer's two tabs.
- Deleting a song also deletes its place, even one that was just given.
- Downloads put an apostrophe before a name that a spreadsheet would misread, such as -M-.
- A very long name can make the Panel screen's table scroll sideways.
- After a colleague's decision and undo, the page may ask for "Accept all" to be pressed again.

## Where secrecy stops
A listener is sent nothing about anyone else's answers. A programmer is sent each week's turnout and, once it has closed, each song's totals and *shifts*. The shifts say how many listeners went from each answer to each other since the song's last week with answers. None of that names anyone, but **a programmer who knows who took part can work out one listener's answers, even in a week that the whole panel answered:**

- **In a small week.** If she alone answers a song, or everyone agrees, the totals are her answer.
- **In the week before it.** If she alone answered a song in both weeks, the shifts show what she said the time before, however many others answered then. That holds for each song that she answers, even one that was last asked about months ago.
- **In the week after it.** If she alone answered last time, the shifts show what she says now, among however many others.
- **By subtraction, with no small week at all.** If everyone but her comes back, the earlier totals less the shifts leave her earlier answer. The same goes for a week's only newcomer.

A programmer can bring these about, by disabling listeners, by closing a week as soon as its turnout reaches one, or by padding it with accounts of their own. Nothing prevents that, and no group is too small to be shown. So what's promised is that programmers get only those counts, and not that the counts hide everyone. src/privacy.tests plays out the last three cases. Whoever has the server's files can read the ballots too, and its log shows which account answered and when, though not what.

## What's proved
`stet prove --thorough` checks that these hold for every input.

- **The advice is right for the totals.** The advice, its reason and the mark for fading follow the rules above, and each percentage is the true share, rounded down. More people not knowing a song can only turn its advice into "Give it time".
- **The totals are right for the ballots.** Each song of a closed week has totals and shifts that are exactly the count of its answers. A week's report and a song's history have just those, and they never change.
- **An answer is its listener's own.** One for a listed song is accepted just while the week is open, and is saved as it was given. Nobody else can give, change or remove it, and it locks when the week closes.
- **A week stays as it opened.** It has 1 to 40 different songs, none of which is dropped or sitting out its rest as it opens. Its questions and its report keep the names that they had then. Only one week is open at a time, and a closed one never reopens.
- **A place is proposed just when the rule above says so.** "Accept" and "Accept all" only succeed if what was shown still stands, and then give those places.
- **A decision gives its song the chosen place, and an undo takes that back.** Saving one decision and then undoing it leaves the song with the place, rest and proposal that it would have had without it. No decision is ever edited, or undone after a week has opened.
- **Only a programmer runs the station.** Nobody else can change the songs or the line-up, open a week or close it early, or make or undo a decision.
- **Answers reach others only as counts.** A listener's questions, history and account don't depend on anyone else's answers, on any total, or on the saved decisions and undos. A programmer's planning, reports, song histories, library and playlist depend on the ballots only through the closed weeks' counts and each week's turnout.

The proofs have these limits:
- They take Stet's word for its store and for who is signed in, and say nothing of a call that panics.
- Those about secrecy cover only the calls in src/privacy.stet. They don't cover timing, such as when the turnout goes up, or code that copies an answer into another table.
- Some assume that the server started empty and has run only proved code. On an older release's data, it checks at the start that closed weeks have their results and that listed songs exist. It doesn't check then that results match the ballots, that answers are for listed songs, or that the next week would open with the right names and no dropped or resting song.

## What's only tested
`stet test --thorough --scripts` runs the tests, which need Chromium and Python. Anything that isn't listed above should be taken as only tested. These are the main things.

- **The whole page is only tested,** including which figure goes where, the wording, the links, the chart, the downloads, and that it tells the server what it had shown. The tests can't play sound, so that was tried by hand.
- **Accounts and roles are only tested.** That includes refusing listeners the programmers' queries, letting only admins give roles, and withdrawing invitations when an admin is disabled or demoted.
- **So is the rest of secrecy.** Tests try every route for what it tells an outsider about an answer, who took part, the line-up or a song's new name.
- **So is much of the line-up:** that a week lists all of it, what "Accept" and "Accept all" do to it, and which rested songs rejoin it and when.
- **So are parts of the playlist:** that each screen is sent a song's true place and decisions, when "Undo" is offered, and that "Decide", "Accept" and "Accept all" do nothing that an undo would miss. Random seasons are compared with a plain model.
- **So are the remaining parts of the server:** that a week closes at midnight in Paris, which spellings of a name match, that a listener's history is complete, each refusal's reason, excerpts, mail, races and crashes.
- **So is opening older data.** Each test/upgrade_*.py script starts the server on what an earlier release saved.

## The code
- share/ has the advice, the counting and the places, as plain functions that the server and the page both use.
- src/ is the server. Start at state.stet, which has the data, rules.stet, which says how it may change, and access.stet, which says who may see and do what. The playlist is in song_decisions.stet, decisions.stet, rests.stet, proposals.stet and playlist.stet. consistency.stet, true_results.stet, privacy.stet and the files that end in _proofs.stet are only for the proofs, and never run.
- site/ is the page, which starts in site/src/app.stet. Its French is in site/catalogs/fr.json, and `stet build` lists any words that are missing there.

The page uses Stet's look, data tables, dialogs, menus, combobox, toasts, tooltips and uploads. It leaves out extra/sortable, since each listener gets the songs in an order of their own, and widgets/tabs, since each section has its own address. The proposals are a list and not a data table, since each is a few sentences with its buttons, and "Accept all" mustn't take in rows on other pages. Stet has no part for charts, so the chart is drawn here.

## Putting it online
Stet's pages are experimental.

For a hosting service, run `stet release --verify --target x86_64-linux-gnu` and then `stet deploy docker`, which adds a Dockerfile and out/backup. Ship everything in out/, and give it these settings. `stet doc DEPLOY BACKUPS` has the rest.
- HOST=0.0.0.0 serves other machines, and PORT is 8080 by default. HOSTS lists the names that people call it by, separated by commas, such as panel.example.com. The server refuses any other, apart from an address or a local name such as localhost.
- STET_BEHIND_PROXY=https says that a proxy in front of it handles TLS. With no proxy, as on a local network, set it to `none`. Passwords and cookies then travel unencrypted.
- DATA is the folder that it saves in, which has to be on a disk that lasts. After the first start, set DATA_THERE=1, so that it won't start empty if that disk is missing. Back it up with `out/backup --from FOLDER --to NEW_FOLDER`, and never with cp. Do that before an upgrade too, since an earlier release may refuse what a later one has saved.
- ADMIN_EMAIL and ADMIN_PASSWORD add an admin. Use an address that's yours, since its mail can reset the password. If no admin can sign in, a new address adds another.
- SMTP is the mail relay's HOST:PORT, and SMTP_LOGIN is user:password@HOST if it needs a login. MAIL_FROM is the sender's address, and SITE_URL is where a mail's links lead.
