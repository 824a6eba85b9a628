# Loved, Unknown or Worn Out

A radio station's listener panel, in French and English. Each week the programmer lists songs, with an excerpt if they like, and listeners say of each that they don't know it, like it, are tired of it or dislike it. When the week closes, the programmer gets advice for each song, and a chart that follows the same listeners from week to week as affection turns into fatigue. When two weeks agree, the Playlist screen proposes a place for the song, and the programmer decides.

    ADMIN_EMAIL=you@example.com ADMIN_PASSWORD=a-long-password stet run --watch

Open http://127.0.0.1:8081, sign in, add some songs and open the first week. To answer as a listener, create an account in a private window. The mail with its code is printed in the terminal. This needs Node 22.15 or later.

Listeners join by themselves, unless share/joining.stet says otherwise. Programmers can invite and disable them. Admins also give roles, and can demote or disable each other, which withdraws every open invitation to be a programmer or an admin. NOTES.md has the rules.

## The advice
A song gets the first of these that fits.

| When | Advice |
|-|-|
| Fewer than half of those answering know it, or nobody answered | Give it time |
| More dislike it than like it, and more dislike it than are tired of it | Drop it |
| At least 30% of those who know it are tired of it | Rest it |
| At least 60% of those who know it like it | Play heavily |
| Otherwise | Give it time |

A song is also marked as *fading* when at least one in five of the listeners who liked it last time, and answered again, is now tired of it.

## The playlist
Every song has one place: Unplaced, Light rotation, Heavy rotation, Resting or Dropped. A programmer's *decision* changes it, on the Playlist screen or the song's page. Nothing else does, apart from "Undo".

A place is proposed when a song's last two closed weeks with at least 10 answers, among those that opened since its last decision, gave the same advice. Its present place isn't proposed, except for another rest. Nor is anything but Light rotation, if fewer than half knew it in its latest closed week with answers. "Accept" only carries out a proposal that still stands.

Resting or dropping a song takes it off the line-up. A rested one sits out 1 to 12 weeks, and then joins the line-up again for a retest.

Until the next week opens, a song's page offers "Undo" for its last decision. The song gets back its place, its rest and its proposal, and returns to the line-up if the decision took it off. The decision stays in the song's list, marked "Undone", and no longer counts.

## Known limits
- Addresses that differ only after a "+" are separate listeners.
- Listeners can see an excerpt's file name.
- "Remove the excerpt" removes whichever one the song has by then. Between two programmers' uploads, the last to arrive is kept, and so it is between one programmer's two tabs.
- Deleting a song also deletes its place, even one that was just given.
- Downloads put an apostrophe before a name that a spreadsheet would misread, such as -M-.
- A very long name can make the Panel screen's table scroll sideways.
- After a colleague's decision and undo, the page may ask for "Accept all" to be pressed again.

## Where secrecy stops
A listener is sent nothing about anyone else's answers. A programmer is sent each week's turnout and, once it has closed, each song's totals and *shifts*. The shifts say how many listeners went from each answer to each other since the song's last week with answers. None of that names anyone, but **a programmer who knows who took part can work out one listener's answers, even in a week that the whole panel answered:**

- **In a small week.** If she alone answers a song, or everyone agrees, the totals are her answer.
- **In the week before it.** If she alone answered a song in both weeks, the shifts show what she said the time before, however many others answered then. That holds for each song that she answers, even one that was last asked about months ago.
- **In the week after it.** If she alone answered last time, the shifts show what she says now, among however many others.
- **By subtraction, with no small week at all.** If everyone but her comes back, the earlier totals less the shifts leave her earlier answer. The same goes for a week's only newcomer.

A programmer can bring these about, by disabling listeners, by closing a week as soon as its turnout reaches one, or by padding it with accounts of their own. Nothing prevents that, and no group is too small to be shown. So what's promised is that programmers get only those counts, and not that the counts hide everyone. src/privacy.tests plays out the last three cases. Whoever has the server's files can read the ballots too, and its log shows which account answered and when, though not what.

## What's proved
**The advice**
- For any totals, the advice is just what the table above says, and the reason given for it is the true one.
- More people not knowing a song can only leave its advice alone or turn it into "give it time". A song is never dropped if half of those who know it like it, or half are tired of it.
- A percentage is the true share, rounded down, so it never contradicts the reason beside it.
- A song counts as fading just when the rule above says so.

**From the ballots to the programmer**
- Each song of a closed week has a saved result. Each of its totals is the number of ballots with that answer. Each shift is the number of listeners who gave the one answer and then the other, since the song's last week with answers.
- So a song that fewer than half of its ballots know gets more time, and only a ballot that says "dislike" counts as disliking it.
- A week's report and a song's history have just those saved results, and an open week has no report. A song's latest advice is worked out from its last result with answers.
- A listener's answer for a listed song is accepted while the week is open, and at no other time. It's saved as it was given, changes no other answer, and is the one that's sent back with that week's question.

**Weeks and their names**
- When "Open week 1" succeeds, it has opened that week and no other, with the names that its songs have then. That its list is the whole line-up is only tested.
- Each question, and each row of a report, has the name that its own song had when that week opened.

**The playlist**
- The server proposes a place just when the rule above says so, and gives the two weeks' saved totals with it. So nothing but Light rotation is proposed for a song that fewer than half knew in its latest closed week with answers.
- A programmer's decision on a song is accepted unless there has been another, or an undo, since it was shown. It gives that song the chosen place and changes no other's. It takes the song off the line-up if it's rested or dropped, and leaves the line-up alone otherwise. A rest sits out the chosen number of weeks, or 4.
- "Accept" succeeds just when its song still has the proposal that was shown, on the same weeks, has had no decision or undo since, and no week is past its deadline and waiting to be counted. It then makes one decision, which gives that song the proposed place, with 4 weeks for a rest. So it never rests, drops or plays heavily a song that fewer than half knew in its latest closed week with answers. A refusal changes nothing. What it does to the line-up is only tested.
- "Accept all" succeeds just when the proposals are those that were shown, and no week is waiting to be counted. Each of those songs then has its proposed place, with 4 weeks for a rest, and no other song gets a decision. That the songs put in rotation stay on the line-up is only tested.
- After an undo, a song has just the place, rest and proposal that it would have had without that decision, even if a week has closed in between. It's back on the line-up if the decision took it off. This is proved of the step that saves a decision, followed by an undo. That "Decide", "Accept" and "Accept all" each take that step once, and do nothing else that an undo would miss, is only tested.
- An undo is refused if a week has opened since the decision, or there has been a decision or an undo on that song since it was shown. Otherwise a song's newest decision can be undone once, unless an earlier release saved it, or it took the song off a line-up that's now full.
- An undo changes no week, answer or total, and nothing about another song. It only takes a song off the line-up if that song is now dropped or sitting out its rest.
- Opening a week changes no place. The step that adds retests to the line-up adds only due songs, and leaves none waiting while there's room. Which songs are due, and their order, are only tested.

**Secrecy**
- What a listener is sent doesn't depend on anyone else's answers, on any total, or on the saved decisions and undos. That covers their questions, history, account and reminder setting, whether they may hear an excerpt, and why an answer is refused.
- Decisions and undos also change the line-up, and **that the line-up is hidden from listeners is only tested.** Once its week opens, they can see which songs have gone.
- A programmer's planning, reports, song histories, library and playlist depend on the ballots only through the saved results and each week's turnout.
- Only three functions can look inside a ballot: the count at closing, the store's rules, and one that opens only the given user's. Only "Close now" or the deadline can start the count, so no other code can count an open week.

**No change to the data, including any that's added later, can:**
- give, change or remove an answer for someone else, or as a programmer or a visitor
- save an answer for a song that isn't on that week's list
- touch an answer once its week has closed or its deadline has passed
- open or change a week for anyone but a programmer, apart from closing it once its deadline has passed
- reopen a closed week, change a week's list or the names on it, or open a week before the one before it has closed
- give a week no songs, more than 40 or the same one twice, or grow the line-up past 40
- count a week except as it closes, save a result that isn't the count of its ballots, or change or remove one
- change the songs or the line-up for anyone but a programmer, or remove a song that's on a list
- give a song a new or changed name that matches another song's. Which spellings match is only tested
- make a decision for anyone but a programmer, edit one, or remove one except with its song
- undo a decision for anyone but a programmer, or after a week has opened since, undo any but a song's newest, or remove an undo except with its song
- open a week with a song that's dropped, or still sitting out its rest
- set someone else's reminders or, for anyone but a programmer, their name

### Where the proofs stop
- They take Stet's word for its store and for who is signed in. They say nothing of a call that panics, or of the page, beyond the functions in share/ that it calls.
- The playlist's proofs are about what's saved. That each screen is sent a song's true place and rest is only tested. So is that the page tells the server what it had shown. The page may also stop a first press itself, if the screen has changed.
- The secrecy proofs, in src/privacy.stet, cover only the calls that are listed above, so a new one needs its own. They don't cover timing, such as when the turnout goes up, or code that copies an answer or a total into another table.
- Six things are only proved of a server that started empty and has run nothing but proved code. In data from an older release, two of them are checked at the start: that every closed week has its results, and that listed songs exist. The other four aren't checked then: that results match the ballots, that answers are for listed songs, that a week opens with its songs' present names, and that it has no song that's dropped or sitting out its rest.
- The rules under "No change to the data" are also checked on each change as the server runs, except that results match the ballots.

## What's only tested
- That no route at all, including one that's added later, tells an outsider what a listener answered, who took part, or, for a listener, the totals, a decision, an undo, the next line-up or a song's new name before a week asks about it. Those tests compare two runs in which a programmer's counts are the same, so they say nothing of what the counts give away.
- That listeners are refused the programmers' calls, and that only admins give roles.
- That no invitation that was open when an admin was disabled or demoted makes a programmer or an admin. src/invitations.tests runs random steps against a plain model.
- That every tab and link leads to its screen. src/navigation.tests follows them all, as a visitor and in each role.
- That a song ends up with the file that was chosen last, and that a page plays an excerpt's replacement.
- That a listener's history has all of their answers, and that the library puts each song's advice beside that song.
- Which names are shown in a listener's history, on a song's page and in the open week's list.
- That the next week can be opened, and that a late "Open" gets its reason and sends no reminder.
- That a song is due from its return week until it's retested, that due songs join as a week opens and in the right order, and that a song can be added by hand once its place allows. src/playlist_model.tests also runs random seasons against a plain model.
- That no other programmer's call makes or undoes a decision, when "Undo" is offered, the lists of placed songs and of a song's decisions, their dates, and each refusal's reason.
- That data from earlier releases still opens. The four test/upgrade*.py scripts start the server on some, and one checks that its decisions can't be undone.
- That a week is closed and counted when its deadline comes, and that the deadline is midnight in Paris.
- Accounts, excerpts, mail, races, crashes and lost replies.
- Everything on the page, including the wording of the reasons, which figure goes where, how long names wrap, the chart and the downloads. The tests can't play sound or slow a link down, so those were tried by hand in Chromium.

`stet prove --thorough` checks the proofs, and `stet test --thorough --scripts` runs the tests, which need Chromium and Python.

## The code
- share/ has the advice and the counting, as plain functions, and the places.
- src/ is the server. Start at state.stet, which has the data, rules.stet, which says how it may change, and access.stet, which says who may see what. consistency.stet, true_results.stet, privacy.stet and undo_proofs.stet state what's proved about the rows and the replies, and never run. The playlist is in decisions.stet, rests.stet, proposals.stet and playlist.stet.
- site/ is the page, which starts in site/src/app.stet. Its French is in site/catalogs/fr.json, and `stet build` lists any words that are missing there.

The page uses Stet's look, data tables, dialogs, menus, combobox, toasts, tooltips and uploads. It leaves out extra/sortable, since each listener gets the songs in an order of their own, and widgets/tabs, since each section has its own address. The proposals are a list and not a data table, since each is a few sentences with its buttons, and "Accept all" mustn't take in rows on other pages. Stet has no part for charts, so the chart is drawn here.

## Putting it online
Stet's pages are experimental.

For a hosting service, run `stet release --verify --target x86_64-linux-gnu` and then `stet deploy docker`, which adds a Dockerfile and out/backup. Ship everything in out/, and give it these settings. `stet doc DEPLOY BACKUPS` has the rest.
- HOST=0.0.0.0 serves other machines, and PORT is 8080 by default. HOSTS lists the names that people call it by, separated by commas, such as panel.example.com. The server refuses any other, apart from an address or a local name such as localhost.
- STET_BEHIND_PROXY=https says that a proxy in front of it handles TLS. With no proxy, as on a local network, set it to `none`. Passwords and cookies then travel unencrypted.
- DATA is the folder that it saves in, which has to be on a disk that lasts. After the first start, set DATA_THERE=1, so that it won't start empty if that disk is missing. Back it up with `out/backup --from FOLDER --to NEW_FOLDER`, and never with cp.
- ADMIN_EMAIL and ADMIN_PASSWORD add an admin. Use an address that's yours, since its mail can reset the password. If no admin can sign in, a new address adds another.
- SMTP is the mail relay's HOST:PORT, and SMTP_LOGIN is user:password@HOST if it needs a login. MAIL_FROM is the sender's address, and SITE_URL is where a mail's links lead.
