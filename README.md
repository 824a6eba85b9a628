# Loved, Unknown or Worn Out

A radio station's listener panel, in French and English. Each week the programmer lists songs, with an excerpt if they like, and listeners say of each that they don't know it, like it, are tired of it or dislike it. When the week closes, the programmer gets advice for each song, and a chart that follows the same listeners from week to week as affection turns into fatigue.

    ADMIN_EMAIL=you@example.com ADMIN_PASSWORD=a-long-password stet run --watch

Open http://127.0.0.1:8081, sign in, add some songs and open the first week. To answer as a listener, create an account in a private window. The mail with its code is printed in the terminal. This needs Node 22.15 or later.

Listeners join by themselves, unless share/joining.stet says otherwise. Programmers can invite and disable them. Admins also give roles, and can demote or disable each other. NOTES.md has the rules, and the questions that the brief left open.

## The advice
A song gets the first of these that fits.

| When | Advice |
|-|-|
| Fewer than half of those answering know it, or nobody answered | Give it time |
| More dislike it than like it, and more dislike it than are tired of it | Drop it |
| At least 30% of those who know it are tired of it | Rest it |
| At least 60% of those who know it like it | Play heavily |
| Otherwise | Give it time |

A song is also marked as *fading* when at least one in five of the listeners who liked it last time, and answered again, is now tired of it.

## What's proved
- For any totals, the advice is just what that table says. More people not knowing a song can only leave its advice alone or turn it into "give it time". A song is never dropped if half of those who know it like it, or half are tired of it.
- Given a song's answers, each total counts just its own kind, so "don't know" is never added to "dislike". Given two weeks' answers, each shift counts just the listeners who gave the one answer and then the other. Gathering those answers from the ballots is only tested.
- No change to the data, including any that's added later, can do one of these:
  - give, change or remove an answer for someone else, or as a programmer
  - touch an answer once its week has closed or its deadline has passed
  - reopen a closed week, change a week's list, or open a week before the one before it has closed
  - change or remove totals that have been saved
  - change the songs or the line-up for anyone but a programmer

The compiler also checks that only three functions can look inside a ballot: the count at closing, the store's rules, and one that's proved to open only the given user's.

## What's only tested
- That nobody can tell what another listener answered from anything that the server sends, apart from what the totals tell a programmer. That test can't make working calls to upload an excerpt, set a password or move a deadline, none of which reads a ballot. Whoever has the server's files can read the ballots.
- The other rules in src/rules.stet, which are also checked on every change, such as that only a programmer opens a week.
- Deadlines in Paris time, the "fading" mark, excerpts, mail, races, crashes and lost replies.
- Everything on the page, including its figures, reasons and chart. The tests can't play sound, so that was tried by hand in Chromium.

`stet prove --thorough` checks the proofs, and `stet test --thorough --scripts` runs the tests, which need Chromium and Python.

## The code
- share/ has the advice and the counting, as plain functions.
- src/ is the server. Start at state.stet, which has the data, rules.stet, which says how it may change, and access.stet, which says who may see what.
- site/ is the page, which starts in site/src/app.stet. Its French is in site/catalogs/fr.json, and `stet build` lists any words that are missing there.

The page uses Stet's look, data tables, dialogs, menus, combobox, toasts, tooltips and uploads. It leaves out extra/sortable, since each listener gets the songs in an order of their own, and widgets/tabs, since each section has its own address. Stet has no part for charts, so the chart is drawn here.

## Putting it online
Stet's pages are experimental.

For a hosting service, run `stet release --verify --target x86_64-linux-gnu` and then `stet deploy docker`, which adds a Dockerfile and out/backup. Ship everything in out/, and give it these settings. `stet doc DEPLOY BACKUPS` has the rest.
- HOST=0.0.0.0 serves other machines, and PORT is 8080 by default. HOSTS lists the names that people call it by, separated by commas, such as panel.example.com. The server refuses any other, apart from an address or a local name such as localhost.
- STET_BEHIND_PROXY=https says that a proxy in front of it handles TLS. With no proxy, as on a local network, set it to `none`. Passwords and cookies then travel unencrypted.
- DATA is the folder that it saves in, which has to be on a disk that lasts. After the first start, set DATA_THERE=1, so that it won't start empty if that disk is missing. Back it up with `out/backup --from FOLDER --to NEW_FOLDER`, and never with cp.
- ADMIN_EMAIL and ADMIN_PASSWORD add an admin. Use an address that's yours, since its mail can reset the password. If no admin can sign in, a new address adds another.
- SMTP is the mail relay's HOST:PORT, and SMTP_LOGIN is user:password@HOST if it needs a login. MAIL_FROM is the sender's address, and SITE_URL is where a mail's links lead.
