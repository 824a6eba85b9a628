# Notes

## Open questions
- **Should an admin be able to raise the role of a listener's invitation that was open when another admin was disabled or demoted?** Listeners' invitations stay, but none that was open then may make a programmer or an admin. So that's refused for now, and the admin is told to invite them again, which sends a new link.

## Rules that always hold
Who may do what:
- A **visitor** can join or sign in, and sees nothing else.
- A **listener** answers the open week's songs, and sees their own answers. They never see anyone else's, nor any total, advice, place, proposal, decision or undo, nor a song that hasn't been put to the panel.
- A **programmer** keeps the songs, opens and closes weeks, reads the totals and the advice, decides each song's place or undoes that, and invites or disables listeners. They don't answer. They get counts and no names, and while a week is open, only its turnout.
- An **admin** is a programmer who also gives out roles.
- No invitation that was open when an admin who had joined was disabled or demoted can make anyone a programmer or an admin.
- Every tab and link that someone is shown leads to its screen, whatever their role.

Songs:
- No new or changed name matches another song's.
- Data that an earlier release saved still opens, with every song, answer and total as it was.

Answers:
- Nobody can give, change or take back an answer for someone else.
- A listener has at most one answer for a song in a week, and only for a song on that week's list.
- Answers lock when the week closes, whether its deadline passes or a programmer closes it early.
- A week is counted as it closes, and each of its songs then has totals and shifts that are exactly those of its ballots.
- A closed week never reopens, and its totals never change.
- A week's list has 1 to 40 different songs. It doesn't change once it has opened, and only one week is open at a time.
- Once a week has opened, nothing changes the names on its list. Its questions, its report and its download have each title and artist as they were then. A week that was saved before names were kept has those that its songs had at the upgrade.

Advice:
- A song known to fewer than half of those answering is always given more time.
- People who don't know a song never count as disliking it. More of them can only turn the advice into "more time".
- The other thresholds are those in README.md's table.
- A change from one week to another is only counted among the listeners who answered in both.

The playlist:
- Every song has one place, which is that of its last decision, or Unplaced if it has none. Only a programmer's decision or undo changes it. Here and below, a song's *last decision* leaves out those that were undone.
- A decision is never edited, and is only removed when its song is deleted.
- After an undo, a song has just the proposal that it would have had without that decision.
- An undo changes no week's list, totals or advice.
- No week opens with a song that's dropped, or still sitting out its rest.
- Weeks go on counting toward a proposal however old they are, since a proposal shows their numbers.
- Nothing but Light rotation is proposed for a song that fewer than half knew in its latest closed week with answers, however few those were.
- "Accept" only ever carries out a proposal that still stands, so it never rests, drops or plays heavily a song that fewer than half knew in its latest closed week with answers.

## Other rules that a user would notice
- Anyone may join with an email address that's theirs, so one person with two addresses has two voices.
- A listener can be disabled but not erased. A disabled account's answers still count.
- Disabling or demoting an admin who has joined withdraws every open invitation to be a programmer or an admin, whoever sent it, even one that has expired or is disabled. That also goes for demoting an admin who is already disabled. Whoever did it is shown those addresses, and can invite them again. Listeners' invitations stay, as do the roles of people who have accepted. Nothing is withdrawn for an admin whom an earlier release disabled or demoted.
- No count is held back, however small its group, so listeners are told that their answers could sometimes be worked out. README.md says how.
- The line-up holds up to 40 songs. It carries over to the next week until a programmer changes it, apart from the songs that join it for a retest. No week opens by itself.
- A week closes at midnight in Paris at the end of its last day, which is at most 28 days ahead. That day can be moved until the week closes.
- Weeks are numbered from 1 as they open, and not by the calendar. "Open week 1" opens only that week. If it isn't the next by the time the request arrives, that's refused with the reason, changes nothing and sends no reminder.
- A week's turnout is how many listeners have answered something. When that's more than are now on the panel, the panel's size is left out.
- Each answer counts as soon as it's given. Someone who skips a song isn't among those answering it.
- A song's latest advice, and the week that it's compared with, come from the last week in which anyone answered for it.
- Advice from fewer than 10 answers is marked "Few answers", but is still given. The chart, the tables of figures and the download show the counts instead.
- Percentages are rounded down, so that none seems to reach a threshold that it has missed.
- A song's chart has its last 8 weeks with answers, and the shifts of any week can be written out under it. A listener's history shows their last 10 answers for each song.
- Two songs' names match if their titles and their artists do. Case is ignored, ' ’ ‘ and ʼ are one character, and any run of white space is one space. Accents matter, and names are shown as typed.
- Songs that were saved before they counted as matching stay separate, and work like any others. One can only be renamed to a name that matches no other song, so not just to another case. Saving its name unchanged is accepted, and does nothing.
- A song can always be renamed, which shows in the library, the line-up and the weeks that open later. Its shifts and its advice carry on. It can't be deleted once it's been on a week's list.
- A song's page goes by its present name, and a listener's history by the last name under which they answered it. Both say "asked as …" for each week that they show that had another name, however slightly it differs.
- An excerpt is a recording of up to 5 MB, and can be replaced at any time. Once that has reached a page, its next play is the new recording, and one that was playing stops. A listener can hear it once its song has been on a week's list.
- Choosing a file for a song cancels any earlier one that the tab is still sending for it, or that failed, so the song ends up with the one that was chosen last. An earlier one that had nearly all gone may be saved first. An upload that can still be saved stays on its song's page, with its "Cancel".
- A listener who asks for reminders gets one mail when a week opens. If it's held up until that week is over, it isn't sent. Mail is in both French and English.
- A listener who becomes a programmer can't answer any more, and the answers that they gave still count.
- A closed week downloads as a CSV file of counts, with semicolons where the decimal mark is a comma.
- A programmer can give any song any place, including Unplaced. Choosing its present place again is a decision too, and declines a proposal. For a resting song, that starts a new rest. A song's page lists its decisions from the newest, each with its place, its date in Paris, the week that was next to open, and a rest's length. One that was undone stays in the list, marked "Undone".
- A decision or an undo is refused if someone has decided on that song, or undone its decision, since it was shown, even if its place is the same.
- A song's page offers any programmer "Undo" for its newest decision, until the next week opens. It goes back one step, so there's then no "Undo" until the song's next decision. Those of "Accept all" are undone one song at a time, and those that were saved before there was an "Undo" can't be undone.
- An undo gives the song the place that it had just before, with the same date of decision. A rest keeps its return week, and is sitting out, due or retested as it was.
- If the decision took the song off the line-up, its undo puts it back, and is refused while the line-up is full. An undo that leaves a song dropped, or sitting out its rest, takes it off the line-up if it was added in between. No other undo changes the line-up.
- Resting or dropping a song takes it off the line-up, though an open week still asks about it and counts it. No other decision changes the line-up. Adding a dropped song to it is refused with the reason.
- A rest sits out the next 1 to 12 weeks to open, or 4 if no length is chosen. The week after those is its *return week*. Until that's next to open, adding the song to the line-up is refused, naming that week. From then it's *due for a retest*, until a week that lists it opens. It stays Resting until the next decision, which ends the rest or starts it afresh.
- Just after each week opens, due songs join the line-up while there's room: earliest return week first, and then longest in the library. The others wait for the next opening, or can be added by hand. One that's taken off before its retest is still due, so it joins again.
- A week *counts* for a song if it has closed, has at least 10 answers for that song, and opened after the song's last decision. When the last two that count gave the same advice, the matching place is proposed, with both weeks' reasons. "Give it time" matches Light rotation. A song's present place isn't proposed, except for another rest.
- "Accept" and "Accept all" rest a song for 4 weeks. "Accept all" makes every decision or none. It's refused if the proposals aren't those that were shown, or one now rests on other weeks. The server doesn't refuse it because a song was renamed, or because a proposal went and an undo brought it back, though the page may then ask for a second press.
- "Accept" is also refused, with the reason, unless its song still has the proposal that was shown, on the same weeks. Other songs' proposals don't matter to it. "Decide" and "Decide otherwise" need no proposal.
- "Accept" and "Accept all" are refused in the moment between a week's deadline and its count.
- The playlist downloads as a CSV file like a week's. Each song that isn't Unplaced has a row, with its present title and artist, its place, the date of its last decision and, if it's Resting, its return week, even once that has passed.
