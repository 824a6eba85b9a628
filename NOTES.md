# Notes

## Rules that always hold
Who may do what:
- A **visitor** can join or sign in, and sees nothing else.
- A **listener** answers the open week's songs, and sees their own answers. They never see anyone else's, nor any total, advice, place, proposal, decision or undo, nor a song that hasn't been put to the panel.
- A **programmer** keeps the songs, opens and closes weeks, reads the totals and the advice, decides each song's place or undoes that, and invites or disables listeners. They don't answer. They get counts and no names, and while a week is open, only its turnout.
- An **admin** is a programmer who also gives out roles.
- No invitation that was open when an admin who had joined was disabled or demoted can make anyone a programmer or an admin.
- Every tab and link that someone is shown leads to its screen, whatever their role.

Songs and saved data:
- No new or changed name matches another song's.
- Data that an earlier release saved still opens, with every song, answer and total as it was.

Weeks and answers:
- Only one week is open at a time, and its list has 1 to 40 different songs.
- Once a week has opened, neither its list nor the names on it change. Its questions, its report and its download have each title and artist as they were then.
- Nobody can give, change or take back an answer for someone else.
- A listener has at most one answer for a song in a week, and only for a song on that week's list.
- Answers lock when the week closes, whether its deadline passes or a programmer closes it early.
- A week is counted as it closes, and each of its songs then has totals and shifts that are exactly those of its ballots. It never reopens, and its totals never change.

Advice:
- A song known to fewer than half of those answering is always given more time.
- People who don't know a song never count as disliking it. More of them can only turn the advice into "more time".
- A change from one week to another is only counted among the listeners who answered in both.

The playlist:
- Every song has one place, which is that of its *last decision*, or Unplaced if it has none. That's the last one that hasn't been undone. Only a programmer's decision or undo changes a place.
- A decision is never edited, and is only removed when its song is deleted.
- After an undo, a song has just the place, the date of decision, the rest and the proposal that it would have had without that decision. No week's list, totals or advice change.
- No week opens with a song that's dropped, or still sitting out its rest.
- Nothing but Light rotation is proposed for a song that fewer than half knew in its latest closed week with answers, however few those were. "Accept" and "Accept all" only carry out proposals that still stand, so they never rest, drop or play heavily such a song.

## Other rules that a user would notice
README.md gives the rules for the advice, for proposals and for secrecy.

People:
- Anyone may join with an email address that's theirs, so one person with two addresses has two voices.
- A listener can be disabled but not erased. Their answers still count once they're disabled, or have become a programmer.
- Disabling or demoting an admin who has joined, even one who is already disabled, withdraws every open invitation to be a programmer or an admin, whoever sent it, and even if it has expired or is disabled. Whoever did it is shown those addresses, and can invite them again. A listener's invitation outlasts the admin, but then gets a higher role only by being sent again, with a new link.
- A listener who asks for reminders gets one mail when a week opens. If it's held up until that week is over, it isn't sent. Mail is in both French and English.

Songs:
- Two songs' names match if their titles and their artists do. Case is ignored, ' ’ ‘ and ʼ are one character, and any run of white space is one space. Accents matter, and names are shown as typed, less any white space at either end.
- Songs that were saved before they counted as matching stay separate. One can only be renamed to a name that matches no other song, so not just to another case. Saving its name unchanged is accepted, and does nothing.
- A song can always be renamed, and keeps its history. The new name shows in the library, the line-up and the weeks that open later. A week that was saved before names were kept has those that its songs had at the upgrade.
- A song's page goes by its present name, and a listener's history by the last name under which they answered it. Both say "asked as …" for each week that they show that had another name, however slightly it differs.
- A song can't be deleted once it's been on a week's list.
- An excerpt is a recording of up to 5 MB, and can be replaced at any time. Once that has reached a page, its next play is the new recording, and one that was playing stops. A listener can hear it once its song has been on a week's list.
- Choosing a file for a song cancels any earlier one that the tab is still sending for it, or that failed, so the song ends up with the one that was chosen last. An earlier one that had nearly all gone may be saved first. An upload that can still be saved stays on its song's page, with its "Cancel".

Weeks:
- The line-up holds up to 40 songs. It carries over to the next week until a programmer changes it, apart from the songs that join it for a retest. No week opens by itself.
- Weeks are numbered from 1 as they open, and not by the calendar. "Open week 1" opens only that week. If it isn't the next by the time the request arrives, that's refused with the reason, changes nothing and sends no reminder.
- A week closes at midnight in Paris at the end of its last day, which is at most 28 days ahead. That day can be moved until the week closes.
- Each answer counts as soon as it's given. Someone who skips a song isn't among those answering it.
- A week's turnout is how many listeners have answered something. When that's more than are now on the panel, the panel's size is left out.

Figures:
- A song's latest advice, and the week that it's compared with, come from the last week in which anyone answered for it.
- Advice from fewer than 10 answers is marked "Few answers", but is still given. The chart, the tables of figures and the download show the counts instead.
- Percentages are rounded down, so that none seems to reach a threshold that it has missed.
- A song's chart has its last 8 weeks with answers, and the shifts of any week can be written out under it. A listener's history shows their last 10 answers for each song.
- A closed week downloads as a CSV file of counts, with semicolons where the decimal mark is a comma, and so does the playlist. There each song that isn't Unplaced has a row, with its present title and artist, its place, the date of its last decision and, if it's Resting, its return week, even once that has passed.

The playlist:
- A programmer can give any song any place, including Unplaced, with or without a proposal. Choosing its present place again is a decision too, and declines a proposal. A decision or an undo is refused if someone has decided on that song, or undone its decision, since it was shown, even if its place is the same.
- A song's page lists its decisions from the newest, each with its place, its date in Paris, the week that was next to open, and a rest's length. One that was undone stays in the list, marked "Undone".
- An open week still asks about a song that's rested or dropped meanwhile, and counts it. No other decision changes the line-up. Adding a dropped song to it is refused with the reason.
- A rest lasts 4 weeks if no length is chosen, as with "Accept" and "Accept all". The week after those that it sits out is its *return week*. Until that's next to open, adding the song to the line-up is refused, naming that week. From then it's *due for a retest*, until a week that lists it opens. It stays Resting until the next decision, which ends the rest or starts it afresh.
- Just after each week opens, due songs join the line-up while there's room: earliest return week first, and then longest in the library. The others wait for the next opening, or can be added by hand. One that's taken off before its retest is still due, so it joins again.
- Weeks go on counting toward a proposal however old they are, since it's shown with their numbers and their reasons.
- "Accept" is refused, with the reason, unless its song still has the proposal that was shown, on the same weeks. "Accept all" asks that of the whole list, with none added or gone, and makes every decision or none. It doesn't mind a new name, or a proposal that went and was brought back by an undo. Both are refused in the moment between a week's deadline and its count.
- Any programmer can undo a song's newest decision, unless it was saved before there was an "Undo". An undo goes back one step, for one song, even after "Accept all", so there's then no "Undo" until that song's next decision. It's refused if the line-up has no room for a song that it would put back. If it leaves a song dropped, or sitting out its rest, it takes it off the line-up. It changes the line-up in no other way.
