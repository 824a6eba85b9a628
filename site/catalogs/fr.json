{
  "deps/extra/data_table/data_table.Say.table_ascending: {column}, ascending": "{column}, ordre croissant",
  "deps/extra/data_table/data_table.Say.table_blank: (blank)": "(vide)",
  "deps/extra/data_table/data_table.Say.table_clear_filters: Clear filters": "Effacer les filtres",
  "deps/extra/data_table/data_table.Say.table_clear_selection: Clear selection": "Annuler la sélection",
  "deps/extra/data_table/data_table.Say.table_columns: Columns": "Colonnes",
  "deps/extra/data_table/data_table.Say.table_descending: {column}, descending": "{column}, ordre décroissant",
  "deps/extra/data_table/data_table.Say.table_filter: Filter by {column}": "Filtrer par {column}",
  "deps/extra/data_table/data_table.Say.table_filter_in_use: Filter by {column} ({count, number})": "Filtrer par {column} ({count, number})",
  "deps/extra/data_table/data_table.Say.table_loading: Loading…": "Chargement…",
  "deps/extra/data_table/data_table.Say.table_no: No": "Non",
  "deps/extra/data_table/data_table.Say.table_no_matches: No results": "Aucun résultat",
  "deps/extra/data_table/data_table.Say.table_no_matches_hint: Try other words, or fewer filters.": "Essayez d’autres mots, ou moins de filtres.",
  "deps/extra/data_table/data_table.Say.table_no_rows: Nothing here yet": "Rien pour l’instant",
  "deps/extra/data_table/data_table.Say.table_number: {n, number}": "{n, number}",
  "deps/extra/data_table/data_table.Say.table_page_size: Rows per page": "Lignes par page",
  "deps/extra/data_table/data_table.Say.table_reset: Reset": "Réinitialiser",
  "deps/extra/data_table/data_table.Say.table_resize: Resize {column}": "Redimensionner {column}",
  "deps/extra/data_table/data_table.Say.table_search: Search": "Rechercher",
  "deps/extra/data_table/data_table.Say.table_select_all: Select all {total, number}": "Tout sélectionner ({total, number})",
  "deps/extra/data_table/data_table.Say.table_select_page: Select all rows shown": "Sélectionner les lignes affichées",
  "deps/extra/data_table/data_table.Say.table_select_row: Select {row}": "Sélectionner {row}",
  "deps/extra/data_table/data_table.Say.table_selected: {count, number} of {total, number} selected": "Sélection : {count, number} sur {total, number}",
  "deps/extra/data_table/data_table.Say.table_showing: {first, number}–{last, number} of {total, number}": "{first, number}–{last, number} sur {total, number}",
  "deps/extra/data_table/data_table.Say.table_sort: Sort by": "Trier par",
  "deps/extra/data_table/data_table.Say.table_sort_rank: {column}, sort {rank, number}": "{column}, tri {rank, number}",
  "deps/extra/data_table/data_table.Say.table_unsorted: Default order": "Ordre par défaut",
  "deps/extra/data_table/data_table.Say.table_yes: Yes": "Oui",
  "deps/extra/data_table/pagination.Say.pagination_next: Next page": "Page suivante",
  "deps/extra/data_table/pagination.Say.pagination_number: {page, number}": "{page, number}",
  "deps/extra/data_table/pagination.Say.pagination_page: Page {page, number}": "Page {page, number}",
  "deps/extra/data_table/pagination.Say.pagination_pages: Pages": "Pages",
  "deps/extra/data_table/pagination.Say.pagination_previous: Previous page": "Page précédente",
  "document: Loved, Unknown or Worn Out": "Aimé, inconnu ou usé",
  "site/src/account_screen.Say.account: Your account": "Votre compte",
  "site/src/account_screen.Say.change: Change password": "Changer le mot de passe",
  "site/src/account_screen.Say.changed: Your password has been changed.": "Votre mot de passe a été changé.",
  "site/src/account_screen.Say.current: Current password": "Mot de passe actuel",
  "site/src/account_screen.Say.new: New password": "Nouveau mot de passe",
  "site/src/advice_labels.Say.drop: Drop it": "Retirer",
  "site/src/advice_labels.Say.fading: Fading": "S’essouffle",
  "site/src/advice_labels.Say.fading_tip: At least one in five of its returning fans has grown tired of it.": "Au moins un de ses fans réinterrogés sur cinq s’en est lassé.",
  "site/src/advice_labels.Say.more_time: Give it time": "Laisser du temps",
  "site/src/advice_labels.Say.play_heavily: Play heavily": "Forte rotation",
  "site/src/advice_labels.Say.rest: Rest it": "Mettre au repos",
  "site/src/answer_labels.Say.dislike: Dislike it": "Je n’aime pas",
  "site/src/answer_labels.Say.like: Like it": "J’aime",
  "site/src/answer_labels.Say.tired: Tired of it": "Trop entendu",
  "site/src/answer_labels.Say.unknown: Don't know it": "Je ne connais pas",
  "site/src/answering_screen.Say.choice: {answer}: {title}": "{answer} : {title}",
  "site/src/answering_screen.Say.clear: Clear my answer": "Effacer ma réponse",
  "site/src/answering_screen.Say.closed: This week has closed": "Cette semaine est close",
  "site/src/answering_screen.Say.closed_detail: Your answers are locked. The next songs will be here when the next week opens.": "Vos réponses sont verrouillées. Les prochains titres seront ici à l’ouverture de la semaine suivante.",
  "site/src/answering_screen.Say.how: Each answer is saved as you give it. The station sees counts, with no names, though it could sometimes work out your answers from them.": "Chaque réponse est enregistrée aussitôt. La radio voit des chiffres, sans aucun nom, mais pourrait parfois en déduire vos réponses.",
  "site/src/answering_screen.Say.known: If you know it": "Si vous connaissez",
  "site/src/answering_screen.Say.not_yet: The first songs are on their way": "Les premiers titres arrivent",
  "site/src/answering_screen.Say.not_yet_detail: They'll be here as soon as the station opens its first week.": "Ils seront ici dès que la radio ouvrira sa première semaine.",
  "site/src/answering_screen.Say.progress: {done} of {total} answered": "Réponses : {done} sur {total}",
  "site/src/answering_screen.Say.question: Do you know these songs?": "Connaissez‑vous ces titres ?",
  "site/src/answering_screen.Say.skipped: Not answered": "Sans réponse",
  "site/src/answering_screen.Say.thanks: That's all of them. Thank you! You can change your mind until the week closes.": "C’est tout, merci ! Vous pouvez changer d’avis jusqu’à la clôture.",
  "site/src/answering_screen.Say.this_week: This week": "Cette semaine",
  "site/src/app.Say.go_home: Go to the first page": "Retour à l’accueil",
  "site/src/decision_dialog.Say.cancel: Cancel": "Annuler",
  "site/src/decision_dialog.Say.decide: Decide its place": "Décider de sa place",
  "site/src/decision_dialog.Say.declining: Choosing its present place again is a decision too, and declines any proposal.": "Choisir de nouveau sa place actuelle est aussi une décision, qui écarte toute proposition.",
  "site/src/decision_dialog.Say.present: its present place": "sa place actuelle",
  "site/src/decision_dialog.Say.rest_length: Weeks to sit out, from 1 to {max}": "Semaines de repos, de 1 à {max}",
  "site/src/decision_dialog.Say.save: Save the decision": "Enregistrer la décision",
  "site/src/decision_dialog.Say.takes_off: This takes it off the line-up. A week that's open still asks about it.": "Le titre sort alors de la sélection. Il reste en test dans une semaine déjà ouverte.",
  "site/src/excerpt_editor.Say.add: Add an excerpt": "Ajouter un extrait",
  "site/src/excerpt_editor.Say.ask_to_remove: Remove the excerpt? Listeners will only have the title to go by.": "Supprimer l’extrait ? Les auditeurs n’auront plus que le nom du titre.",
  "site/src/excerpt_editor.Say.remove: Remove": "Supprimer",
  "site/src/excerpt_editor.Say.remove_excerpt: Remove the excerpt": "Supprimer l’extrait",
  "site/src/excerpt_editor.Say.why: Add ten seconds or so of the chorus, so that listeners can recognize the song. It can be up to 5 MB.": "Ajoutez une dizaine de secondes du refrain, pour que les auditeurs reconnaissent le titre. 5 Mo au plus.",
  "site/src/excerpt_player.Say.cannot_play: That excerpt couldn't be played.": "Impossible de lire cet extrait.",
  "site/src/excerpt_player.Say.listen: Listen to {title}": "Écouter {title}",
  "site/src/excerpt_player.Say.stop: Stop {title}": "Arrêter {title}",
  "site/src/figures_table.Say.about: “Know it” is a share of those who answered, and the tick on a bar marks half of them. The three opinions are shares of those who know the song, in italics if too few do. “Fans now tired” follows the listeners who liked it last time and answered again.": "« Connu » est une part des répondants, et le trait sur la barre en marque la moitié. Les trois avis sont des parts de ceux qui connaissent le titre, en italique s’ils sont trop peu. « Fans lassés » suit les auditeurs qui l’aimaient la dernière fois et ont répondu de nouveau.",
  "site/src/figures_table.Say.advice: Advice": "Conseil",
  "site/src/figures_table.Say.answers: Answers": "Réponses",
  "site/src/figures_table.Say.known: Know it": "Connu",
  "site/src/figures_table.Say.panel: The panel": "Le panel",
  "site/src/figures_table.Say.part: {count} of {of}": "{count} sur {of}",
  "site/src/figures_table.Say.tiring: Fans now tired": "Fans lassés",
  "site/src/flow_chart.Say.block: {answer}: {count} of {of}": "{answer} : {count} sur {of}",
  "site/src/flow_chart.Say.label: Answers week by week. The table below has the same weeks' figures.": "Les réponses semaine par semaine. Le tableau plus bas donne les chiffres des mêmes semaines.",
  "site/src/flow_chart.Say.ribbon: {from} → {to}: {count, plural, one {# listener} other {# listeners}}": "{from} → {to} : {count, plural, one {# auditeur} other {# auditeurs}}",
  "site/src/history_screen.Say.about: How you've felt about each song. Only you can see this page.": "Votre avis sur chaque titre, au fil du temps. Personne d’autre ne voit cette page.",
  "site/src/history_screen.Say.discovered: New to you, and then liked": "Découverts, puis aimés",
  "site/src/history_screen.Say.in_weeks: {count, plural, one {Week} other {Weeks}} {weeks}: {note}": "{count, plural, one {Semaine} other {Semaines}} {weeks} : {note}",
  "site/src/history_screen.Say.latest: Latest answer": "Dernière réponse",
  "site/src/history_screen.Say.my_answers: My answers": "Mes réponses",
  "site/src/history_screen.Say.nothing_yet: Your answers will gather here, week by week.": "Vos réponses s’ajouteront ici, semaine après semaine.",
  "site/src/history_screen.Say.song: Song": "Titre",
  "site/src/history_screen.Say.songs: Songs answered": "Titres évalués",
  "site/src/history_screen.Say.step: Week {week}: {answer}": "Semaine {week} : {answer}",
  "site/src/history_screen.Say.trail: Week by week": "Semaine par semaine",
  "site/src/history_screen.Say.week: Week": "Semaine",
  "site/src/history_screen.Say.worn_out: Liked, and then worn out": "Aimés, puis trop entendus",
  "site/src/layout.Say.app_name: Loved, Unknown or Worn Out": "Aimé, inconnu ou usé",
  "site/src/layout.Say.brand: The Panel": "Le Panel",
  "site/src/layout.Say.panel: Panel": "Panel",
  "site/src/layout.Say.playlist: Playlist": "Playlist",
  "site/src/layout.Say.results: Results": "Résultats",
  "site/src/layout.Say.sign_in_again: Sign in again": "Reconnectez-vous",
  "site/src/layout.Say.sign_out: Sign out": "Déconnexion",
  "site/src/layout.Say.songs: Songs": "Titres",
  "site/src/library_screen.Say.about: Every song that you have put to the panel, or may one day.": "Tous les titres que vous avez soumis au panel, ou lui soumettrez un jour.",
  "site/src/library_screen.Say.advice: Latest advice": "Dernier conseil",
  "site/src/library_screen.Say.in_lineup: In the line-up": "Dans la sélection",
  "site/src/library_screen.Say.lineup_has: {title} is in the line-up": "{title} est dans la sélection",
  "site/src/library_screen.Say.no_songs: There are no songs yet. Add the first one above.": "Aucun titre pour l’instant. Ajoutez le premier ci-dessus.",
  "site/src/library_screen.Say.songs: Songs": "Titres",
  "site/src/library_screen.Say.weeks: Weeks on the list": "Semaines en test",
  "site/src/lineup_editor.Say.add_excerpt: Add an excerpt": "Ajouter un extrait",
  "site/src/lineup_editor.Say.from_library: Add from the library": "Ajouter depuis la discothèque",
  "site/src/lineup_editor.Say.never_rated: No answers yet": "Pas encore de réponses",
  "site/src/lineup_editor.Say.new_song: Add a new song": "Ajouter un nouveau titre",
  "site/src/lineup_editor.Say.no_songs: The line-up is empty. Add the songs that you want to ask about.": "La sélection est vide. Ajoutez les titres que vous voulez tester.",
  "site/src/lineup_editor.Say.search: Search by title or artist": "Chercher un titre ou un artiste",
  "site/src/lineup_editor.Say.take_off: Take {title} off the line-up": "Enlever {title} de la sélection",
  "site/src/people_screen.Say.about: {count, plural, one {# listener is} other {# listeners are}} on the panel. Answers are never shown by name.": "Le panel compte {count, plural, one {# auditeur} other {# auditeurs}}. Les réponses ne sont jamais affichées avec un nom.",
  "site/src/people_screen.Say.actions: Actions": "Actions",
  "site/src/people_screen.Say.admin: Admin": "Administrateur",
  "site/src/people_screen.Say.admin_warning: An admin can demote or disable any other admin, including you.": "Un administrateur peut rétrograder ou désactiver tout autre administrateur, vous compris.",
  "site/src/people_screen.Say.cancel: Cancel": "Annuler",
  "site/src/people_screen.Say.disable: Disable the account": "Désactiver le compte",
  "site/src/people_screen.Say.disabled: Disabled": "Désactivé",
  "site/src/people_screen.Say.email: Email": "E-mail",
  "site/src/people_screen.Say.enable: Enable the account": "Réactiver le compte",
  "site/src/people_screen.Say.invite: Invite": "Inviter",
  "site/src/people_screen.Say.invite_someone: Invite someone": "Inviter quelqu’un",
  "site/src/people_screen.Say.invited: Invited": "Invité",
  "site/src/people_screen.Say.listener: Listener": "Auditeur",
  "site/src/people_screen.Say.manage: Manage {email}": "Gérer {email}",
  "site/src/people_screen.Say.name: Name": "Nom",
  "site/src/people_screen.Say.panel: Panel": "Panel",
  "site/src/people_screen.Say.programmer: Programmer": "Programmateur",
  "site/src/people_screen.Say.role: Role": "Rôle",
  "site/src/people_screen.Say.sent: The invitation is on its way.": "L’invitation est en route.",
  "site/src/people_screen.Say.their_email: Their email": "Son e-mail",
  "site/src/people_screen.Say.their_name: Their name": "Son nom",
  "site/src/people_screen.Say.their_role: Their role": "Son rôle",
  "site/src/people_screen.Say.withdraw: Withdraw the invitation": "Annuler l’invitation",
  "site/src/people_screen.Say.withdrawn: {count, plural, one {# open invitation to be a programmer or an admin was withdrawn. You can send it again} other {# open invitations to be a programmer or an admin were withdrawn. You can send them again}}: {emails}": "{count, plural, one {# invitation en attente, comme programmateur ou administrateur, a été annulée. Vous pouvez la renvoyer} other {# invitations en attente, comme programmateur ou administrateur, ont été annulées. Vous pouvez les renvoyer}} : {emails}",
  "site/src/place_labels.Say.dropped: Dropped": "Retiré",
  "site/src/place_labels.Say.due: Due for a retest": "À retester",
  "site/src/place_labels.Say.heavy: Heavy rotation": "En forte rotation",
  "site/src/place_labels.Say.light: Light rotation": "En rotation légère",
  "site/src/place_labels.Say.place: Place": "Place",
  "site/src/place_labels.Say.resting: Resting": "Au repos",
  "site/src/place_labels.Say.retested: Retested": "Retesté",
  "site/src/place_labels.Say.returns: Returns in week {week}": "Revient en semaine {week}",
  "site/src/place_labels.Say.unplaced: Unplaced": "Non classé",
  "site/src/planning_screen.Say.ask_to_close: Close week {week} now?": "Clore la semaine {week} maintenant ?",
  "site/src/planning_screen.Say.close_it: Close and count": "Clore et compter",
  "site/src/planning_screen.Say.close_now: Close now": "Clore maintenant",
  "site/src/planning_screen.Say.closing_detail: The answers will be locked and counted. A closed week can't be reopened.": "Les réponses seront verrouillées et comptées. Une semaine close ne peut pas être rouverte.",
  "site/src/planning_screen.Say.last_day: Last day": "Dernier jour",
  "site/src/planning_screen.Say.lineup: Line-up for week {week}": "Sélection de la semaine {week}",
  "site/src/planning_screen.Say.lineup_detail: {count, plural, one {# song} other {# songs}}. Each stays from week to week until you take it off.": "{count, plural, one {# titre} other {# titres}}. Chacun y reste d’une semaine à l’autre, jusqu’à ce que vous l’enleviez.",
  "site/src/planning_screen.Say.move_deadline: Move the deadline": "Déplacer l’échéance",
  "site/src/planning_screen.Say.moved: The deadline has been saved.": "L’échéance a été enregistrée.",
  "site/src/planning_screen.Say.nothing_open: No week is open. Check the line-up, and put it to the panel.": "Aucune semaine n’est ouverte. Vérifiez la sélection, puis soumettez-la au panel.",
  "site/src/planning_screen.Say.on_air: With the panel": "En cours",
  "site/src/planning_screen.Say.open: Open week {week}": "Ouvrir la semaine {week}",
  "site/src/planning_screen.Say.opening_detail: It closes at midnight on its last day, Paris time. Its list can't change once it's open.": "Elle se clôt à minuit le dernier jour, heure de Paris. Une fois ouverte, sa liste ne change plus.",
  "site/src/planning_screen.Say.sealed: The totals stay sealed until the week closes.": "Les totaux restent scellés jusqu’à la clôture.",
  "site/src/planning_screen.Say.song_list: {count, plural, one {# song} other {# songs}} on the list": "{count, plural, one {# titre} other {# titres}} en test",
  "site/src/planning_screen.Say.turnout: {count, plural, one {# listener has} other {# listeners have}} answered, of {panel} on the panel": "{count, plural, one {# auditeur a} other {# auditeurs ont}} répondu, sur un panel de {panel}",
  "site/src/planning_screen.Say.turnout_alone: {count, plural, one {# listener has} other {# listeners have}} answered": "{count, plural, one {# auditeur a} other {# auditeurs ont}} répondu",
  "site/src/playlist_screen.Say.about: A song's place only changes when a programmer decides.": "La place d’un titre ne change que sur décision d’un programmateur.",
  "site/src/playlist_screen.Say.accept: Accept": "Accepter",
  "site/src/playlist_screen.Say.accept_all: Accept all": "Tout accepter",
  "site/src/playlist_screen.Say.accept_for: Accept the proposal for {title}": "Accepter la proposition pour {title}",
  "site/src/playlist_screen.Say.actions: Actions": "Actions",
  "site/src/playlist_screen.Say.decide: Decide": "Décider",
  "site/src/playlist_screen.Say.decide_on: Decide on {title}": "Décider pour {title}",
  "site/src/playlist_screen.Say.decided_on: Last decision": "Dernière décision",
  "site/src/playlist_screen.Say.download: Download": "Télécharger",
  "site/src/playlist_screen.Say.for_weeks: for {count, plural, one {# week} other {# weeks}}": "pendant {count, plural, one {# semaine} other {# semaines}}",
  "site/src/playlist_screen.Say.how: A place is proposed when a song's last two weeks with at least {enough} answers, since its last decision, gave the same advice.": "Une place est proposée quand, depuis la dernière décision sur un titre, ses deux dernières semaines d’au moins {enough} réponses ont donné le même conseil.",
  "site/src/playlist_screen.Say.no_proposals: Nothing is proposed.": "Aucune proposition.",
  "site/src/playlist_screen.Say.no_songs: No songs.": "Aucun titre.",
  "site/src/playlist_screen.Say.otherwise: Decide otherwise": "Décider autrement",
  "site/src/playlist_screen.Say.otherwise_on: Decide otherwise on {title}": "Décider autrement pour {title}",
  "site/src/playlist_screen.Say.playlist: Playlist": "Playlist",
  "site/src/playlist_screen.Say.proposals: Proposals": "Propositions",
  "site/src/playlist_screen.Say.proposed: proposed:": "proposition :",
  "site/src/playlist_screen.Say.rest: Rest": "Repos",
  "site/src/playlist_screen.Say.song: Song": "Titre",
  "site/src/playlist_sheet.Say.artist: Artist": "Artiste",
  "site/src/playlist_sheet.Say.decided_on: Last decision": "Dernière décision",
  "site/src/playlist_sheet.Say.file_name: playlist.csv": "playlist.csv",
  "site/src/playlist_sheet.Say.return_week: Return week": "Semaine de retour",
  "site/src/playlist_sheet.Say.title: Title": "Titre",
  "site/src/reminder_switch.Say.remind_me: Email me when a new week opens": "Me prévenir par e-mail à chaque nouvelle semaine",
  "site/src/reset_screens.Say.back: Back": "Retour",
  "site/src/reset_screens.Say.choose: Choose a password": "Choisissez un mot de passe",
  "site/src/reset_screens.Say.forgot: Forgot your password?": "Mot de passe oublié ?",
  "site/src/reset_screens.Say.is_set: Your password has been set.": "Votre mot de passe a été enregistré.",
  "site/src/reset_screens.Say.new_link: Get a new link": "Recevoir un nouveau lien",
  "site/src/reset_screens.Say.password: Password": "Mot de passe",
  "site/src/reset_screens.Say.send: Send a link": "Envoyer un lien",
  "site/src/reset_screens.Say.sent: If that address has an account, a link is on its way. We send at most one every ten minutes. If your invitation has expired, ask to be invited again.": "Si cette adresse a un compte, un lien est en route. Nous en envoyons au plus un toutes les dix minutes. Si votre invitation a expiré, demandez-en une nouvelle.",
  "site/src/reset_screens.Say.set: Set password": "Enregistrer le mot de passe",
  "site/src/reset_screens.Say.sign_in: Sign in with it": "Se connecter avec",
  "site/src/results_screen.Say.download: Download": "Télécharger",
  "site/src/results_screen.Say.figures: The figures": "Les chiffres",
  "site/src/results_screen.Say.first_that_fits: A song gets the first of these that fits.": "Un titre reçoit le premier de ces conseils qui s’applique.",
  "site/src/results_screen.Say.heading: Advice from week {week}": "Conseils de la semaine {week}",
  "site/src/results_screen.Say.how: How the advice is worked out": "Comment le conseil est calculé",
  "site/src/results_screen.Say.none_yet: No results yet": "Pas encore de résultats",
  "site/src/results_screen.Say.none_yet_detail: They'll be here as soon as the first week closes.": "Ils seront ici dès la clôture de la première semaine.",
  "site/src/results_screen.Say.nothing: No songs this week.": "Aucun titre cette semaine.",
  "site/src/results_screen.Say.rule_disliked: Drop it, if “Dislike it” outnumbers each of the other two opinions.": "Le retirer, si « Je n’aime pas » l’emporte sur chacun des deux autres avis.",
  "site/src/results_screen.Say.rule_divided: Otherwise the panel is divided, so give it time.": "Sinon, le panel est partagé : lui laisser du temps.",
  "site/src/results_screen.Say.rule_loved: Play it heavily, if at least {percent}% of those who know it like it.": "Le passer en forte rotation, si au moins {percent} % de ceux qui le connaissent l’aiment.",
  "site/src/results_screen.Say.rule_unfamiliar: Give it time, if fewer than half of those answering know it.": "Lui laisser du temps, si moins de la moitié des répondants le connaissent.",
  "site/src/results_screen.Say.rule_worn_out: Rest it, if at least {percent}% of those who know it are tired of it.": "Le mettre au repos, si au moins {percent} % de ceux qui le connaissent l’ont trop entendu.",
  "site/src/results_screen.Say.turnout: {count, plural, one {# listener} other {# listeners}} took part": "{count, plural, one {# participant} other {# participants}}",
  "site/src/results_sheet.Say.advice: Advice": "Conseil",
  "site/src/results_sheet.Say.artist: Artist": "Artiste",
  "site/src/results_sheet.Say.fans_now_tired: Fans now tired": "Fans lassés",
  "site/src/results_sheet.Say.file_name: week-{week}.csv": "semaine-{week}.csv",
  "site/src/results_sheet.Say.returning_fans: Returning fans": "Fans réinterrogés",
  "site/src/results_sheet.Say.title: Title": "Titre",
  "site/src/sign_in.Say.again: Sign in again": "Reconnectez-vous",
  "site/src/sign_in.Say.as_visitor: Continue as a visitor": "Continuer sans compte",
  "site/src/sign_in.Say.code: Code": "Code",
  "site/src/sign_in.Say.code_sent: We've emailed you a code.": "Nous vous avons envoyé un code par e-mail.",
  "site/src/sign_in.Say.create: Create an account": "Créer un compte",
  "site/src/sign_in.Say.ended: Your session has ended.": "Votre session a expiré.",
  "site/src/sign_in.Say.join: Join": "Rejoindre le panel",
  "site/src/sign_in.Say.sign_in: Sign in": "Se connecter",
  "site/src/sign_in.Say.welcome: Welcome": "Bienvenue",
  "site/src/song_forms.Say.add: Add song": "Ajouter le titre",
  "site/src/song_forms.Say.keeps_history: The new name shows in the library, the line-up and later weeks. Weeks that have already opened keep the name that they had. The song keeps its history, so add a different song as a new one.": "Le nouveau nom apparaîtra dans la discothèque, la sélection et les prochaines semaines. Les semaines passées ou en cours gardent le nom qu’elles avaient. Le titre garde son historique. S’il s’agit d’un autre morceau, ajoutez-le à part.",
  "site/src/song_forms.Say.rename: Correct the name": "Corriger le nom",
  "site/src/song_forms.Say.save: Save": "Enregistrer",
  "site/src/song_label.Say.asked_as: asked as “{title}” by {artist}": "présenté sous le nom « {title} », par {artist}",
  "site/src/song_place.Say.date: Date": "Date",
  "site/src/song_place.Say.decide: Decide": "Décider",
  "site/src/song_place.Say.decisions: Decisions": "Décisions",
  "site/src/song_place.Say.its_place: Its place on the playlist": "Sa place dans la playlist",
  "site/src/song_place.Say.next_week: Next week to open": "Prochaine semaine à ouvrir",
  "site/src/song_place.Say.no_decisions: Nobody has decided on this song yet.": "Aucune décision n’a encore été prise sur ce titre.",
  "site/src/song_place.Say.rest_length: Length of the rest": "Durée du repos",
  "site/src/song_place.Say.undo: Undo": "Révoquer la décision",
  "site/src/song_place.Say.undone: Undone": "Révoquée",
  "site/src/song_place.Say.weeks: {count, plural, one {# week} other {# weeks}}": "{count, plural, one {# semaine} other {# semaines}}",
  "site/src/song_screen.Say.ask_to_delete: Delete “{title}” from the library?": "Supprimer « {title} » de la discothèque ?",
  "site/src/song_screen.Say.delete: Delete": "Supprimer",
  "site/src/song_screen.Say.no_history: This song's story begins when a week that has it on its list closes.": "L’histoire de ce titre commence à la clôture de sa première semaine en test.",
  "site/src/song_story.Say.about_chart: Each ribbon follows the same listeners from one answer to their next. The bright amber ones are fans who have grown tired.": "Chaque ruban suit les mêmes auditeurs d’une réponse à la suivante. Ceux en ambre vif sont des fans qui se sont lassés.",
  "site/src/song_story.Say.every_week: Every week": "Toutes les semaines",
  "site/src/song_story.Say.group: {count} said so in week {from}. In week {to}:": "{count} en semaine {from}. En semaine {to} :",
  "site/src/song_story.Say.in_both: {count, plural, =0 {Nobody} one {# listener} other {# listeners}} answered in both weeks.": "{count, plural, =0 {Personne n’a} one {# auditeur a} other {# auditeurs ont}} répondu les deux semaines.",
  "site/src/song_story.Say.life: Its life on the panel": "Sa vie devant le panel",
  "site/src/song_story.Say.part: {answer}: {count}": "{answer} : {count}",
  "site/src/song_story.Say.same_listeners: The same listeners, from week {from} to week {to}": "Les mêmes auditeurs, de la semaine {from} à la semaine {to}",
  "site/src/song_story.Say.week: Week": "Semaine",
  "site/src/song_story.Say.weeks_to_compare: Weeks to compare": "Semaines à comparer",
  "site/src/tally_views.Say.disliked: Disliked by {count} of the {of} who know it.": "Rejeté par {count} sur {of} qui le connaissent.",
  "site/src/tally_views.Say.divided: No clear view: liked by {count} of the {of} who know it.": "Avis partagés : aimé par {count} sur {of} qui le connaissent.",
  "site/src/tally_views.Say.few_answers: Few answers": "Peu de réponses",
  "site/src/tally_views.Say.few_answers_tip: Fewer than {enough} people answered, so one or two could change the advice.": "Moins de {enough} personnes ont répondu : une ou deux de plus pourraient changer le conseil.",
  "site/src/tally_views.Say.loved: Liked by {count} of the {of} who know it.": "Aimé par {count} sur {of} qui le connaissent.",
  "site/src/tally_views.Say.part: {answer}: {count}": "{answer} : {count}",
  "site/src/tally_views.Say.unanswered: Nobody answered.": "Personne n’a répondu.",
  "site/src/tally_views.Say.unfamiliar: Known to only {known} of the {of} who answered.": "Connu de {known} sur {of} qui ont répondu.",
  "site/src/tally_views.Say.worn_out: Worn out for {count} of the {of} who know it.": "Trop entendu pour {count} sur {of} qui le connaissent.",
  "site/src/week_labels.Say.open_until: Open until midnight on {day}, Paris time": "Ouverte jusqu’au {day} à minuit, heure de Paris",
  "site/src/week_labels.Say.week: Week {number}": "Semaine {number}",
  "site/src/welcome.Say.dislike: Not for you? Say so.": "Pas pour vous ? Dites-le.",
  "site/src/welcome.Say.headline: Loved, unknown or worn out?": "Aimé, inconnu ou usé ?",
  "site/src/welcome.Say.kicker: The listener panel": "Le panel des auditeurs",
  "site/src/welcome.Say.like: Like it? Ask for more.": "Vous l’aimez ? Redemandez-en.",
  "site/src/welcome.Say.pitch: A few songs each week, and one tap for each. Your answers help to decide what goes on air.": "Quelques titres chaque semaine, un seul geste pour chacun. Vos réponses aident à choisir ce qui passe à l’antenne.",
  "site/src/welcome.Say.tired: Heard it too often? It can take a rest.": "Trop entendu ? Il peut faire une pause.",
  "site/src/welcome.Say.unknown: Don't know it yet? It may just need time.": "Vous ne le connaissez pas ? Il lui faut peut-être du temps.",
  "text: (what you haven't saved will be lost)": "(ce qui n’est pas enregistré sera perdu)",
  "text: A change made by the previous account may or may not have been saved.": "Une modification du compte précédent n’a peut-être pas été enregistrée.",
  "text: A change wasn't kept, because its item has been closed, replaced or removed.": "Une modification n’a pas été conservée, car son élément a été fermé, remplacé ou supprimé.",
  "text: A file is still uploading, so it may not be included. Continue anyway?": "Un fichier est en cours d’envoi et risque de ne pas être inclus. Continuer quand même ?",
  "text: A file is still uploading. Please try again once it has finished.": "Un fichier est en cours d’envoi. Réessayez quand il sera terminé.",
  "text: A password has to be 1 to 4,096 bytes.": "Un mot de passe doit faire de 1 à 4 096 octets.",
  "text: A rest lasts 1 to 12 weeks.": "Un repos dure de 1 à 12 semaines.",
  "text: A service that this site needs isn't available. Please try again.": "Un service nécessaire à ce site est indisponible. Veuillez réessayer.",
  "text: A week has just closed and is being counted. Check the proposals, and try again.": "Une semaine vient de se clore, et son dépouillement est en cours. Vérifiez les propositions, puis réessayez.",
  "text: A week has opened since that decision, so it can't be undone.": "Une semaine s’est ouverte depuis cette décision, qui ne peut donc plus être révoquée.",
  "text: A week is already open. Close it before you open the next.": "Une semaine est déjà ouverte. Il faut la clore avant d’ouvrir la suivante.",
  "text: Cancel": "Annuler",
  "text: Choose a day within the next four weeks.": "Choisissez un jour dans les quatre prochaines semaines.",
  "text: Choose a sound file, such as an MP3.": "Choisissez un fichier audio, par exemple un MP3.",
  "text: Choose one of the options.": "Choisissez l’une des options.",
  "text: Choose up to 1 file.": "Choisissez un seul fichier.",
  "text: Choose up to {count} files.": "Choisissez {count} fichiers au plus.",
  "text: Dismiss": "Fermer",
  "text: Done": "Terminé",
  "text: Enter a date.": "Saisissez une date.",
  "text: Enter a name of up to 100 characters.": "Saisissez un nom de 100 caractères au plus.",
  "text: Enter a title of up to 120 characters.": "Saisissez un titre de 120 caractères au plus.",
  "text: Enter a whole number.": "Saisissez un nombre entier.",
  "text: Enter an artist of up to 120 characters.": "Saisissez un artiste de 120 caractères au plus.",
  "text: Enter the year in full.": "Saisissez l’année en entier.",
  "text: It will keep trying.": "Elle continue d’essayer.",
  "text: Keep mine": "Garder ma version",
  "text: No matches": "Aucun résultat",
  "text: Notifications": "Notifications",
  "text: OK": "OK",
  "text: Only listeners answer. Programmers read the results.": "Seuls les auditeurs répondent. Les programmateurs lisent les résultats.",
  "text: Only the next week can be opened.": "Seule la semaine suivante peut être ouverte.",
  "text: Part of it may have been done, so please check.": "Une partie a peut-être été effectuée : veuillez vérifier.",
  "text: Part of this form may not have loaded. Continue anyway?": "Une partie du formulaire n’a peut-être pas été chargée. Continuer quand même ?",
  "text: Please sign in.": "Veuillez vous connecter.",
  "text: Put at least one song in the line-up.": "Mettez au moins un titre dans la sélection.",
  "text: Reload": "Recharger",
  "text: Remove": "Supprimer",
  "text: Sign in again first.": "Reconnectez-vous d’abord.",
  "text: Signing out. Please keep this page open while your changes are sent.": "Déconnexion en cours. Gardez cette page ouverte pendant l’envoi de vos modifications.",
  "text: Some changes haven't been saved. Sign out anyway?": "Des modifications n’ont pas été enregistrées. Se déconnecter quand même ?",
  "text: Some of what you typed was missed while the form was busy. Please check the form before you send it.": "Une partie de votre saisie s’est perdue pendant que le formulaire était occupé. Vérifiez-le avant de l’envoyer.",
  "text: Someone has decided on that song since it was shown. Check its place, and try again.": "Quelqu’un a pris une décision sur ce titre depuis son affichage. Vérifiez sa place, puis réessayez.",
  "text: Someone has undone that song's decision since it was shown. Check its place.": "Quelqu’un a révoqué la décision prise sur ce titre depuis son affichage. Vérifiez sa place.",
  "text: Something wasn't saved, because you were being signed in or out. Please try again.": "Une modification n’a pas été enregistrée, car une connexion ou une déconnexion était en cours. Veuillez réessayer.",
  "text: Something went wrong.": "Une erreur s’est produite.",
  "text: Suggestions": "Suggestions",
  "text: That account has been disabled.": "Ce compte a été désactivé.",
  "text: That account may be in use, so it can't be withdrawn.": "Ce compte est peut-être déjà utilisé, et son invitation ne peut donc pas être annulée.",
  "text: That account needs a code to sign in, and this page can't take one.": "Ce compte demande un code de connexion, que cette page ne peut pas recevoir.",
  "text: That changed just as you pressed it, so nothing was done. Please check it and press again.": "Ceci a changé au moment de votre appui, et rien n’a été fait. Vérifiez, puis appuyez de nouveau.",
  "text: That code is wrong or has expired.": "Ce code est incorrect ou a expiré.",
  "text: That could be two numbers. Write {whole} or {decimal}.": "Ce nombre peut se lire de deux façons. Écrivez {whole} ou {decimal}.",
  "text: That day has already passed in Paris.": "Ce jour est déjà passé à Paris.",
  "text: That decision has already been undone.": "Cette décision a déjà été révoquée.",
  "text: That decision was made before there was a way to undo it.": "Cette décision a été prise avant qu’il soit possible de la révoquer.",
  "text: That didn't get through, and wasn't saved. Please try again.": "L’envoi a échoué, et rien n’a été enregistré. Veuillez réessayer.",
  "text: That didn't go through, because this has changed since you saw it. Please check it and try again.": "Rien n’a été fait, car ceci a changé depuis que vous l’avez vu. Vérifiez, puis réessayez.",
  "text: That email address already has an account. If it's yours, sign in.": "Cette adresse a déjà un compte. Si c’est le vôtre, connectez-vous.",
  "text: That invitation was open when an admin was disabled or demoted. To give that role, invite them again.": "Cette invitation était en attente quand un administrateur a été désactivé ou rétrogradé. Pour donner ce rôle, invitez de nouveau cette personne.",
  "text: That isn't a valid email address.": "Cette adresse e-mail n’est pas valide.",
  "text: That isn't a valid name or email address.": "Ce nom ou cette adresse e-mail n’est pas valide.",
  "text: That isn't your current password.": "Ce n’est pas votre mot de passe actuel.",
  "text: That isn't your password.": "Ce n’est pas votre mot de passe.",
  "text: That name or email address already has an account.": "Ce nom ou cette adresse a déjà un compte.",
  "text: That name or email address already has an account. If it's yours, sign in.": "Ce nom ou cette adresse a déjà un compte. Si c’est le vôtre, connectez-vous.",
  "text: That password is too common.": "Ce mot de passe est trop courant.",
  "text: That song has been dropped. Give it another place before you add it.": "Ce titre a été retiré. Donnez-lui une autre place avant de l’ajouter.",
  "text: That song has no decision to undo.": "Ce titre n’a aucune décision à révoquer.",
  "text: That song is already in the library.": "Ce titre est déjà dans la discothèque.",
  "text: That song is resting. It can return in week {week}.": "Ce titre est au repos. Il pourra revenir en semaine {week}.",
  "text: That song isn't in the library.": "Ce titre n’est pas dans la discothèque.",
  "text: That song isn't on this week's list.": "Ce titre n’est pas dans la liste de cette semaine.",
  "text: That song no longer has that proposal, so nothing was decided.": "Cette proposition n’a plus cours pour ce titre, et rien n’a donc été décidé.",
  "text: That song's proposal now rests on other weeks. Check it, and try again.": "La proposition pour ce titre repose désormais sur d’autres semaines. Vérifiez-la, puis réessayez.",
  "text: That was saved, but the server's reply was lost. Please reload the page.": "C’est enregistré, mais la réponse du serveur s’est perdue. Veuillez recharger la page.",
  "text: That was saved, but this page couldn't be brought up to date. {reason}": "C’est enregistré, mais la page n’a pas pu être mise à jour. {reason}",
  "text: That was saved, but this page is out of date. Please reload it.": "C’est enregistré, mais cette page n’est plus à jour. Veuillez la recharger.",
  "text: That was the same as your earlier try, so it's been saved only once.": "C’était identique à votre essai précédent, et n’a été enregistré qu’une fois.",
  "text: That wasn't saved, because the server can't be reached. Please try again.": "Rien n’a été enregistré, car le serveur est injoignable. Veuillez réessayer.",
  "text: That wasn't saved, because this has changed since you opened it. Please check it and try again.": "Rien n’a été enregistré, car ceci a changé depuis que vous l’avez ouvert. Vérifiez, puis réessayez.",
  "text: That week has already closed.": "Cette semaine est déjà close.",
  "text: That week's results come when it closes.": "Les résultats de cette semaine arriveront à sa clôture.",
  "text: The change that this page was checking on was saved after all.": "La modification en attente a finalement été enregistrée.",
  "text: The form was busy, so it didn't take what you typed: “{text}”": "Le formulaire était occupé, et n’a pas pris votre saisie : « {text} »",
  "text: The form was busy, so your last press didn't count.": "Le formulaire était occupé, et votre dernier appui n’a pas compté.",
  "text: The line-up is full at {count} songs. Take one off first.": "La sélection est complète, avec {count} titres. Enlevez-en un d’abord.",
  "text: The panel has been asked about that song, so it stays in the library.": "Ce titre a été soumis au panel : il reste donc dans la discothèque.",
  "text: The password can't be the name that you sign in with.": "Le mot de passe ne peut pas être votre identifiant.",
  "text: The password is too long. It can be at most {count} bytes.": "Le mot de passe est trop long : {count} octets au plus.",
  "text: The password is too long. It can have at most {count} characters.": "Le mot de passe est trop long : {count} caractères au plus.",
  "text: The password is too short. It needs at least {count} characters.": "Le mot de passe est trop court : {count} caractères au moins.",
  "text: The proposals have changed since they were shown. Check them, and try again.": "Les propositions ont changé depuis leur affichage. Vérifiez-les, puis réessayez.",
  "text: The server can't be reached. Please try again.": "Le serveur est injoignable. Veuillez réessayer.",
  "text: The server didn't answer. Please try again.": "Le serveur n’a pas répondu. Veuillez réessayer.",
  "text: The server isn't answering, so your change may not have been saved. This page will keep checking.": "Le serveur ne répond pas : votre modification n’a peut-être pas été enregistrée. La page continue de vérifier.",
  "text: The server refused that.": "Le serveur a refusé.",
  "text: The server refused to sign you out, so you may still be signed in.": "Le serveur a refusé la déconnexion : votre session est peut-être encore ouverte.",
  "text: There have been too many attempts. Try again later.": "Trop de tentatives. Réessayez plus tard.",
  "text: There have been too many tries. Please wait a while, and try again.": "Trop d’essais. Patientez un moment, puis réessayez.",
  "text: There is no such week.": "Cette semaine n’existe pas.",
  "text: There's nothing at this address.": "Il n’y a rien à cette adresse.",
  "text: There's nothing here.": "Il n’y a rien ici.",
  "text: This browser is too old for this page, so parts of it may not work.": "Ce navigateur est trop ancien pour cette page, qui risque de mal fonctionner.",
  "text: This changed to “{text}” while you were editing.": "Ceci est devenu « {text} » pendant votre saisie.",
  "text: This changed while you were editing.": "Ceci a changé pendant votre saisie.",
  "text: This form hasn't finished loading. Please try again.": "Le formulaire n’a pas fini de se charger. Veuillez réessayer.",
  "text: This is required.": "Ce champ est obligatoire.",
  "text: This isn't valid.": "Cette valeur n’est pas valide.",
  "text: This link has been used or has expired.": "Ce lien a déjà servi ou a expiré.",
  "text: This may or may not have been saved. Please check.": "Ceci n’a peut-être pas été enregistré. Veuillez vérifier.",
  "text: This page changed as it loaded, so nothing was done. Please try again.": "La page a changé pendant son chargement, et rien n’a été fait. Veuillez réessayer.",
  "text: This page changed before you could answer “{text}”": "La page a changé avant votre réponse à « {text} »",
  "text: This page couldn't be brought up to date. It will keep trying.": "La page n’a pas pu être mise à jour. Elle continue d’essayer.",
  "text: This page did not load fully.": "La page ne s’est pas chargée entièrement.",
  "text: This page has changed, and your text may not have been saved. You had typed: “{text}”": "La page a changé, et votre texte n’a peut-être pas été enregistré. Vous aviez saisi : « {text} »",
  "text: This page is out of date. Please reload it.": "Cette page n’est plus à jour. Veuillez la recharger.",
  "text: This site can't send email yet.": "Ce site ne peut pas encore envoyer d’e-mails.",
  "text: This site has no room to save that. Please try again later.": "Ce site n’a plus de place pour enregistrer ceci. Réessayez plus tard.",
  "text: This week has closed, so its answers are locked.": "Cette semaine est close : ses réponses sont verrouillées.",
  "text: Those details don't match an account.": "Ces identifiants ne correspondent à aucun compte.",
  "text: Try again": "Réessayer",
  "text: Use theirs": "Prendre l’autre version",
  "text: Waiting for the server. Please keep this page open.": "En attente du serveur. Gardez cette page ouverte.",
  "text: Week {week} has already been opened and closed.": "La semaine {week} a déjà été ouverte, puis close.",
  "text: What you had typed here has been put back.": "Ce que vous aviez saisi ici a été rétabli.",
  "text: You aren't allowed to do that.": "Vous n’avez pas le droit de faire cela.",
  "text: You don't have enough storage left for that.": "Il ne vous reste pas assez d’espace pour cela.",
  "text: You don't have permission to do that.": "Vous n’avez pas le droit de faire cela.",
  "text: You need an invitation to join.": "Il faut une invitation pour rejoindre le panel.",
  "text: You sign in with your organization's account, so you can't add another way to sign in.": "Vous utilisez le compte de votre organisation, et ne pouvez pas ajouter d’autre moyen de connexion.",
  "text: You're signed in now. Please try again.": "Votre session est ouverte. Veuillez réessayer.",
  "text: You're signed out on this device. Waiting for the server.": "La session est fermée sur cet appareil. En attente du serveur.",
  "text: You've already been invited. To choose a password, open the link in your invitation. If that's lost or has expired, ask to be invited again.": "Vous avez déjà reçu une invitation. Ouvrez son lien pour choisir un mot de passe. S’il est perdu ou a expiré, demandez-en une nouvelle.",
  "text: Your account has been created. Please sign in.": "Votre compte a été créé. Veuillez vous connecter.",
  "text: Your account may have been created. If you can't sign in, try again.": "Votre compte a peut-être été créé. Si vous ne pouvez pas vous connecter, réessayez.",
  "text: Your earlier try may have been saved, so this one wasn't sent. Please check, and try again if you still need to.": "Votre essai précédent a peut-être été enregistré, donc celui-ci n’a pas été envoyé. Vérifiez, et réessayez si besoin.",
  "text: Your earlier try was saved, so this one wasn't sent. Please check.": "Votre essai précédent a été enregistré, donc celui-ci n’a pas été envoyé. Veuillez vérifier.",
  "text: Your last change may not have been saved before you left. Please check.": "Votre dernière modification n’a peut-être pas été enregistrée avant votre départ. Veuillez vérifier.",
  "text: Your last change wasn't saved before you left.": "Votre dernière modification n’a pas été enregistrée avant votre départ.",
  "text: {count} bytes": "{count} octets",
  "text: {name} has changed, or can't be read. Please choose it again.": "{name} a changé, ou ne peut pas être lu. Veuillez le choisir de nouveau.",
  "text: {name} is too large. A file can be up to {size}.": "{name} est trop volumineux. Un fichier peut faire {size} au plus.",
  "text: {reason} An earlier try may have been saved, so please check.": "{reason} Un essai précédent a peut-être été enregistré : veuillez vérifier."
}
