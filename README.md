# Law Clinic Case Teams

A web page that gives each of a law clinic's cases a pair of students and a supervisor, around conflicts of interest, languages, hearings and exams, and puts a supervisor at each hearing. It has no server: what you enter stays in your browser, unencrypted, so download a backup from the menu now and then.

It's written in Stet, whose pages are experimental, and has only been tried in Chromium.

## Using it

A first visit shows a made-up clinic. Try things on that, or choose **Start your own clinic**.

1. Enter the **Students**, **Supervisors** and **Cases**.
2. On **Teams**, choose **Run the planner**. Click a case to see what stops each pair from taking it, or to give it to one yourself.
3. **Pin** the partners and teams that have begun work. Run the planner again as cases arrive. It lists what it changed, and there's Undo.
4. **Conflicts** follows each conflict through partners and shared supervisors, asks about names that nearly match, which hold people back until you answer, and checks a party before you take a case. **Hearings** says which students can go to each and which supervisor attends, and lets you choose that supervisor.
5. When a supervisor goes on leave, choose **Hand over cases** in her row on **Supervisors**, and say which colleague takes them.

## What isn't asked about

The page doesn't notice any of these, so it would give the student the case. Don't rely on it for them.

- **Other initials** than [the rule below](#the-rules) covers. That means those that add, skip or reorder any other word, such as "USDOJ" for "Department of Justice", "HUD" for "Department of Housing and Urban Development", "CFR" for "Council on Foreign Relations" and "DOJ" for "Justice Department", and those in a longer name, such as "DOJ Civil Division".
- **Contractions,** such as "Dept." for "Department", "Apts" for "Apartments", "Nat'l" for "National" and "St." for "Saint".
- **Some slips:** where either name has under five letters, as with "Chse" and "Chase" or "Smth" and "Smith", and where the names differ in another way too, as with "Pepsy Co" and "PepsiCo" or "Wells Fagro Bank" and "Wells Fargo".
- **Names with different notes beside them,** such as "Walmart (cashier)" and "Walmart (defendant)". Enter the name alone.
- **A name of under five letters inside a longer word,** such as "Ford" in "FordMotor" or "腾讯" in "腾讯科技".

## Other limits

- Two people with one name are always a conflict.
- A party in two cases shows only in the check before intake.
- "They're different" isn't listed afterward, and only Undo takes it back, unless it lapses.
- A case's pin looks pressed even if only its supervisor is pinned.
- The planner's report can outlast an edit, and keeps a renamed case's old name.

## The rules

**Proved,** for every set of teams that the page can hold, whether it came from the planner, an edit or a file ([term.stet](site/src/rules/term.stet), [promises.stet](site/src/rules/promises.stet)):

- Every staffed case has exactly two different students and one supervisor, all of them in the clinic.
- Those two are partners, and no student has a second partner.
- None of the three has a past employer whose name matches a party's. So nobody is on a case that they're conflicted on, and neither is their partner.
- One of the two speaks each language that the case needs, by the same matching.
- On any day, a pair has no more hearings than it has students without an exam.
- Pinned partners are always paired, and a staffed case has everyone who is pinned to it. A pin never overrides the rules above: the case stays open instead.
- Each of your choices of who attends is for a hearing of a staffed case, and names a supervisor who isn't away, conflicted, or a stand-in with an unanswered near match. No hearing has two, and nobody is chosen for two hearings on a day.

**Also proved,** each with the place where its proof stops. All of these rules share two gaps. First, apart from what the first row says, which names match or nearly match is only tested. Second, so is the page itself: that a click acts on the case, person or question that you meant, and that screens and notices show the rules' answers.

| About | Proved | Only tested |
|-|-|-|
| [Names](site/src/rules/names.stet) | Two names match if they have the same letters, wherever the words break, or the same words apart from ignored ones such as "the" and "Inc.". Names that differ only in a legal ending at the start, such as "P.C. Richard" and "Richard", either match or are a near match. Dropping a repeated name from a field never loses a match, though it can lose a near match. | Finding a name's letters and words, and which words are ignored. Names that differ in both spacing and ignored words. That different names don't match. That names which the last version matched still match, or are asked about. |
| [Entering names](site/src/rules/entries.stet) | Text with no semicolon, tab or line break is never cut into several names. | Where a name does end, and that the forms save it as it was entered. |
| [Near matches](site/src/rules/lookalikes.stet) | One that you confirm becomes a conflict for everyone who has that employer, and nobody else gains a tie. | The rule for initials, which near matches an answer covers, when it lapses, and the check before intake. |
| [Unanswered near matches](site/src/rules/holds.stet) | Neither the planner nor **Give and pin** newly gives anyone a case while they or their partner have an unanswered near match with it, whatever is pinned. In **Plan from scratch**, every case with no pins counts as newly given. | That the Conflicts screen asks about each one that holds someone back, and that a rerun keeps a case staffed if its own team has one. |
| [Ethical screens](site/src/rules/trails.stet) | Every conflict is listed, with the student's present partner. It needs a screen just when the conflicted person now shares another case with someone on the case's team, and all such cases are named. Stand-ins count on both cases. | Who is named as the go-between, and that the planner avoids screens. |
| [Open cases](site/src/rules/obstacles.stet) | An open case has an obstacle listed just when no present pair and supervisor could take it, within the rules and with no unanswered near match. | Which obstacles are named, and that each is real. |
| [The planner](site/src/planning/planner.stet) | It changes no student, supervisor, case or pin. It leaves a case open only if none of the pairs that it ends with could be given it, though other pairs might. [Its report](site/src/rules/changes.stet) has every change of partner or team in the latest run. | That it pairs everyone it can and evens out the hours. That a staffed case with a pin stays staffed, even from scratch. Its priorities, that it avoids stand-ins, and how few cases it moves or hands over. |
| [Edits](site/src/rules/term.stet) | An edit keeps each pair and team that's still within the rules, and takes no team off a case that it could be given straight back. [Removing someone's pins](site/src/rules/clinic.stet) when they leave takes off nobody else's. | Which of two teams stays when their hearings clash. |
| [Give and pin](site/src/planning/placing.stet) | It gives the case to that pair, pins it to them, and leaves every other case's team alone. | That it's offered whenever the rules allow, and which supervisor the case gets. |
| [Hand over cases](site/src/rules/takeover.stet) | Each of a supervisor's staffed cases goes to the colleague, unless he has a conflict or an unanswered near match with it. Each that goes keeps its pair and its pins to students, and is pinned to him. No pair changes, no case reopens, and every other team, pin and record stays as it was. The lists of which cases go, and which stay and why, are right. | Who is offered the button. |
| [Hearings](site/src/rules/docket.stet) | Every hearing is listed. If its case is staffed, at least one of the pair goes, and nobody who has an exam. No student has two on a day. An interpreter is asked for just when no student who goes speaks the language. | That everyone who's free is listed, and which way partners split up. |
| [Who attends](site/src/rules/cover.stet) | No supervisor attends a hearing on a day away, two on one day, or one in a case that they're conflicted on. Nobody stands in while their near match with the case is unanswered. Your choices are kept. Given those and the present teams, each day has as many hearings covered as it can, and then as many as it can by their own supervisors. Each staffed hearing that has nobody is listed, and each reason that's given for it is true. | That ties stay put on a reload, that every supervisor has a reason and which comes first, and "Hearings covered". |
| [Your choices of who attends](site/src/rules/term.stet) | You're offered just those whom the rules allow and whom you haven't chosen for another hearing that day. Making a choice or taking it off changes no team and no other choice. An edit, a run, **Give and pin** and **Hand over cases** end a choice just when the rules no longer allow it. [Each that ends](site/src/rules/changes.stet) is listed for the notice, unless you removed its case, or removed its hearing and added no other. | That a run doesn't end a choice by taking the case from a supervisor who has a near match. |
| [Saving](site/src/rules/term.stet) | A clinic is checked against the rules as it's loaded. If this version saved it, that check drops no record, pair, team or choice. | Writing and reading the saved text, the browser's storage, backups, other tabs, and every use of Undo and Redo. |
| [The whole page](site/src/app.stet) | Its code makes no network request. Opening a backup, the example or an empty clinic always goes through the step that asks "Replace this clinic?". Discarding an unreadable clinic always takes a yes in a dialog. These rest on Stet's experimental model of a page. | That the question is skipped only for an empty clinic or the untouched example. That nothing else loses your clinic or an unreadable one, and that a form asks before it parts pinned partners. |

The planner is a search, and may miss the best plan. It matches an exhaustive search on 60 small clinics, and fully staffs one of 40 students and 100 cases. On 300 small clinics with pins, no plan does better at putting pinned and staffed cases first. On 60 with clashing hearings, no other supervisors for its teams would need fewer stand-ins. On a full calendar it can leave screens, and now and then a stand-in, that a longer search would avoid. So a later run may hand over cases to save one, even if nothing has changed.

**The limit on fewest moves between pairs.** When a run ends, no case that it moved could go back to its old pair, alone or in exchange for a case that this pair was newly given, within the rules and with the pairs' hours at least as even. Hours are at least as even if those two pairs end up no further apart. This covers old pairs that still stand, and not **Plan from scratch**. A run tries every move of one case and every trade of two, starting both from the present teams and from its search's plan, and keeps the better result. Beyond that it only searches. So it may keep moves that could only be undone among three or more cases at once, or by reuniting a pair, and its moves needn't be the fewest possible. The promise isn't proved, but is tested on 300 clinics of five cases and 60 of 20 to 30.

**The limit on fewest handovers.** A run tries every way to hand over two cases or fewer, and every way to take back one or two of its own handovers, with its pairs and its new cases' supervisors held as they are. Beyond that it only searches, so a plan of four handovers or more may have some that another could do without, and so may a plan that staffs new cases. The first promise is tested on 60 clinics of 20 to 30 cases, and the second on 40 clinics of 40. In 300 clinics of five cases, with new cases and without, no other supervisors at all are as good with fewer handovers.

No proof says what the page draws, or that the code never panics or hangs. The screens, their totals, the forms and the roster are only tested, and so is their naming no party. So is that a press too many answers no other question and removes no other name or day, and that a bad date is kept and refused. That each screen prints all of its rows is tested, but its layout on paper has only been looked at. That a case's hours are in range is checked as they're typed or loaded.

**Other rules that you'd notice:**

- In the fields for parties and past employers, a comma is part of the name, typed or pasted, and needs no quotes. Enter, a semicolon, a pasted line break or tab, or leaving the field ends a name. A name that has a semicolon of its own goes in double quotes. Commas do separate languages.
- Someone may still type a list with commas. So where a party and an employer don't match, but a comma-separated part of one matches the other or one of its parts, the page asks under **Names that look alike**, and the check before intake mentions it. A part that's only a legal ending, such as "Inc." or "N.A.", doesn't count.
- Saved clinics and backups open with the names that they have. If one has a name in pieces, such as "Smith" and "Jones & Brown LLP", enter it again as one. Their teams are checked by today's matching, so a case opens, with a notice, if it has a conflict that an earlier version missed. A file that was edited by hand loses any pin that names nobody or contradicts a later one, and any choice that breaks a rule or clashes with an earlier one, and a hearing that it lists twice is one hearing.
- If the saved clinic can't be read, the page says so and shows the example. That notice and the menu offer the text as a file, exactly as it was stored. The menu keeps offering it until you discard it and confirm, which can't be undone, and if there are several it numbers them. Once it's repaired, the part under "term" opens as a backup.
- Names match regardless of case, accents, spacing, punctuation, "the", "and" and these legal endings: Co, Company, Corp, Corporation, Inc, Incorporated, Limited, LLC, LLP, LP, Ltd, PC, PLC and PLLC. Such a word is only ignored where it stands apart, so "Pepsi Co" matches both "Pepsi" and "PepsiCo", but those two don't match each other. Any other ending counts, so "Meridian Bank, N.A." against "Meridian Bank" is only a question.
- An ending that comes before a name's first other word, not counting "the" and "and", is part of the name. Names that differ only there, such as "P.C. Richard" and "L.P. Richard", or "Co Nguyen" and "Nguyen", are a near match, in saved clinics too. Anywhere later it's ignored, so "Acme Inc. Pension Plan" matches "Acme Pension Plan".
- A double click on the × of a name or a day removes only that one.
- A name that's entered twice in a field is kept once, unless the second spelling would match more. Near matches don't count in that, so one can be lost: "Jane Doe" is dropped after "JaneDoe", and the page then doesn't ask about "J. Doe". Initials can be lost in the same way. To respell a name, click it and correct it.
- The page asks about a name of five letters or more that's inside another, such as "Pepsi" and "PepsiCo", and about two that are one slip apart, if both have five letters or more. It also asks about names that begin with the same two words, and about one that keeps a word whole and drops others or cuts off their ends, such as "J. Doe" and "Jane Doe".
- A name of two letters or more is a near match if it spells the first letters of the other's words, in order. Each "of", "for", "the", "and" and legal ending may be counted or skipped, and here AG, BV, FSB, GmbH, LLLP, NA, NV, PA and SA are endings too. So the page asks about "DOJ" and "Department of Justice", and "BOA" and "Bank of America, N.A.". That holds in saved clinics: their teams stay, but a choice of a stand-in who now has a question ends, with a notice.
- One answer covers every question about the same two names. If Ana has a tie to "John Smith", and Wren and Kite each have a "J. Smith", answering for Wren answers for Kite too.
- "They're different" answers for the cases and people that have those two names at the time. If either name is entered anywhere new, the page asks again about all of them. "They're the same" adds the party's spelling to the ties of everyone who has that employer.
- A double click on an answer, or a key that's held or pressed twice, answers only the question that you were on. The focus then goes to the next question, and Tab reaches its buttons. By mouse, a click in the same place counts again after half a second.
- Until you answer a near match, its case isn't newly given to that supervisor, or to a pair with that student. If nobody else can take it, the case stays open and says whose possible conflict awaits your answer. Its panel says so beside each pair that's held back.
- A question alone takes nobody off a case. The board marks a case that has a possible conflict on its team, in print too. The planner may leave that team or move the case, but gives that student no new partner on it. **Plan from scratch** gives out anew each case that has no pins, so there the team is held back like any other.
- A near match isn't a conflict until you say so, and needs no ethical screen. The page knows nothing of subsidiaries or ties that weren't entered, so it doesn't replace the clinic's own conflict check.
- A conflict rules out a person and their partner, and a shared supervisor needs only an ethical screen. The page asks for one when a conflicted person shares other cases with that case's supervisor, stand-ins or pair, and the planner tries to avoid that in choosing supervisors.
- A conflict doesn't follow a former partner. Once a pair is parted, the other student can take the case. Pin the pair to prevent that.
- A student's form asks before it pins a partner who is pinned to someone else, and names both. A no leaves the form open as it was.
- A student attends one hearing a day.
- Each hearing of a staffed case gets one supervisor: its own, or a stand-in for that hearing alone. A supervisor attends one hearing a day, and none on a day away. A stand-in has no conflict and no unanswered near match with the case, but its own supervisor attends despite an unanswered one.
- On each day your choices come first. Then as many hearings as possible get a supervisor, and then as many as possible get their own. A tie goes the same way after a reload, and takes no account of ethical screens.
- Standing in changes no team, pin or hours, and isn't in the roster. For ethical screens, a stand-in counts as one of that case's team.
- If no supervisor can attend a hearing, its case keeps its team, and can still be newly staffed. The hearing is marked, with the first reason that applies to each supervisor: away, conflicted, awaiting your answer, or at another hearing. The Teams screen counts such hearings, "Hearings covered" leaves them out, and the calendar marks their days. An open case's hearings aren't among them, and have a mark of their own.
- On the Hearings screen or a case's panel, you can choose who attends a staffed case's hearing, from those whom these rules allow and whom you haven't chosen for another hearing that day. The choice lasts through runs, plans from scratch, a move to another pair, reloads and backups. It ends, with a notice, when that supervisor is removed or no longer allowed, the hearing's date changes, or the case reopens. Removing a hearing or a case removes its choices with no notice, but removing one day and adding another in the same edit counts as a change of date.
- If you chose a case's own supervisor, and they have an unanswered near match with it, the planner leaves the case with them so that your choice lasts. From scratch, a case with no pins is still held back from them, and the choice ends.
- With an odd number of students, one stays unpaired and has no cases. The board says who.
- A supervisor's languages don't count, so one of the pair has to speak each. If that student can't attend a hearing, the case is still staffed, and the page says to book an interpreter.
- An edit that rules out a team reopens its case at once, with a notice.
- The planner puts pinned cases first, then keeps staffed cases staffed, then staffs as many as it can, and then weighs even hours against changing the teams. Anything that isn't pinned may move, though no case moves that could go back at no cost, as above. **Plan from scratch** sets the unpinned teams aside first, and doesn't weigh changes. Either way, a staffed case with anyone pinned to it stays staffed.
- The planner's report is only of its latest run. A double click on **Run the planner** can run it twice, and the report may then say that it found nothing worth changing, though the first run changed the teams. Undo still takes those changes back.
- In choosing supervisors, the planner first leaves as few hearings as it can without one, and then needs as few stand-ins as it can, changing unpinned supervisors to do so. Only then does it weigh ethical screens, including those that a stand-in brings, against even hours and changes. So it accepts a screen to save a stand-in, and never the reverse. Pin a case's supervisor if you'd rather have the stand-in.
- A run hands a case to another supervisor only to cover a hearing, save a stand-in or a screen, or make hours more even. A hearing or a stand-in is worth any number of handovers, and a screen about eight. Hours that are within an average case of each other are even enough, so none is made just for them. The average is that of the staffed cases.
- A run that staffs no new case, and moves none to another pair, hands over at most two whenever two or fewer would do. They'd do if they left no more unsupervised hearings, stand-ins or screens than its plan, and put the supervisors' hours within an average case of each other. Screens count as on the Conflicts screen, one for each person and case.
- A new case tends to go to a supervisor whom its pair reports to already. That alone is never a reason for a handover, though it settles a tie between two handovers.
- **Give and pin** gives an open case the supervisor who has the fewest of its hearing days taken by a day away, a hearing of their own or your choice. Among those it prefers one who isn't standing in on those days, and then the one with the fewest hours.
- **Hand over cases** is offered for a supervisor who has a staffed case, if the clinic has another. Her staffed cases go to the colleague at once, however uneven the hours become. Each keeps its pair and its pins to students, and is pinned to the colleague. A notice names them, and one Undo puts everything back. Open cases keep their pins, even to her. She stays in the clinic, so she may still stand in, and a run may give her other cases.
- A case stays with her, with its pins as they were, if the colleague is conflicted on it or has an unanswered near match with it. The dialog says so under each colleague, and the notice says so again, without naming a party. A colleague who could take none of her cases is listed, but can't be chosen. The dialog follows changes in another tab, and closes if she no longer has cases or colleagues.
- Your choices of who attends last through **Hand over cases**, even a choice of her. That one ends, with a notice, only if she has an unanswered near match with the case, since she would now be a stand-in.
- Clinics and backups that were saved before there were days away open with the same teams, no days away and no choices.
- The page ignores today's date. A hearing counts until it's removed, and so does a finished case.
- A case has 1 to 9,999 hours, which count in full for its pair and for its supervisor. No two students, supervisors or cases can be given the same name.
- The Teams and Hearings screens and the roster name no party. A case's own panel, the other screens and a backup do.
- An impossible or unfinished date stays as you typed it, whatever else you do in its form, and Save refuses it until you correct it or remove it. A wholly blank date means no day.
- Escape closes a form and discards what was typed, as Cancel does.
- A crash of the browser can lose the last minute of changes.
- Undo goes back 100 steps, until a reload or a change in another tab. A form starts over if another tab changes its record, or its student's pinned partner.

## Working on it

    stet run --watch                  # serves the page, and needs Node 22.15 or later
    stet prove --thorough
    stet test --thorough --scripts    # needs Chromium

A change to the code that loads a term, such as names.stet or lookalikes.stet, sets off Stet's check of saved types, which takes minutes. So does `stet accept`, which has to follow it.

In site/src, rules/ has the records and the rules, planning/ has the search, whose answers the rules check, state.stet has what's saved, and views/ has the screens.

The tables, dialogs, tabs, menu, toasts, tooltips, shortcuts, suggestions, language chips, uploads, avatars and icons are Stet's own parts. MultiSelect was left out for parties and employers, because it always ends an entry at a comma, so their chips are drawn beside a Combobox. extra/sortable was left out: a pair's cases have no order, and many pairs can't take a given case, so a list that says why suits a move better than dragging does. **Hand over cases** lists colleagues as radio buttons and not in a select from widgets/menus, so that everyone's hours and conflicts can be compared without opening anything.
