# Compound Word Shuffleboard

This is a game of sliding word pucks down a table. When *sun* touches *flower* they couple, and slide on as one lopsided *sunflower*. A hard hit with *pot* can split it, and leave your rival with nothing and you with a *flowerpot*. Two to four people can play on one device, and the computer can take any seat at one of three levels. There's also a short daily table for one.

It's a web page of HTML and SVG, written in Stet. To play, run this in the project's folder:

    stet run --watch

## A first shot

1. Open http://127.0.0.1:8080/?seed=7. On a first visit you play against Webster, the computer, and the seed gives you the same words as here.
2. Press *rest* in your hand, below the table.
3. Set Position to 65 and Power to 60, and leave Aim straight. The dotted line now ends at *room*, and says "restroom".
4. Press *Slide*. The two pucks couple and slide on, and the news above the table says "You made restroom for 3."

Those points are yours if restroom is still there when the round ends, but it's Webster's turn now.

You can also shoot by pulling back anywhere on the table and letting go, or with the keys that *How to play* lists. Tap behind the red line to start from somewhere else. The dotted line shows the puck's path as far as the first puck that it will meet. *Hints* marks partners and says what that hit will do, and the *Word book* has all 495 compounds.

## Rules that must always hold

1. Two pucks couple only if their words make an entry in the list.
2. A puck has at most one partner.
3. A compound belongs to whoever last formed it.
4. Every dealt puck has a possible partner in that round.
5. A wanted compound is one that the word book hadn't counted when its round began, and both of its halves are in that round.
6. Being wanted changes nothing about how a compound couples, who owns it or what it scores.

The first four come from the brief, which is SPEC.md.

## The other rules

### A game

- A game has four rounds, or three for three players, so that everyone has the last shot equally often. Players who tie share the win.
- A round has 16 pucks. Four start on the table, and the players share the rest. Everyone can see every hand.
- Whatever forms during a shot is the shooter's, even if their own puck isn't in it. If both orders are entries, as with *houseboat* and *boathouse*, the faster puck's word leads.
- A hard hit between two pucks breaks the couplings of both, and then those two couple if they can. A hit is hard if they close at 700 or more along the line between their centers. The table is 1080 long, and a shot sets off at 261 to 1350 a second. A rail never breaks a coupling.
- A loose puck falls off the end when its center does, and a compound when its clasp does. A puck whose center stops short of the red line is removed, with its partner.
- When a round ends, a compound scores 1, 2, 3 or 5, by the zone that its clasp is in. A loose puck scores nothing.
- The news says that a compound was made only if the shot left it whole, on the table or off it. If a rival's compound is split and rejoins, it says that the shooter took it, and from whom.
- The word book counts each time that a person, and not the computer, forms a compound, even one that doesn't last.
- Start refuses two names that are the same, ignoring case and spaces at either end. A blank name counts as its seat's color. Players who were saved with the same name still load.

### Touch

A touch on the table neither scrolls nor zooms. These limits apply to a finger, and not to a mouse or a pen:

- It shoots only if it's let go more than 16 screen pixels back from where its pull began, and within 70° of straight back. It can pull as softly as 1 or as hard as 100, at any angle.
- Behind the red line it can carry the puck sideways first, and any drift back while it does is no part of the pull.
- A second finger on the table gives up the pull. Nothing is played until all have lifted and a new pull begins.

### Saving and addresses

The browser saves one game, the players, the word book's counts, and the switches for hints and sound.

- A reload, or a later visit, goes on with the saved game, and later rounds deal what they would have dealt with the same word book. The aim isn't kept, and a computer that was lining up chooses afresh.
- A shot counts once it's let go, in the word book too. So in a saved game, a reload never undoes a shot, plays one twice or changes how one ends, even while pucks are sliding.
- Start and Play again replace the saved game at once, and take any seed out of the address. If there's no save, or it can't be read, the plain address starts a new game and saves it at once.
- An address such as `?seed=7` fixes a game's deals. It goes on with the saved game if that began from the same seed, and otherwise starts that seed's game.
- Opening an address never replaces the saved game with another. A seed's game is first saved when a person shoots in it or presses Next round. Until then a reload starts it afresh, even if the computer has shot, and chooses its wanted compound again, which is the same one unless the book has since counted it.
- Each address shows its own game. While saving works, Back and Forward show what a reload of that address would, and never undo a saved shot.
- Two tabs each play on undisturbed. The one that last played a shot or started a round has the save, except that the computer can't take it from another game in a tab where no person has played.
- If the browser won't save, the game still plays, and a notice says so, clear of the sliders and Slide. The older save is dropped, so a reload starts a new game until saving works again.

### The wanted compound

- Each round, and each daily attempt, names a compound that the word book lacks and that its pucks can make, as in "Wanted: sunflower", whether Hints is on or off. One that has no such compound names none, and plays as usual.
- If the usual deal has none and the book isn't complete, the round is dealt again around a compound that the book lacks. Its second half starts on the table. The first person to shoot in that round holds its first half, or the first shooter does if every seat is the computer's. A usual deal that has one stays as it is.
- Nothing is dealt in to a daily table, or to a game that began from a seed in the address, even if it goes on at the plain address. Those are the same for everyone, whatever their books have.
- It's chosen as the round or the attempt begins, and stays to the end, through a reload too, even if the book counts it elsewhere meanwhile. An attempt begins when its table first opens, or at *Try again*.
- Once a person forms it, with its halves in that order, and that shot has stopped, the line reads "Found: sunflower" for the rest of the round, even if the compound doesn't last. If the computer forms it, it's still wanted.
- A round or an attempt that was saved before compounds were wanted names none. Nothing is dealt in to the rest of such a game, since its save doesn't say whether it began from a seed.

### The daily table

*Daily* opens a puzzle for one player, which is the same for everyone on that date.

- It's today's by the device's date, at an address such as `?daily=2027-03-01`. Earlier dates from 2027-01-01 open by address. Any other value opens today's, says "There's no table for that date.", and is replaced in the address by today's date. A seed beside it is ignored. Midnight never changes an open table.
- It's one round with 16 different words, of which you hold eight. The table has four loose pucks, and two compounds of Webster's, each worth 2 or more. All start still, 400 or more along the table, and touching only a coupled partner. Each has a partner in your hand, so either compound can be stolen. No word is in more than 73 of 2027's 365 tables.
- Shots, owners, hints, news and the word book work as in a game, but Webster never shoots. After eight shots, you score your compounds' points less his, which may be negative.
- A table opens within two seconds, and shows its date and its par, which is from 10 to 20. Par is a score that can be reached, and not the best that can.
- A date's first attempt to finish is its result, and no practice, reload or other tab changes that. Any other attempt is marked "Practice", and *Try again* starts one. If two tabs finish within a few milliseconds, either may have the result, and both then show the same one.
- The streak is the number of consecutive dates, ending today or yesterday, that have a result whose first shot was played on that date.
- A finished attempt shows its score, par, the date's result and the streak. *Copy result* copies the date, the result, par and the table's address. If the browser refuses, the text is shown to copy by hand.
- *Show par*, which only a finished attempt offers, plays eight shots from the opening table that score par. It can be stopped, and counts toward nothing, not even the word book or the wanted line. It lists the shots as the sliders would show them, and the list stays up, through *Try again* too, until the table is left or reloaded.
- Each date's attempt is saved by the rules for a game, apart from other dates and from the game. One that can't be read starts afresh, and results stay. If the browser won't save, the table still plays and saved results are kept. A new result then lasts until a reload, and is saved with the next shot that can be.
- The ordinary game waits meanwhile. *Back to game* returns to the saved one, at the plain address, and Back and Forward move between them too. New game's Start also leaves the daily table, and keeps its attempt.

## Known limits

- A word book that can't be read starts again from nothing, without a notice.
- With four players, a card can hide some of its compounds at 1280 by 800 and below.
- In an upright window, the notice that saving failed covers the wanted line and part of the scores until it's dismissed.
- A browser that's killed can lose its last minute of saves, which a page can't prevent.
- Stet's pages are experimental, and this one has been tried only in Chromium, with touch emulated. Nobody has listened to the sound, or checked the word list against a dictionary.

## What's proved, and what's only tested

| Subject | Proved for every input | Only tested |
|-|-|-|
| Words | Only entries couple, and no puck has two partners. | Reading the word list |
| The deal | Each of 16 pucks starts in one place and has a possible partner. Four are on the table, and the hands are equal. | That the words differ, and the opening pucks lie apart |
| A shot | It's accepted exactly on the shooter's turn with their own puck, and launches just that puck, as aimed. | Turning the controls into a shot |
| A hit | Every touching pair is found. A hit breaks and forms couplings exactly as the rules say. | That each pair that's found gets its hit |
| Owners | A new compound is the shooter's, and forms only at a hit. An old one stays its owner's until it's hit hard or out of bounds. | |
| Out of bounds | A loose puck falls once its center reaches the end, and a compound once its clasp and a center have. Sweeping removes just the pucks short of the red line, and their partners. None is lost unless it, or a puck that it could couple with, is out. | That those two were coupled, and that sweeping waits for a still table |
| Turns | The turn passes by one seat once the table is still and swept. A round ends with its last puck, the next starts one seat on, and a game ends with its last round. | |
| Scores | Compounds score by their clasps, and add up to rounds and totals. A new round changes no total. The winners are those whom nobody beats. | That a shot leaves earlier rounds' points alone |
| A saved game | It's never in the middle of a shot, and has a player for each seat. A shot on it plays one puck and passes one turn. | Writing it, reading it, two tabs, and which game an address shows |
| The wanted compound | Rule 5 holds, and rule 6 in a game. One is named if any would do. No shot changes which, and it's found exactly when a person couples it. | Rule 6 on a daily table, and when the line changes |
| Dealing in | Every round wants one, unless the book is complete or the game is a seed's or an older save's. One that's dealt in has its halves where the rule says. The book never changes a daily table or a seed's first deal. | Telling which games those are, a seed's later deals, and that a usual deal stays if it will do |
| Names | Start's check passes exactly when the names differ. | Case, spaces, blank names, and that Start obeys the check |
| A daily table | It has 16 words that each have a partner, a hand of eight, and two compounds of Webster's, who never shoots. The score is your points less his. Shots, hits and owners are as in a game. | The rest of its deal, how often a word comes, and that par's shots score par |
| A daily result | A finished attempt becomes its date's result exactly if there's none, and changes no other. | What's copied into the result, and marking practice |
| The streak | The first shot decides whether an attempt is on time. The streak is the unbroken run of such dates. | Finding those dates |
| Dates | No table opens for a date after today, or before 2027 unless that's today. | Telling today's date, and that each date opens its own table |
| Everything else | | How pucks move, the computer, the word book's counts, and all that the page shows |

The proofs take three things on trust:

- They use the game's own sums for touching, speed and direction.
- They use the list of events that a shot makes, as do the news and the word book. It's proved to have every hit and every lost puck. That it has nothing false, and that its splits and couplings are right, is only tested, by a referee that keeps its own book of generated rounds.
- They say nothing about a call that panics or never ends.

The limits on a shot, on the number of players and on par are checked as the page runs. So is each save as it's read, and one isn't used if it breaks rule 1, 2 or 4, has a compound that's nobody's or a puck in two places, or wants a compound that its round can't make.

The time that a daily table takes to open was measured by hand. Over 2027 and 2028 it's about 0.1 s, and 0.3 s at most.

## Working on it

    stet test --scripts    # runs the tests, some of them in Chromium
    stet prove             # proves the claims
    stet release           # writes the site to site/dist

The code is in site/src. The files in the first four rows have no vars or views.

| Part | Files |
|-|-|
| Words | word_list, lexicon, couplings, deal |
| Physics | vector, motion, layout, board, fair_play (what its claims allow, and the referee) |
| Play | shot, round, turn (a shot played all at once), contest, checkpoint (what's saved), wanted, players, planner (the computer's choice), sling (a drag), forecast (the dotted line), report (the news), wording, scene (what's drawn) |
| The daily table | daily_rules, daily_deal, par (the search for it), puzzle (a date's table), attempt (what's saved), ledger (results and the streak) |
| What's open and saved | address, navigation (changing tables), game (which one, and when it's saved), game_save, daily, preferences |
| The turn in hand | shown (the table now, and a shot's animation), aiming, computer, dragging, keys |
| The device | screen, sound, copier |
| The table's drawing | stage, surface, pucks, guide, effects |
| The rest of the page | app, scores, news, controls, results, daily_results, par_list, save_notice, setup, help, word_book |

Tests and styles sit beside the file that they're for. These tests have subjects of their own:

| Tests | Subject |
|-|-|
| wanted_line, dealing_in, old_saves | The wanted compound on the page |
| touch | Fingers, either side of each limit |
| fit | The layout, from 360 by 640 and 568 by 320 up to 1920 by 1080 |
| helpers, shot_search, samples | What the other tests share |
| test/history.mjs, test/mouse.mjs | What only plain Chromium can show: pages that Back keeps alive, and a real mouse |

Take care over two kinds of change:

- Saves are checked against the word list, so after a change to it `stet check` asks you to vouch for old ones. Adding an entry is safe, but removing one makes a save that relies on it unreadable. Most page tests play on a fixed table in helpers.tests, and won't be disturbed.
- A daily table and its par are worked out from the date. So a change to the word list, the physics, daily_deal or par gives every date another table, and a test of March 1's fails to warn of that. Saved attempts would then start afresh, and results would stay, beside a different par.

The page uses Stet's look, icons, dialogs, tooltips, shortcuts and data table. It leaves out these parts:

- extra/gestures makes motions for panning and zooming, and a shot needs the point where a pull began.
- widgets/toasts would stack up a notice for every shot, where one line above the table does.
- extra/data_table draws the word book, but not the results or par's shots, which are short lists with nothing to sort.
- Stet's own notice that saving failed knows only of slots, whose keys are fixed, and each date has keys of its own. So the page draws one notice for both.
