# A Coin Comes to Rest

The sofa has been saving for years, and it would like one more deposit. This is a game on a 2D canvas. Over an evening of television you roll a purse of coins across the cushions, past Gran, Walt, Pip and the cat. Then you see the sofa cut open, with its hoard inside. There's a week of evenings to work through.

    stet run --watch    # serves it at http://127.0.0.1:8080
    stet test --scripts # needs Chromium and Python
    stet release        # writes the site to site/dist

It's written in Stet, whose pages are experimental, and has only been tried in Chromium.

## The week

| Day | Character | Shows | Purse | One star | Two stars |
|-|-|-:|-:|-:|-:|
| Monday | A quiet night in | 9 | $2.31 | $0.75 | $1.50 |
| Tuesday | Small change, heavy eyelids | 6 | $0.37 | $0.15 | $0.27 |
| Wednesday | Baking night | 7 | $1.05 | $0.45 | $0.80 |
| Thursday | The cat has the remote | 5 | $1.20 | $0.60 | $0.95 |
| Friday | Musical cushions | 7 | $1.75 | $0.90 | $1.40 |
| Saturday | Sports night, high stakes | 8 | $2.95 | $1.60 | $2.35 |
| Sunday | The grand finale | 9 | $3.66 | $2.05 | $3.00 |

- **There are seven evenings,** each with its own purse and shows, and a coin for each show. Any coin in a purse can be banked in any of that evening's shows. The later ones need the valleys.
- **Crumbs** come from Wednesday on. They slow a coin that rolls or slides on them, and do nothing else. The dots allow for them. They never cover a crack or the starting mark, and go when the show changes.
- **Someone moves** to an empty cushion in some shows from Friday on, even during a roll. For a second beforehand, the page shows who's going where.
- **Stars.** An evening has a goal for one star and a higher one for two, and the whole purse earns three. Monday's goals are $0.75 and $1.50. On other days, no single coin meets a goal.
- **A result** is what an evening banked, and is recorded only when it ends. A day's best is the most of its results, from any tab. A day is open if it's Monday, or if it or the day before has a star. The page opens on the first day without a star, or else Sunday.
- **A result that can't be read** counts as none, and is left untouched. The guide says so, and the savings warning doesn't. Saving one can't touch the savings.
- **A result that can't be saved** counts until the page closes, and isn't tried again. Its ending says so, at the top. So does the guide until the page closes, even if a later result is saved.
- **The TV guide** opens by its button or G, and stops the game. Choosing an open day starts it afresh, after asking if a coin has been rolled in an unfinished evening. Leaving an evening keeps its deposits, and records no result.
- **Each day with a star** adds a lost thing to the cutaway, which is worth no money. Sunday's star gets a farewell of its own.

## Space, the ending, unread savings and hidden coins

- **Space works a button that was reached by Tab, and does nothing else.** Held on a lean button, it leans, and on Roll or the chosen coin, it rolls. Everywhere else it rolls, including after a click or a tap on any button, until Tab is next used.
- **The evening waits for a sliding coin.** It ends 2.4 seconds after the last roll, unless a coin is sliding then. If so, it goes on until no coin has slid for a whole second, but to 6 seconds after that roll at most. A coin that falls meanwhile counts like any other, and one that's pressed against a sitter has stopped. The intervals between shows are always 2.4 seconds.
- **The page says when some savings couldn't be read.** That's a deposit or an earlier version's hoard that makes no sense to it, or that the browser refuses to read. The warning shows by each balance for as long as it's true, and those savings are left untouched. There's none while they're only loading, or when none have been saved. A browser that refuses gets it even so, since the page can't tell what's there.
- **A coin behind a sitter shows through them.** The part that a body or an arm hides has a thin dashed outline, with the sitter showing inside it, whether the coin rolls, rattles or lies flat. What's in plain view has none.

## Taking a roll back

- **At most one roll is taken back in a playing of an evening,** on any day. It costs nothing, and an evening in which none is taken back goes exactly as it would without the offer.
- **"Take it back" is offered when the rolling coin is grabbed, pocketed or dropped,** until another coin is rolled or the evening ends. The game doesn't wait. A roll that banks its coin or leaves it at rest brings no offer, even if that coin slides into a pocket a moment later.
- **It returns the evening to just before that roll,** with the coin chosen and not rolling. Coins that lay on the seat go back to where they were, even from a pocket or the rug. The ending's list leaves the roll out.
- **A coin that has fallen into a crack stays there.** The lost roll may have knocked in a coin that lay on the seat, or one may have slid in since. The roll can still be taken back, but that coin doesn't return to the seat, and it counts once, for tonight and in the balance. Here the ticket's "as though I hadn't made it" gives way to the rule that the balance is exactly what fell into the cracks.
- **R does the same as the button,** and nothing when there's no offer or while the guide or the help is open. The button never covers the seat, and a double click or tap on it rolls nothing.

## How to play

Choose a coin, and pick your moment. Press and hold on the seat, and the coin rolls off and leans toward your pointer. Or roll it with Space, and hold ← or → to lean it to its own left or right. The dots show where it's going, if the lean stays as it is and nobody shifts. They stop at a crack that will take it, and end in a cross at a pocket or the edge. R takes a lost roll back, P pauses, G opens the TV guide, and M mutes.

- A gold crack is a slot. Roll along it, or cross it slowly. The sofa holds one open, and another opens behind anyone who leans.
- A slow coin turns tighter, wobbles, and then rattles to rest. A valley gives it speed, but may end in a pocket. The cloth is darker where it's deeper, and its chevrons point downhill.
- The patch of light in front of a sitter is what they can both see and reach. A hand goes for where the coin is heading, so swerve.
- Sitters are in the way, like the back and the arms. A rolling coin is held at their side, slowed and tipped away, and a sliding one stops there. Someone who sits down on a coin eases it aside.
- A coin at rest stays on the seat, and still counts if a later one knocks it in.

## The rules that it keeps

The game moves in ticks of 1/120 of a second, which stop in a pause. Lengths are in units, and the seat is 320 wide and 120 deep. The proofs hold on every day of the week, and they share these limits:

- **They're about the game's rules, and not the page.** It's only tested that the page draws what the rules say, passes them the saved results, and carries on from the evening that it has just played, never from an older copy.
- **Saving and reading back are only tested,** for deposits and results alike. The tests include two tabs, spoiled data, and a browser that's full or refuses to read. A deposit is tested across a crash, and a result only by hand.
- **Mute is trusted to save only its own switch.** No proof stops it from writing a result, or the hoard that an earlier version saved.
- **They say nothing about a tick that panics.**

The claims measure views, reaches, bodies, pockets and cracks for themselves, in rules/yardstick.stet, so a slip in the game's measurements can't hide. They take each coin's size, and each day's purse and goals, from the game.

**A day's best is exactly the most banked in one finished playing of it, so long as results can be saved and read.**
- Proved: the tick that ends an evening records one result, with that day and what was banked. Nothing else records one, and no later tick changes that evening. A day's best is the highest of its results. A further result never lowers a best or locks a day.
- Only tested: the second and third stars, and what counts as a new best.

**At most one roll is taken back in a playing, and that neither adds nor removes a banked coin.**
- Proved: once a roll has been taken back, that evening has no more offers. With no offer, taking back does nothing. Waiting doesn't end an offer, unless the evening ends.
- Proved: taking back puts the show, the sitters, the clock, the purse and the choice as they were just before the roll. The banked coins stay the same, and no coin appears or vanishes. If none has been banked since the roll, every other coin goes back to where it was too.
- Checked on every call: a coin that has been banked since the roll is one that lay on the seat. If it weren't, nothing would be taken back.
- Only tested: which rolls bring an offer, and where the other coins go when one has been banked since. So is that an evening with nothing taken back goes as it used to, for which six recorded Mondays are replayed.

**A locked day can't be played.**
- Proved: a day can be started just when it's Monday, or it or the day before has a star. The page has no other way to start an evening, and an evening never changes its day. The opening day is the first without a star, or else Sunday, and it's always open.

**Crumbs only slow a coin, and a move comes with a second's warning.**
- Proved: no patch of crumbs covers a crack or a starting mark, and a coin turns on crumbs as it does anywhere else. A mover's timetable has a warning for just the second before each move, which names the right cushion.
- Only tested: that crumbs slow a coin, do so only on their patch, don't lean it, and go with their show. So is that the warning and the mover keep to the timetable, and that the new cushion is empty.

**A coin's turn always follows from its lean, size and speed.**
- Proved: a rolling coin turns at a rate set by its lean, divided by its radius and its speed. Not even a slope or a bump turns it in any other way. It never turns against its lean, and a slower or smaller coin turns at least as fast. It goes the way that it's heading, at its speed, unless it's right against the back, an arm or a sitter.
- Checked on every tick: its direction, lean and speed are valid numbers. The prover can't follow `sin` and `cos`, so a bad value would stop the game.
- Only tested: how the controls, slopes and bumps change the lean and speed, and the last spiral.

**A sitter grabs only for a coin in view and within reach.**
- Proved: whenever a sitter notices a coin, reaches for it or catches it, they're sitting right down with their eyes open. The coin is within about 40 degrees of where they face, and within their own reach, which is from 54 to 72 units. Nobody catches a coin without reaching first, or grabs one that's flat, even in the tick that it falls flat.
- Proved of one hand, but not of the game that uses it: an idle hand notices any coin in view and reach, and catches only one that's under its palm.
- Only tested: that anyone notices or catches a coin at all in play, which way they look, when their eyes shut, how quick they are, where a hand aims, and that only one hand gets a coin.

**The sofa's balance is exactly the value of the coins that fell into its cracks, or else the page says that some couldn't be read.** The exception is a deposit that the browser won't save. The page counts it, and says so if the browser refuses, but it's lost if the page closes before a later save works.
- Proved, of the seat: no coin appears, vanishes or turns into another. A coin is banked only over an open crack, and is always banked there unless it's rolling across too fast. It's pocketed only in a pocket and dropped only past the front edge, neither of which is over a crack, and it always falls there.
- Proved, of the savings: they're told how each coin ended exactly once, and of nothing else. Only a banked coin can become a deposit, which is of that same coin. The balance is the face value of the coins that the sofa began with, plus the deposits.
- Checked by the compiler: only savings.stet can write or remove a saved deposit, and other code can ask it to only by playing a tick. That savings.stet saves each deposit once, and nothing more, is only tested.
- Only tested: the warning, and when a crack opens and shuts, which takes 17 ticks at most.

**A coin on the seat is never inside a sitter, the sofa's back or an arm, and never jumps.**
- Proved: every coin in play is on the seat, and wholly clear of the back and the arms. Its middle is outside every sitter, to within a thousandth of a unit, even one who's sitting down or getting up. A rolling coin moves no more than 2 units in a tick. Any other coin ends each tick within 2 units of where a coin of its kind began it.
- Checked on every call: a flat coin keeps that limit because each slide is measured, and one that's too long is given up. That an ordinary slide isn't given up is only tested.
- Only tested: where along an obstacle a coin is held, and that the dots agree with the game.

**Once the last roll is over, the evening ends within 6 seconds unless it's taken back, and never sooner while a coin is sliding.**
- Proved: both parts of that rule. An interval between shows ends as soon as its time is up, whatever is sliding.
- Only tested: the 2.4 seconds, the second of quiet, that it waits no longer than those call for, and that every roll ends.

Also only tested are that any coin in a purse can reach the crack in any of that evening's shows, and that Monday's rolls are as they were before the week. That the week gets harder is tested with a robot player, which banks less each day, and almost nothing along the front edge from Wednesday. No person has played it. Tests also cover the controls, the figures on the page, and chosen pixels of the picture. test/sound.py checks that tones start only once the browser allows sound. Nothing checks which tones they are.

These are about the page, and so they're only tested too:

- **A pointer held on the seat leads the coin toward the cloth that's drawn under it,** to within a unit. The aim is compared with the drawing all over the seat, through every show of the week, and a few places are read back from the page.
- **A result that the browser refuses to save is never lost without a warning.** The warnings are compared with what's really stored, over five evenings.
- **Nothing that's laid over the picture covers the seat,** in over a hundred sizes of window.
- **A button answers a tap once,** while another finger holds the seat, rests, slides, arrives or leaves. The touch screen is emulated.
- **The picture returns by itself when the browser resets its graphics.** test/graphics_reset.py restarts the GPU process at the seat, in a pause and at the ending. The cutaway takes one frame to return. With the GPU emulated, that's a tenth of a second for a hoard of 2,000 coins, but several seconds for 20,000.

## Limits

- **Large text.** The layout is made for the browser's usual font size of 16. At 24, a small window gets scroll bars, and can cut off the sofa's remark, the balance or the help button. On a phone, the goal and the hint then cover much of the sofa.
- **Other keyboard layouts.** A and D go by their places on a US keyboard, so on AZERTY it's Q that leans left, and on Dvorak, D does nothing. The other letters go by what they type, so on a Russian layout, G doesn't open the guide. The arrows, Space and the buttons work on any.
- **A save that the browser never answers.** The page only says that a deposit couldn't be saved once the browser refuses it. If its storage hangs, as Chromium's sometimes does when the site's data is cleared with the page open, there's no such notice. The deposit counts in the balance, and is lost at a reload, though the browser asks before that.

## Where the brief was silent

- The sofa starts with 166 coins, worth $10.13, which fell in over the years. Each deposit is saved in the browser as it falls. A reload keeps the hoard, and starts a new evening.
- The stars and the goal that show during play and at the ending are that playing's own. The guide has each day's best.
- An evening that banks nothing has a result of $0.00, which is never called a new best.
- A result is unreadable too if it's negative or more than its day's purse. A browser that refuses to read texts gets the guide's warning even if nothing was saved.
- If a day's only way in is spoiled while it's being played, that evening can be finished, but not started again without a star.
- A mover goes back and forth between two cushions every 5 seconds, so that a move can't be waited out. No warning begins between shows.
- Taking back an evening's first roll leaves it as if none had been made, so Monday's hint returns, and the guide doesn't ask before leaving.
- "Take it back" is at the top right of the picture, where a thumb that's leaning or rolling won't hit it by mistake.
- The hint on how to play shows only on Monday, until the first roll. It never covers the seat, so in a small picture it goes above the sofa's back, under the goal. That holds from 320 by 480 up, or from 568 by 320 on its side, at the usual font size.
- The picture carries each valley on to the front edge, so that a whole cushion sinks and tips. The rings and chevrons show the slope that a coin really feels.
- The pointer aims at the cloth that's drawn under it, or behind a sitter that it's on. Above the seat it aims at a place behind the back, and below the front edge at one past that edge.
- Where the cutaway is too small for its captions, the lost things are numbered, and the captions are listed under it.
- Sitters ignore a coin that's lying flat, and a flat coin drops into any open crack that it slides over.
- A flat coin that would move more than 2 units in a tick stops where it was. It takes a hard knock at someone who has only just begun to sit.
- A sitter stops a coin at its middle, so its rim sinks into them. In the corner between a sitter and the back, it's the sitter who slows it and tips it away. A coin there is drawn behind them.
- The cushions give back more speed than they take, and drag grows during a roll so that it ends.
- For half a second after the seat appears, the help closes or "Take it back" is clicked, a press on the seat doesn't roll the coin, since that may be the rest of a double click.
- With several fingers on the seat, the coin follows the last one to come down. A pause forgets them all, so after one a finger has to come down again.
- Every button answers a tap once, whatever other fingers are down, in the dialogs and at the ending too. Among other fingers, a tap is a touch that ends within 30 pixels of where it began, however long it lasted.
- A browser allows no sound until a finger has been lifted, so a first roll can begin in silence on a touch screen.
- A narrow screen shows part of the sofa, and follows the coin.

## The code

site/src/rules has the game, with no vars or views, and evening.stet is the place to start. There, week/ has each day's shows, and yardstick.stet and lengths.stet are only for the proofs. site/src/picture draws it. The files beside those folders hold the page's state and views.

The page uses Stet's look, icons, dialog, shortcuts and data table. It leaves out toasts, since the sofa's remarks have a line of their own that doesn't cover the seat, and the warning about savings has to stay by the balance. The warning of a move has to follow the game's ticks, and stand still in a pause. So does "Take it back", which a toast would time out, dismiss or leave usable over the guide. The keys that lean aren't shortcuts, since they have to be held.
