# A Coin Comes to Rest

The sofa has been saving for years, and it would like one more deposit. In this game you roll a purse of coins across its cushions during an evening of television, past Gran, Walt, Pip and the cat, and try to lean each coin into a crack. Then you see the sofa cut open, with its hoard inside. There is a week of evenings to work through.

The game is a web page that draws on a 2D canvas. It's written in Stet, whose pages are experimental, and it has only been tried in Chromium.

## How to run it

You need Stet, and Node 22.15 or later. From the top of the project, run this, and open http://127.0.0.1:8080.

    stet run --watch

The next two commands check the game. The first proves its claims. The second runs its tests, which need Chromium and Python 3 and take several minutes.

    stet prove --thorough
    stet test --thorough --scripts

This one proves and tests the game too, and then writes the finished site to site/dist.

    stet release

## How to play

A new player starts on Monday, with a nickel standing on its mark at the left of the seat. For a first roll, wait a second, and then press on the middle of the gold crack and keep holding. The nickel rolls off, leans toward your pointer, and may circle before it drops in. After about seven seconds the sofa says "One nickel, received with thanks."

Each show gives you one roll. Choose one of the coins under the picture, pick your moment, and either press and hold on the seat or use the keys. Small coins are nimble, and large ones hold a line.

| Key | What it does |
|-|-|
| 1, 2 or 3 | Chooses the first, second or third coin. |
| Space | Rolls the chosen coin. |
| ← or A | Leans the coin to its own left while it's held. |
| → or D | Leans the coin to its own right while it's held. |
| R | Takes a lost roll back. |
| P | Pauses, and shows the help. |
| G | Opens the TV guide, where you choose a day. |
| M | Turns the sound off or on. |
| Tab | Moves to the next button, which Enter then presses. |
| Escape | Closes the help or the guide. |

There are buttons for all of the game's own keys, so a mouse or a touch screen is enough.

## The rules

The game moves in ticks of 1/120 of a second, which stop in a pause. Lengths are in units, and the seat is 320 wide and 120 deep.

### Coins and cracks

- **A coin's turn always follows from its lean, size and speed.** A slow coin turns tighter, wobbles, and then rattles to rest.
- A valley gives a coin speed, but may end in a pocket. The cushions give back more speed than they take, and drag grows during a roll so that it ends.
- A gold crack is a slot, so a coin has to roll along it or cross it slowly. The sofa holds one crack open, and another opens behind anyone who leans. A crack takes at most 17 ticks to open or shut.
- A coin at rest stays on the seat, and still counts if a later one knocks it in. A flat coin drops into any open crack that it slides over.
- Crumbs come from Wednesday on. They slow a coin that rolls or slides on them, and do nothing else. They never cover a crack or the starting mark, and they go when the show changes.

### Sitters

- **A sitter grabs only for a coin in view and within reach.** The patch of light in front of them is what they can both see and reach. A hand goes for where the coin is heading, so a swerve can dodge it. Sitters ignore a coin that's lying flat.
- **A coin on the seat is never inside a sitter, the sofa's back or an arm, and it never jumps.** A rolling coin is held at their side, slowed and tipped away, and a sliding one stops there. Someone who sits down on a coin eases it aside.
- A sitter stops a coin at its middle, so its rim sinks into them. In the corner between a sitter and the back, it's the sitter who slows it and tips it away.
- A flat coin that would move more than 2 units in a tick stops where it was. That takes a hard knock at someone who has only just begun to sit.
- In some shows from Friday on, someone moves to an empty cushion, even during a roll. They go back and forth between two cushions every 5 seconds, so the move can't be waited out. For a second beforehand, the page shows who is going where. No such warning begins between shows.

### Taking a roll back

- **At most one roll is taken back in a playing of an evening,** on any day. It costs nothing, and an evening in which none is taken back goes exactly as it would without the offer.
- "Take it back" is offered when the rolling coin is grabbed, pocketed or dropped, until another coin is rolled or the evening ends. The game doesn't wait for an answer. A roll that banks its coin or leaves it at rest brings no offer, even if that coin slides into a pocket a moment later.
- Taking back returns the evening to just before that roll, with the coin chosen and not rolling. Coins that lay on the seat go back to where they were, even from a pocket or the rug, and the ending's list leaves the roll out. If it was the first roll, the evening is as if none had been made, for the hint and the guide too.
- A coin that has fallen into a crack stays there, so that the balance stays exact. The lost roll may have knocked it in, or it may have slid in since. The roll can still be taken back, and that coin counts once, for tonight and in the balance.
- R does the same as the button. It does nothing when there's no offer, or while the guide or the help is open.

### The end of an evening

- The interval between two shows is always 2.4 seconds.
- **The evening ends 2.4 seconds after its last roll, unless a coin is sliding then.** If one is, the evening goes on until no coin has slid for a whole second, but to 6 seconds after that roll at most. A coin that falls meanwhile counts like any other, and one that's pressed against a sitter has stopped.
- The ending shows a cutaway of the hoard. Each day with a star adds a lost thing to it, which is worth no money. Where the cutaway is too small for its captions, the lost things are numbered, and the captions are listed under it.
- A star on Sunday gets a farewell of its own.

### The week

| Day | Character | Shows | Purse | One star | Two stars |
|-|-|-:|-:|-:|-:|
| Monday | A quiet night in | 9 | $2.31 | $0.75 | $1.50 |
| Tuesday | Small change, heavy eyelids | 6 | $0.37 | $0.15 | $0.27 |
| Wednesday | Baking night | 7 | $1.05 | $0.45 | $0.80 |
| Thursday | The cat has the remote | 5 | $1.20 | $0.60 | $0.95 |
| Friday | Musical cushions | 7 | $1.75 | $0.90 | $1.40 |
| Saturday | Sports night, high stakes | 8 | $2.95 | $1.60 | $2.35 |
| Sunday | The grand finale | 9 | $3.66 | $2.05 | $3.00 |

- Each evening has its own purse and shows, with a coin for each show. Any coin in a purse can be banked in any of that evening's shows, though the later evenings need the valleys.
- The whole purse earns three stars. After Monday, no single coin meets a goal. The stars and the goal that show during play and at the ending are that playing's own, and the guide has each day's best.
- **A locked day can't be played.** A day is open if it's Monday, or if it or the day before has a star. The page opens on the first day without a star, or else on Sunday, and a reload starts a new evening.
- The TV guide stops the game. Choosing an open day starts it afresh, after asking if a coin has been rolled in an unfinished evening. Leaving an evening keeps its deposits.

### Results

- A result is what an evening banked, and it's recorded only when the evening ends. An evening that banks nothing has a result of $0.00, which is never called a new best.
- **A day's best is exactly the most of its results,** from any tab, so long as results can be saved and read. Saving one can't touch the savings.
- A result that can't be read counts as none, and is left untouched. That includes one that's negative or more than its day's purse. The guide warns of it, and the savings warning doesn't. A browser that refuses to read its saved texts gets the guide's warning even if nothing was saved.
- If a day's only way in is spoiled while it's being played, that evening can be finished, but it can't be started again without a star.
- A result that can't be saved counts until the page closes, and isn't tried again. Its ending says so, at the top. So does the guide until the page closes, even if a later result is saved.

### The savings

- **The sofa's balance is exactly the value of the coins that fell into its cracks,** or else the page says that some couldn't be read. The sofa starts with 166 coins, worth $10.13, which fell in over the years.
- Each deposit is saved in the browser as it falls, so a reload keeps the hoard. A hoard that an earlier version of the game saved is still read, in place of the starting coins, and new deposits join it.
- Savings can't be read if a deposit or an earlier version's hoard makes no sense to the page, or if the browser refuses to read it. The warning shows by each balance for as long as that's true, and those savings are left untouched. There's no warning while they're only loading, or when none have been saved. A browser that refuses gets it even so, since the page can't tell what's there.
- The exception to the exact balance is a deposit that the browser won't save. The page counts it, and says so if the browser refuses, but it's lost if the page closes before a later save works.

### The controls

- A pointer that's held on the picture leads the coin toward the cloth that's drawn under it, or behind a sitter that it's on. Above the seat it aims at a place behind the back, and below the front edge at a place past that edge.
- With several fingers on the seat, the coin follows the last one to come down. A pause forgets them all, so afterward a finger has to come down again.
- Every button answers a tap once, whatever other fingers are down, in the dialogs and at the ending too. Among other fingers, a tap is a touch that ends within 30 pixels of where it began, however long it lasted.
- For half a second after the seat appears, the help closes or "Take it back" is clicked, a press on the seat doesn't roll the coin, since it may be the rest of a double click or tap.
- Space works a button that was reached by Tab, and does nothing else. Held on a lean button, it leans, and on Roll or the chosen coin, it rolls. Everywhere else it rolls, including after a click or a tap on any button, until Tab is next used.

### The picture

- The dots show where the coin is going, if the lean stays as it is and nobody shifts. They allow for crumbs. They stop at a crack that will take the coin, and end in a cross at a pocket or the edge.
- The cloth is darker where it's deeper. The picture carries each valley on to the front edge, so that a whole cushion sinks and tips, but the rings and chevrons show the slope that a coin really feels. The chevrons point downhill.
- A coin in the corner between a sitter and the back is drawn behind the sitter.
- A coin behind a sitter shows through them. The part that a body or an arm hides has a thin dashed outline, with the sitter showing inside it, whether the coin rolls, rattles or lies flat. What's in plain view has no outline.
- A narrow screen shows part of the sofa, and follows the coin.
- Nothing that's laid over the picture covers the seat. That holds from 320 by 480 up, or from 568 by 320 on its side, at the usual font size. "Take it back" is at the top right, where a thumb that's leaning or rolling won't hit it by mistake.
- The hint on how to play shows only on Monday, until the first roll. In a small picture it goes above the sofa's back, under the goal.
- The picture returns by itself when the browser resets its graphics.

## What is proved

The proofs hold on every day of the week. They're about the game's rules and not the page, and they say nothing about a tick that panics. The claims measure views, reaches, bodies, pockets and cracks for themselves, in rules/yardstick.stet, so a slip in the game's measurements can't hide. They take each coin's size, and each day's purse and goals, from the game.

- **Turning.** A rolling coin turns at a rate set by its lean, divided by its radius and its speed, and no slope, bump or crumb turns it in any other way. It never turns against its lean, and a slower or smaller coin turns at least as fast. It goes the way that it's heading, at its speed, unless it's right against the back, an arm or a sitter.
- **Grabbing.** A sitter who notices, reaches for or catches a coin is sitting right down with their eyes open. The coin is within about 40 degrees of where they face, and within their own reach of 54 to 72 units. Nobody catches a coin without reaching first, or grabs one that's flat, even in the tick that it falls flat. An idle hand notices any coin in view and reach, and catches only one that's under its palm, but that is proved of one hand and not of the game that uses it.
- **Obstacles.** Every coin in play is on the seat, and wholly clear of the back and the arms. Its middle is outside every sitter, to within a thousandth of a unit, even as they sit down or get up. A rolling coin moves no more than 2 units in a tick, and any other ends each tick within 2 units of where a coin of its kind began it.
- **Crumbs and moves.** No crumbs cover a crack or a starting mark. A mover's timetable has a warning for just the second before each move, which names the right cushion.
- **Falling.** No coin appears, vanishes or turns into another. A coin is banked only over an open crack, and always is unless it's rolling across too fast. It's pocketed only in a pocket and dropped only past the front edge, neither of which is over a crack, and it always falls there.
- **The balance.** The savings are told how each coin ended exactly once, and of nothing else. Only a banked coin can become a deposit, which is of that same coin. The balance is the face value of the starting coins plus the deposits. The compiler checks that only savings.stet can write or remove a deposit, and that other code can ask it to only by playing a tick.
- **Taking back.** An evening has no more offers once a roll has been taken back, and with no offer, taking back does nothing. Waiting doesn't end an offer, unless the evening ends. Taking back restores the show, the sitters, the clock, the purse and the choice, and the banked coins stay the same. If none has been banked since the roll, every other coin goes back too.
- **The ending.** It comes within 6 seconds of the last roll, unless that's taken back, and never sooner while a coin is sliding. An interval between shows ends as soon as its time is up.
- **Results.** The tick that ends an evening records one result, with that day and what was banked. Nothing else records one, and no later tick changes that evening. A day's best is the highest of its results, and a further result never lowers a best or locks a day.
- **Days.** A day can be started just when it's open, the page has no other way to start one, and an evening never changes its day. The opening day follows its rule, and is always open.

Three things are checked as the game runs. A coin's direction, lean and speed have to be valid numbers, or the game stops, since the prover can't follow `sin` and `cos`. A flat coin keeps its 2-unit limit because each slide is measured. And nothing is taken back unless each coin that was banked since the roll is one that lay on the seat.

## What is only tested

- **Rolling.** Tests cover how the controls, slopes and bumps change the lean and speed, the last spiral, and that every roll ends. They also cover where along an obstacle a coin is held, that an ordinary slide isn't given up, when a crack opens and shuts, and that the dots agree with the game.
- **Sitters.** Tests cover that anyone notices or catches a coin at all, which way they look, when their eyes shut, how quick they are, where a hand aims, and that only one hand gets a coin. They also check that a mover and the warning keep to the timetable, and that the new cushion is empty.
- **Crumbs.** Tests check that they slow a coin only on their patch, don't lean it, and go with their show.
- **The evening.** Tests cover which rolls bring an offer, and where the other coins go when one has been banked since. They time the 2.4 seconds and the second of quiet, and check that the wait is no longer. Six recorded Mondays, with nothing taken back, have to replay exactly.
- **The week.** Tests cover the second and third stars, what counts as a new best, and that every coin can reach the crack in every show of its evening. A robot player banks less each day, and almost nothing along the front edge from Wednesday. No person has played the week.
- **Saving.** Tests check that each deposit is saved once, that nothing more is, and that the warnings agree with what's stored. They use two tabs, spoiled data, and a browser that's full or refuses to read. A deposit is tested across a crash, and a result only by hand. No proof stops Mute from writing a result or an earlier version's hoard.
- **The page.** Tests check that it draws what the rules say, passes them the saved results, and never goes back to an older copy of the evening. They cover the controls, the first roll above, the figures and chosen pixels. They check the aim to within a unit through every show, the uncovered seat in over a hundred sizes of window, and taps among other fingers on an emulated touch screen.
- **Graphics and sound.** One script restarts the GPU process at the seat, in a pause and at the ending. Another checks that tones start only once the browser allows sound, but nothing checks which tones they are.

## Limits

- **The layout is made for the browser's usual font size of 16.** At 24, a small window gets scroll bars, and can cut off the sofa's remark, the balance or the help button. On a phone, the goal and the hint then cover much of the sofa.
- **The letter keys depend on the keyboard's layout.** A and D go by their places on a US keyboard, so on AZERTY it's Q that leans left, and on Dvorak, D does nothing. The other letters go by what they type, so on a Russian layout, G doesn't open the guide. The arrows, Space and the buttons work on any.
- **A save that the browser never answers brings no notice.** Chromium's storage sometimes hangs like that when the site's data is cleared with the page open. The deposit counts in the balance, and is lost at a reload, though the browser asks before that.
- **A first roll can begin in silence on a touch screen,** since a browser allows no sound until a finger has been lifted.
- **A very large hoard is slow to draw.** After a reset of the graphics, the cutaway takes one frame to return. With the GPU emulated, that's a tenth of a second for 2,000 coins, but several seconds for 20,000.

## The code

Everything is in site/src, apart from the style sheets in site/ and the scripts in test/.

- rules/ has the game, with no vars or views. Start at evening.stet, whose `step` plays one tick. week/ has each day's shows, and yardstick.stet and lengths.stet are only for the proofs.
- picture/ draws the game on the canvas, starting from scene.stet and cutaway.stet.
- The files beside those folders hold the page's state and views. app.stet puts the page together, game.stet drives the clock, and savings.stet and results.stet keep what's saved.

A test is in the .tests file that's named for its subject. The page's tests share their steps in helpers.tests. The rules' tests share theirs in rules/rule_helpers.tests, and build their evenings in rules/evening.fakes. The yardstick, the spec functions and the tests' own measurements repeat some of the game's numbers on purpose, so keep them apart from the code that they check.

The page uses Stet's look, icons, dialog, shortcuts and data table. It leaves out toasts, since the sofa's remarks have a line of their own that doesn't cover the seat, and the warning about savings has to stay by the balance. The warning of a move has to follow the game's ticks, and stand still in a pause. So does "Take it back", which a toast would time out, dismiss or leave usable over the guide. The keys that lean aren't shortcuts, since they have to be held.
