# Reviews

## 2027-01-08, after "Take it back" (71c3344)

**No bug found.**

### For the owner to decide

I saw each of these. README.md gives the first three as intended, apart from the deposit that can't be saved.

1. **Should a roll that's taken back keep a coin that it knocked in?** The ticket says "as though I hadn't made it". But a coin on the seat that falls into a crack after that roll began stays banked, and counts toward the stars. So a player can knock one in, lose the roller, and roll it again. In random play, 4 of 575 take-backs kept a coin in this way. The money added up each time.
2. **Should a coin that stops, and slides straight into a pocket, bring the offer?** On Monday, lead the dime at once to (220, 30) on the seat. It comes to rest, and 1.3 seconds later the sofa says "The dime rolled into Walt's pocket", just as it does of a lost roll. There's no offer. In random play, 2 of 2,350 coins at rest were lost within a second, one after a tenth of a second.
3. **Should the page say when a result can't be saved?** With the browser's storage full, finish Monday with $0.05. The ending says "A new best for Monday!" and the guide lists it, with no warning. After a reload it's gone, as a star and the day that it opened would be. A deposit that can't be saved does bring a notice. It's lost at a reload too, and the balance then goes from $10.18 to $10.13 with no warning.
4. **Should "Take it back" work while another finger is down?** On a phone, keep the finger that led the coin on the seat, and tap the button with another. Nothing happens until the first is lifted and the button is tapped again. After the last coin there are only 2.4 seconds for that.
5. **Should the help open at its top?** At 320 by 568 and 844 by 390 it opens scrolled down to "Carry on". On the second, only the list of keys shows, with the instructions above it out of sight.

### What I tried

All but the last was on the built page in Chromium.

- **Taking back:** at once and in the next show, twice, with Caps Lock, with a lean button held, and behind the help, the guide and its question. The button is clear of the seat at 13 window sizes, with the savings warning showing.
- **Double taps** on "Take it back", up to half a second apart, and on "On to Friday". Also on the guide's Play and Close and on "Carry on", at sizes where the second tap lands on Roll, "Take it back" or the question's Start. None spent a coin, the take-back or the evening.
- **Saving:** a browser killed a second after a star, which kept the star and the balance; deposits and results that can't be saved; a spoiled hoard; and 2,000 and 20,000 deposits. Both loaded in under a second with the right balance. With no GPU, the ending's opening animation took 0.2 and 1.6 seconds a frame.
- **23 evenings of random presses and keys,** with the balance checked against Tonight at each step, against the ending's list, and after a reload.
- **700 random evenings on the rules,** over all seven days, with 5,675 rolls. Every roll ended, the longest after 25 seconds. Every coin was accounted for, and each take-back restored the sitters, the purse and the choice.

### What's called proved

In a scratch copy, these slips all passed `stet prove` together. None is in the program, and I didn't run the tests on them. README.md now says where each proof stops.

- Mute saves a result for Saturday, and an empty hoard.
- The page keeps a copy of the evening, and goes back to it any number of times.
- Choosing a coin reopens an evening that's over.
- A take-back that keeps a banked coin sends another coin on the seat sliding.
- A show's crumbs slow a coin everywhere, over the cracks too.
- No warning of a move comes when it should.
- No sitter ever notices a coin.

## 2027-01-08, a second look (03116da)

**Two small bugs, both in what's shown.** I found none in the rules or the money.

### Bugs

1. **On a small phone, Monday's hint hides the coin.**
   - Input: open the page in a new browser, in a window of 375 by 553, 360 by 560 or 320 by 568.
   - Right answer: the coin shows on its mark, with its dots. README.md has the player choose a coin and pick a moment, and the hint itself says "lead the coin into the gold crack".
   - What it did: the hint lies over the whole coin, all of its dots and the near end of the crack, until the first roll. So a newcomer has to roll without seeing where the coin starts or which way it faces. At 360 by 640 and the taller sizes that I tried, the coin is clear.
2. **The cutaway goes blank after the browser resets its graphics.**
   - Input: in a Chromium with GPU drawing on, finish an evening, and wait 10 seconds at the ending. Then restart the GPU process, as a driver's reset does. I used `Browser.crashGpuProcess`, with `--enable-gpu --use-angle=swiftshader --ignore-gpu-blocklist --enable-gpu-rasterization --enable-unsafe-swiftshader`.
   - Right answer: the picture comes back, as the seat's does after the same reset. SPEC.md says that the evening ends with a cutaway view of the hoard.
   - What it did: the browser restored the canvas, but it was still empty 30 seconds later. Resizing the window brought the picture back. The figures beside it were right throughout.

### For the owner to decide

I saw each of these. The five questions above still stand.

1. **Should the page say when a save is taking too long?** Bank a nickel, finish Monday, and clear the site's data with the page still open. In 10 of 96 tries, the savings warning came on and stayed, and the balance still counted the cleared nickel. In 4 of those, Chromium's own storage had stopped answering. The next nickel then showed in the balance, brought no "couldn't be saved" notice in 10 seconds, and was gone after a reload. The browser did ask before reloading. README.md says that the page tells of such a deposit at the time.
2. **Should the layout allow for large text?** With the browser's font size at 24 in place of 16, a window of 1024 by 640 has the help button off its right side, and the sofa's remark cut off above and below. At 390 by 664 the balance is cut off, and the goal and the hint cover nearly all of the sofa. Both windows get scroll bars.
3. **Should the keys work on any keyboard?** The help says "A or D", but those go by their places on a US keyboard. On AZERTY, A does nothing and Q leans left, and on Dvorak, D does nothing. G goes by its letter, so on a Russian layout its key does nothing. The arrows and the buttons are still there.
4. **Should "Your changes couldn't be saved" keep clear of the buttons?** At 390 by 664 it covers the three coins and Roll, and it stays until it's dismissed.

### What I tried

All but the last was on the built page in Chromium.

- **A perfect week,** from a new browser, by the keyboard, with all 51 coins banked by routes that were found on the rules. Each day gave three stars, its lost thing, the right list and the right hoard. Sunday had its farewell, and the balance was $23.42 before and after a reload. Memory grew by less than a megabyte.
- **Upgrading:** two earlier builds and this one, open together, each banking coins. All four deposits counted.
- **Saving:** over plain HTTP under a name other than localhost, and in a tab that was frozen, or left and returned to by Back, while another played. All were right. A reload in the very frame of a deposit loses it, but the browser asks first.
- **Dialogs and the focus:** Escape several times over, clicks outside, Enter and Space held across a change of screen, and going from Sunday's ninth show to Thursday, which has five.
- **Layout:** each of the 51 shows' titles and advice, put into the dock at 19 window sizes, the ending on small screens, and forced colors.
- **420 evenings on the rules,** with 3,060 rolls, steered at random places and at coins on the seat. At every tick I measured the turn, the 2-unit limit and the room on the seat, and for each of 547 grabs, the view and the reach. All held.

## The owner's answers to both

Both bugs have been mended. The page now warns of a result that can't be saved, and buttons answer a second finger. The other questions need no change, and README.md gives the limits.
