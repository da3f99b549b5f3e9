# Reviews
The bugs in these two reviews have since been fixed, and their questions for the owner settled. README.md has the rules as they now stand.

## 2027-01-08, after Wash
Places are in centimeters from the table's center, with y downward. Each case starts on a fresh table with Demo off.

### One bug: Wash washes the piece beside the one that's pressed
- **Input.** In a window of 1280 by 800, take the polyester sock at (−44, −14), carry it by way of (−44, 10) to (−44, 27), hold it there for a second and let go. It lies across the wool scarf, and their tags read −75 and +75. Wait three seconds, and sew the sock from (−42, 14) to (−45, 27). Choose Wash, and click the scarf's yellow diamond at (−52.5, 26), just left of the sock. The pixel there is the scarf's.
- **Right answer.** The scarf is washed, and the sock keeps its charge, seam and place. "A press with Wash washes the top piece where it lands", and only the scarf lies there.
- **What it did.** It washed the sock, which lost its charge and its seam and went back to its place. The scarf kept its +75. Nothing can undo that.
- **Also seen** with clicks on the scarf at (−34, 35.5) and (−21, 29), and on the scarf at (−15.5, 29) beside the balloon of the ticket's case 1, which washed the balloon. The band that goes wrong reaches up to 2.4 cm beyond a sock's outline, 2.1 beyond the balloon's and 1.75 beyond a scarf's. So a narrower strip of a lower piece can't be pressed at all.
- **On bare table too.** A click at (−44, 18.5), above the wool scarf, washes it and chooses Drag, though "a press on bare table washes nothing". The owner may want that much slack where there's no other piece.

### For the owner to decide
1. **Closing the photograph can wash a piece that can't be seen.** Rub the balloon on the wool scarf, let go, choose Wash, open Photograph and press it at (−60, 25). The photograph closes, and the scarf's +1,015 is gone, as any seam would be. Should a press that closes the photograph wash anything?
2. **A piece that another hand holds is washed but doesn't go back,** even once it's let go. README.md says so, but the ticket says that a washed piece goes back, with no exception.
3. **A washed piece can pick up charge at once.** In the ticket's case 5, carry the sock in half a second and wash the balloon just as the sock is let go. The sock slides 1 cm more, and leaves the balloon with +20. A quarter of a second later it leaves none.
4. **A very quick stroke of the needle jumps.** If one move of the pointer clears a sock that lies on a scarf, the seam runs under the sock and leaves it unsewn. A stroke from (−44, 5) to (−44, 45) in two moves crosses the wool scarf and sews nothing. In three moves it sews.

### To try on the real table
These two showed only with input that I scripted, so they aren't counted as bugs.

- **A pen may not work the buttons.** Chromium's simulated pen sends no touch events, and works them. When I sent a pen's pointer events along with touch events, as a tablet's stylus may, the button did nothing and canceled the `touchend`, which would stop the click.
- **The mouse's hand stays pressed if its release is never reported,** as may happen when a right click opens a menu in the middle of a drag. It stayed so while the mouse moved with no button down, until the next click.

### Tried, and found nothing
- **On the page, in Chromium with a software GPU:** 350 random moves of three fingers, the mouse, the keyboard and the buttons, with the totals and tags adding up after each. Washing a pair that had sparked, washing again and running the demonstration, after which Save gave the same file. Shrinking the table to nothing and back. Two mouse buttons at once, and a release off the table. Thirty windows from 320 by 568 to 3840 by 2160, where the only flaw was that the totals' box is 2 pixels too wide at 568 by 320.
- **On the world without a page:** 150 random games of three hands with every tool, which all came to rest. 400 two-handed pulls, which never stretched a piece by more than 9.1%. Every pair of unlike pieces rubbed hard and peeled, fast and slowly, which always sparked. Two hours of the demonstration, which sparked in every minute.
- **Not tried:** a real GPU, touch table or pen, any other browser, and the sound.

## 2027-01-08, a second look
This one looked at what the first didn't: a piece that's folded onto itself, the keyboard's focus, the sound, memory and a very full film. Places and starts are as above. All three bugs were seen on the page, in Chromium at 1280 by 800 with simulated fingers. The counts of stitches, and of charge on a seam, are from the same moves on the world without a page.

### Bug 1: a short stroke across a folded scarf sews its whole length
- **Input.** Take the wool scarf with two fingers, at (−74, 22) and (−14, 29). Carry them to (−48, 25) and (−40, 26) in a second, and hold them there for two. The scarf makes a U whose ends touch. With a third finger, tap Sew, and draw from (−46, 22) to (−42, 22) in a second.
- **Right answer.** A stitch or two on each end, where the needle went. It moved 4 cm, and never came near the rest of the scarf.
- **What it did.** It sewed 34 stitches, about 68 cm of thread, all round the inside of the U and up to 15 cm from the needle. Only a wash takes that out.
- **Also seen.** A stroke from (−48, 23) to (−40, 23) does the same. Once that scarf is spread out, charge that's rubbed onto one end races to the other, over cloth that nobody sewed. With the holding fingers at (−44, 25) and (−44, 26), so that the ends overlap, a stroke from (−48, 25) to (−40, 27) sews several seams from end to end.

### Bug 2: another's click takes the keyboard's focus, and Space then wipes the table
- **Input.** Tab to the table, press Space to take the balloon, and move it with an arrow. With the mouse, click Photograph and then Start over. With a finger, rub the balloon on the wool scarf and pull it away, which put 31 strikes on the film. Now press an arrow, and then Space.
- **Right answer.** The arrow moves the keyboard's hand, and Space presses it. The keyboard never left the table, and README.md says that "nobody else's click or tap takes that focus from it", and that hands whose presses were ended do nothing "until they press again".
- **What it did.** The arrow did nothing, and Space worked Start over. The charge and the 31 strikes were gone.
- **Also seen** after two clicks on Photograph, when Space opened the photograph again, and after one click on Start over when the keyboard had just tabbed to the table. A click on New film takes the focus too.

### Bug 3: two seams on one scarf share nothing where they cross
- **Input.** Sew the wool scarf from (−70, 18) to (−70, 28), and from (−12, 29) to (−30, 31). Rub the balloon on it as in the ticket's case 1, and wash the balloon. Take the scarf at (−74, 22) and (−14, 29), carry those fingers to (−40, 25) and (−47, 24) in a second, and hold them for ten. One end lies on the other, and the picture shows the two seams crossing. Spread the scarf out again.
- **Right answer.** About 45 of the second seam's 120 units go to the first, which has 6 of their 16 sites. README.md says that charge races "into any thread that it meets", and that "threads which meet share their charge at once". They would if the seams were on two pieces.
- **What it did.** The first seam got none.

### For the owner to decide
1. **Someone who has only watched can get a photograph with strikes on it.** Turn Demo on, and press Photograph as soon as the caption tells of a spark. The film opens blank, but the pieces that the demonstration dropped go on sparking, and 20 seconds later it had 5 strikes. That keeps to README.md, since the demonstration has stopped, but those strikes would also go on a photograph that a visitor meant to save.
2. **The first review's bug and questions are still open,** since no code has changed.

### Tried, and found nothing
- **On the page:** With Sound on, each strike started just one sound, which wasn't silent, at 30, 60 and 144 frames a second. Memory leveled off over 60 presses of Start over and ten minutes of the demonstration, with the drawing calls left out. On a film of 859 strikes, the first 31 had all but vanished. A heap of six sewn pieces was dragged about with no error. In 25 windows with a touch screen's larger buttons, no tool's hint made the table jump, and nothing was cut off but the 2 pixels that are noted above. While the keyboard's hand was pressed, taps, clicks and a right click left it its focus.
- **On the world without a page:** 96 one-handed drags of the wool scarf, none of which left it folded, so bugs 1 and 3 seem to need two hands on the piece. 48 two-handed bends and pulls, none of which opened a hole for spray or sparks to pass through. A charged balloon held still in 18 ways near the scarf that it had rubbed, which was always at rest within two seconds.
- **Not tried:** a real GPU, touch table or pen, any other browser, and listening to the sound.
