# Reviews

## 2027-01-09, of 46d6d50

I found two small bugs, both in the fields where she words a pin. I found none in the search, or in
saving and loading a file.

### Bugs

To see either, pin the first card for budget and flood, open the Shortlist, and use the field for
the leak. Both were seen in Chromium, with its real keys and clipboard.

1. **A paste that doesn't fit can damage words that she had already written.**
   - Input: type `The Secretary for Transport`. At its end, paste ` and the Ministry of Transport`.
   - Right answer: `The Secretary for Transport an`, or the paste refused. README.md says that her
     words are kept as she typed them, and she only added to these.
   - What it did: saved `The Secretary for Tr Transport`, with no notice. The browser's Undo didn't
     bring her words back in a case like it.
   - Other pastes come out as text that she never wrote. Pasting ` and the Ministry of the Economy`
     after `The Treasury` gives `The Treasury and the Ministryy`. Pasting
     `The Department for Work and Pensions` over `Taxes` gives `The Department for Work and Ps`.
2. **A label that's within its 30 characters is cut short, if it has an emoji and the field was
   full.**
   - Input: type `The Department of Public Works`, which is 30 characters. Select it all, and paste
     `Déjà vu 🌊 all over again, Sam!`, which is 30 too.
   - Right answer: the whole of what she pasted. README.md says that a label of up to 30 characters
     is kept exactly, and that an emoji like this counts as one.
   - What it did: saved `Déjà vu 🌊 all over again, Sam`, with no notice.
   - Typing loses a key too. With that whole label in the field, select the `!` and type `?`. The
     `!` goes, and the `?` never arrives.

### For the owner to decide

I saw each of these. None breaks a rule in README.md, but each could cost her work or time.

1. **Going from the office to her laptop and back doesn't carry on from where she was.** On the
   laptop she rewords a caption, erases another, unpins a pin, restores a link and brings back a
   scene. Loading that file at the office carries over none of the five, and the notice only
   mentions the wording. README.md already asks whether a load should take anything away.
2. **An unpinned pin's words are easily lost for good.** If she unpins two worded pins in a row,
   Undo brings back only the second. Loading a file ends the Undo too. Pressing Pinned and then Pin
   on a card looks as if it changes nothing, but the words are gone unless she presses Undo.
3. **Words that couldn't be saved are lost if another tab unpins that pin,** even if she presses
   Undo there. The warning then goes, as if they had been saved.
4. **While her stored notebook is unreadable, Save to a file downloads a blank one,** under the
   usual name. Nothing says that it's blank, so she could keep it in place of a good copy.
5. **The Shortlist slows down as the months go by.** Should it have to stay quick at these sizes?

   | Pairs | Pins | Strikes | Opening it | Each strike or Drawn lately there |
   |-|-|-|-|-|
   | 20 | 60 | 100 | 0.4 s | 0.3 s |
   | 60 | 180 | 300 | 1.8 s | 0.9 s |
   | 120 | 360 | 500 | 3.6 s | 2.9 s |
   | 250 | 750 | 800 | 10 s | 7 s |

6. **Two tabs that save in the same millisecond lose a change,** 6 times out of 6, and none at 50 ms
   apart. The owner has already accepted this.

### What I tried

All of it was on the built page, in Chromium.

- **The search,** against a separate model that tries every walk: 89 searches at all three reaches,
  with 300 strikes, links of her own, and scenes on either side of their last day aside. The scenes,
  their order, their chains' lengths and their numbers of castings all agreed.
- **Files:** cut short, doubled, nested in other JSON, a million brackets deep, reformatted with a
  byte-order mark, with a repeated key, with an impossible or far-off date, and with unknown scenes.
  Also loading one twice, and loading one after the browser's data was cleared.
- **Storage** that's full, blocked, cleared or damaged, and typing in one tab while another reloads.
- **Subjects** that are empty, `__proto__`, numbers, emoji, punctuation or in other scripts, each
  over a reload. Also keeping a subject, and leaving its field in the middle of an edit.
- **Presses and print:** double clicks, a held Enter, Undo inside an open sketch, and nine roughs
  with long words printed on A4, Letter and sideways.

## 2027-01-09, a second review, of f18d2d4

I looked where the review above didn't. I found one small bug, in how a rough is printed, and no
lost data or wrong result. The code hasn't changed since that review, so its two bugs are still open.

### Bugs

1. **A printed rough has a cross in place of each link, as if they were all struck out.**
   - Input: with a blank notebook, open the first card for budget and flood, and print it with
     Background graphics off, as it is by default. I used Chromium's PDF.
   - Right answer: each chain's words joined up, as on the screen or the pitch sheet. SPEC.md says
     that a result's links are shown, and README.md that only what's really struck out is drawn
     crossed out.
   - What it did: printed `budget ⊗ deficit ⊗ the leak` and `flood ⊗ the sea`, each down a column,
     with no lines. On paper, nothing says that the crosses were buttons. With Background graphics
     on, the lines are printed, with a cross on each.

### For the owner to decide

I saw each of these. None breaks a rule in README.md.

1. **A strike's notice covers an open sketch's buttons.** On a phone (390 × 844), with the sketch
   scrolled to its end, Undo lies right on top of Print the rough for the notice's ten seconds. A tap
   that's meant for Print would restore the link. At 1280 × 720 the notice covers Print and Copy
   notes.
2. **A link that's said to be removed can go on supporting results.** Link budget to lottery. Then
   search for lottery, whose own links don't show budget, so add that too, and remove it. The notice
   says "Removed lottery – budget", but eight chains still begin that way, by the first link. It's
   the same if she adds and removes a link that the web already has, such as budget – deficit.
3. **From the keyboard, setting a scene aside loses her place.** After Not today on the eleventh card
   for budget and flood, Tab goes to the first card, and it takes 85 presses to get back.
4. **Some subjects can't be kept as she typed them.** "A levels" becomes "levels", with no offer,
   since an article is always dropped. A pasted "The Department of Government Efficiency" becomes
   "department of government e". README.md doesn't say that a subject stops at 30 characters.
5. **The released site only runs at the top of a web server's address.** In a folder, or opened as
   /index.html, it says "There's nothing at this address". Opened from the disk, it asks to be put on
   a web server. README.md doesn't say so.

### What I tried

I drove the built page in Chromium. The phone, its touches and composed text were emulated.

- **The Shortlist, the map and open sketches,** against a separate model, after each of 1,174
  random steps in two tabs, 278 of them on the released site. Every chain was unbroken, unstruck and
  as good as any, and pins were on hold just when they should be. I read the map by its drawn lines.
- **Killing the browser** just after a strike, a Restore or a caption: nothing was lost. Also coming
  Back to the page, or waking a frozen tab, after another tab's strike, and typing a caption while
  the storage filled up.
- **Dates:** a page left open over midnight, a change of time zone, and Thai, Persian, Arabic and
  German browsers.
- **Text:** dead keys, pinyin and composed words at a label's limit, labels in other scripts or with
  HTML, and damaged addresses. Tidying a subject twice changes nothing, with any one character below
  U+20000 in it.
- **Files** of up to 700 MB, in UTF-16 or Windows-1252, or with one bad byte. Each was refused within
  2 s.
- **The drawings:** where each label points, in all 48 scenes. Also printing from dark mode, and with
  a notice showing.
- **Touch:** double taps, and tapping Keep or Surprise me in the middle of typing a subject.
- **Speed,** with 750 pins and 800 strikes: 0.1 s for a key in a caption, 0.2 s for a strike on a
  card, and 0.4 s for Surprise me.
