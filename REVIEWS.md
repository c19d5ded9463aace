# Reviews

## 2027-01-09, of 46d6d50

I found two small bugs, both in the fields where she words a pin. I found none in the search, or in
saving and loading a file.

### Bugs

To see either, pin the first card for budget and flood, open the Shortlist, and use the field for
the leak. Both were seen in Chromium, with its real keys and clipboard.

1. **A paste that doesn't fit can damage words that she had already written.**
   - Input: type `The Secretary for Transport`. At its end, paste ` and the Ministry of Transport`.
   - Right answer: `The Secretary for Transport an`, or the paste refused. README.md says that her
     words are kept as she typed them, and she only added to these.
   - What it did: saved `The Secretary for Tr Transport`, with no notice. The browser's Undo didn't
     bring her words back in a case like it.
   - Other pastes come out as text that she never wrote. Pasting ` and the Ministry of the Economy`
     after `The Treasury` gives `The Treasury and the Ministryy`. Pasting
     `The Department for Work and Pensions` over `Taxes` gives `The Department for Work and Ps`.
2. **A label that's within its 30 characters is cut short, if it has an emoji and the field was
   full.**
   - Input: type `The Department of Public Works`, which is 30 characters. Select it all, and paste
     `Déjà vu 🌊 all over again, Sam!`, which is 30 too.
   - Right answer: the whole of what she pasted. README.md says that a label of up to 30 characters
     is kept exactly, and that an emoji like this counts as one.
   - What it did: saved `Déjà vu 🌊 all over again, Sam`, with no notice.
   - Typing loses a key too. With that whole label in the field, select the `!` and type `?`. The
     `!` goes, and the `?` never arrives.

### For the owner to decide

I saw each of these. None breaks a rule in README.md, but each could cost her work or time.

1. **Going from the office to her laptop and back doesn't carry on from where she was.** On the
   laptop she rewords a caption, erases another, unpins a pin, restores a link and brings back a
   scene. Loading that file at the office carries over none of the five, and the notice only
   mentions the wording. README.md already asks whether a load should take anything away.
2. **An unpinned pin's words are easily lost for good.** If she unpins two worded pins in a row,
   Undo brings back only the second. Loading a file ends the Undo too. Pressing Pinned and then Pin
   on a card looks as if it changes nothing, but the words are gone unless she presses Undo.
3. **Words that couldn't be saved are lost if another tab unpins that pin,** even if she presses
   Undo there. The warning then goes, as if they had been saved.
4. **While her stored notebook is unreadable, Save to a file downloads a blank one,** under the
   usual name. Nothing says that it's blank, so she could keep it in place of a good copy.
5. **The Shortlist slows down as the months go by.** Should it have to stay quick at these sizes?

   | Pairs | Pins | Strikes | Opening it | Each strike or Drawn lately there |
   |-|-|-|-|-|
   | 20 | 60 | 100 | 0.4 s | 0.3 s |
   | 60 | 180 | 300 | 1.8 s | 0.9 s |
   | 120 | 360 | 500 | 3.6 s | 2.9 s |
   | 250 | 750 | 800 | 10 s | 7 s |

6. **Two tabs that save in the same millisecond lose a change,** 6 times out of 6, and none at 50 ms
   apart. The owner has already accepted this.

### What I tried

All of it was on the built page, in Chromium.

- **The search,** against a separate model that tries every walk: 89 searches at all three reaches,
  with 300 strikes, links of her own, and scenes on either side of their last day aside. The scenes,
  their order, their chains' lengths and their numbers of castings all agreed.
- **Files:** cut short, doubled, nested in other JSON, a million brackets deep, reformatted with a
  byte-order mark, with a repeated key, with an impossible or far-off date, and with unknown scenes.
  Also loading one twice, and loading one after the browser's data was cleared.
- **Storage** that's full, blocked, cleared or damaged, and typing in one tab while another reloads.
- **Subjects** that are empty, `__proto__`, numbers, emoji, punctuation or in other scripts, each
  over a reload. Also keeping a subject, and leaving its field in the middle of an edit.
- **Presses and print:** double clicks, a held Enter, Undo inside an open sketch, and nine roughs
  with long words printed on A4, Letter and sideways.
