# Reviews

## 2027-01-09, of e8e234f

### Bugs
**1. After one photo fails to send, later photos are neither saved nor shown as waiting, and can be lost.**
- **Input.** A volunteer opens Ace's record, loses the connection, and chooses a photo. After 30 seconds it fails, with "Try again" and "Remove". The connection comes back. Without pressing either, they go by Animals to Bea's record, and choose a photo for her.
- **Right answer.** Bea's photo is saved, since the server can be reached and it has nothing to do with Ace's. At the least, her record says that it's waiting, and for what.
- **What it did.** Nothing. Ten minutes later Bea's record still says "Add a photo", with no progress, error or notice, and the server has no photo. The same goes for a third animal, and for choosing another photo for Ace. They're all sent if the volunteer goes back to Ace's record and presses "Try again". If they sign out instead, nothing asks first, and the photos are never saved. The next page only says "A change made by the previous account may or may not have been saved."
- **Seen** in Chromium on the built server, and in a scene: `set_network(:offline)`, `drop_files` on Ace's `.picker`, `wait(1m)`, `set_network(:ok)`, `click("Animals")`, `click("Bea")`, and `drop_files` again. Without the outage, Bea's photo is saved.

**2. A search for a pair, by the name on their card, doesn't find them.** This one is small.
- **Input.** With the samples, a visitor types `Miso & Tofu` in the adoption page's "Name or breed".
- **Right answer.** Their card. They're available, and that's its heading, and the name on their own page.
- **What it did.** The search found no card, though `miso` finds it.

### For the owner to decide
README.md or NOTES.md allows each of these, and each could hurt someone. I tried them all.
- **A visitor who asks again isn't told that we have their first,** though the ticket asks for that. Telling them would show a stranger who has asked. It's the open question in NOTES.md.
- **One caller can turn every other visitor away until midnight.** A script used up the day's 200 enquiries in under a second, with "x" as the phone number. Staff then have to close each by hand, and none is marked as a repeat.
- **Erasing an enquiry leaves the person's repeats.** After their first was erased, their closed repeat still had their name, address and message, and closed ones have no mark to find them by. Just after erasing, the words were also still in the store's file on disk.
- **A number that isn't written in the digits 0 to 9 never matches.** Two enquiries with ５５５０１００, as a Japanese keyboard may type it, weren't marked.
- **A stand-in number matches.** Two enquiries with "0" as the number were taken for one person's, so staff might close a real one as "Repeat".
- **Staff can let back in a volunteer whom an admin disabled,** who can then sign in with their old password.
- **A photo that's sent around the page keeps what's hidden in it.** A visitor got the words that I put at the end of one, once it was released.
- **An animal can be charged a whole turn for little or none of a day.** A hold just after confirming did that, and left the place empty. So did a change from UTC to Honolulu's time at 09:00 UTC, which allowed a second list that lasted an hour.

### What else I tried, and found nothing wrong with
- **On the built server:** six confirmations at once, 16 entries of one person, 16 reservations of one animal, 240 visitors' enquiries against the limit, and two admins demoting each other. Also kills and restarts, data from the build before enquiries, staff inviting or deleting those above them, and odd ids, page numbers, dates, addresses and text.
- **In Chromium:** tall and wide photos (staff were shown a tall one whole), replacing a released photo and discarding that after a restart, and an enquiry from a visitor's form through a repeat, a bond, a reservation, an adoption and a return.
- **In scenes:** a colleague's change under an open dialog or edit form, a hold while a visitor types, a page left past midnight, a demotion under an open record, and 1,200 random steps by two staff tabs.
- **At size:** with 1,500 animals who have 3,000-character stories, and 6,000 open enquiries, each of the eight lists that I timed took under 50 ms, and the screens came within about 2 seconds.

## 2027-01-09, second review, of 3f20d30
The code is the same as in the review above, so its bugs stand. I looked where it didn't.

### Bugs
All three are in the page, and none harms saved data or the daily list.

**1. After staff add a photo, their Release is refused as if someone else had changed the profile.**
- **Input.** A staff member, with nobody else at work, adds an animal with a headline and a story. On its record they press "Add a photo", choose one, wait until it shows, and press "Release".
- **Right answer.** The profile is released. They're looking at the saved version, and the only change was their own. After their own edit to the words, one press does release it.
- **What it did.** "That wasn't saved, because this has changed since you opened it. Please check it and try again." The profile stays a Draft, and hidden from visitors, until they press again. After "Change photo", the same happened to "Discard changes" and to the photo's "Remove".
- **Seen** in Chromium on the built server, in 11 tries of 11, with the file chosen or dropped, and a wait of 3 to 65 seconds. **A scene doesn't show it:** after `drop_files` and a wait, the first Release works there.

**2. At "Your session has ended", pressing Escape throws away the form that's hidden behind it.** This one is small.
- **Input.** Staff open "Add an enquiry", and type a caller's name and number. Their session ends, as each does after 30 days. (I ended it by disabling and enabling the account.) They press Escape three times at the sign-in, which seems to do nothing, and then sign in.
- **Right answer.** The form is still there with the caller's details, as it is after two presses or none. The code's comments say that Escape does nothing there, and that the hidden screen keeps its typing.
- **What it did.** The form and the details were gone, and no notice quoted them. A private note in "Put on hold" was lost in the same way.
- **Seen** in Chromium on the built server.

**3. Unticking a "Good with" box and ticking it again counts as an edit that staff have to review.** This one is small too.
- **Input.** With the samples, open Barnaby's "Edit profile", untick "Children", tick it again, and save.
- **Right answer.** He stays Released, since every field is as it was. Any other edit that's undone leaves nothing to review.
- **What it did.** He became a Draft, with "Profile edited" in his history and "Draft to finish" under "Needs attention". The change that staff are shown is from "children, dogs" to "dogs, children", which look the same to visitors.
- **Seen** in Chromium on the built server, and in a scene.

### For the owner to decide
I tried each of these. No rule forbids them, but each could hurt someone.
- **Disabling an admin doesn't end their invitations.** One invited a second address as an admin, and was then disabled. The link still worked, and gave that address an admin's account. People does list the invitation, so it can be deleted by hand.
- **Staff can't always tell whom they're bonding.** A male and a female were both offered as "Max (dog, Labrador mix)", with no picture, and nothing said that one was on hold. Choosing that one hid Clover, on the day that she was featured.
- **A mistaken adoption costs the person who had reserved their place in line.** After "Record a return", Priya's enquiry stayed "Closed: Adopted", and the person who asked after her was first.
- **A reservation may never come up for a check.** An animal who was on hold with no date kept that hold when it was reserved, so it got no reminder for 7 days later.
- **An invitation that can't be delivered looks like any other.** When the relay refused the address, the person was still listed as invited, and only the server's log said why no mail came.
- **The figures for a day with a pair don't seem to add up.** With 3 places, Past lists said "10 available, for a share of 0.38 each". That counts a pair as two, while the share counts it as one, as the Shares screen says.
- **With scripts turned off, a visitor gets the enquiry form, but "Send enquiry" does nothing** and says nothing.

### What else I tried, and found nothing wrong with
- **Accounts, with a mail relay on this machine:** inviting again, links after a disable or a delete, a refused or deferred mail among good ones, odd addresses, choosing and changing a password, and restarting after the first admin was disabled or demoted.
- **A shared device:** Back after signing out, what the browser stores, and a volunteer signing in over a staff member's ended session. None showed an enquiry or a note.
- **In Chromium:** double clicks, Back under an open dialog, nine windows at once, a cancelled or reloaded form, two people ticking different boxes, half-typed dates, markup in a profile and an enquiry, the tables' searches, filters and sorting, eight kinds of edit in the review panel, and a browser in another time zone.
- **Photos:** a page of 150, a slow upload while moving to another animal, and files that aren't pictures. Replacing one 60 times left no old files. In a scene, a released photo and the one waiting to replace it both lasted 40 days.
- **Every time zone** that Settings offers.

I couldn't try README.md's backup, since this toolchain doesn't have the tool that `out/backup` needs.
