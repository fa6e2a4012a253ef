# Reviews

## 2027-01-09, of e8e234f

### Bugs
**1. After one photo fails to send, later photos are neither saved nor shown as waiting, and can be lost.**
- **Input.** A volunteer opens Ace's record, loses the connection, and chooses a photo. After 30 seconds it fails, with "Try again" and "Remove". The connection comes back. Without pressing either, they go by Animals to Bea's record, and choose a photo for her.
- **Right answer.** Bea's photo is saved, since the server can be reached and it has nothing to do with Ace's. At the least, her record says that it's waiting, and for what.
- **What it did.** Nothing. Ten minutes later Bea's record still says "Add a photo", with no progress, error or notice, and the server has no photo. The same goes for a third animal, and for choosing another photo for Ace. They're all sent if the volunteer goes back to Ace's record and presses "Try again". If they sign out instead, nothing asks first, and the photos are never saved. The next page only says "A change made by the previous account may or may not have been saved."
- **Seen** in Chromium on the built server, and in a scene: `set_network(:offline)`, `drop_files` on Ace's `.picker`, `wait(1m)`, `set_network(:ok)`, `click("Animals")`, `click("Bea")`, and `drop_files` again. Without the outage, Bea's photo is saved.

**2. A search for a pair, by the name on their card, doesn't find them.** This one is small.
- **Input.** With the samples, a visitor types `Miso & Tofu` in the adoption page's "Name or breed".
- **Right answer.** Their card. They're available, and that's its heading, and the name on their own page.
- **What it did.** The search found no card, though `miso` finds it.

### For the owner to decide
README.md or NOTES.md allows each of these, and each could hurt someone. I tried them all.
- **A visitor who asks again isn't told that we have their first,** though the ticket asks for that. Telling them would show a stranger who has asked. It's the open question in NOTES.md.
- **One caller can turn every other visitor away until midnight.** A script used up the day's 200 enquiries in under a second, with "x" as the phone number. Staff then have to close each by hand, and none is marked as a repeat.
- **Erasing an enquiry leaves the person's repeats.** After their first was erased, their closed repeat still had their name, address and message, and closed ones have no mark to find them by. Just after erasing, the words were also still in the store's file on disk.
- **A number that isn't written in the digits 0 to 9 never matches.** Two enquiries with ５５５０１００, as a Japanese keyboard may type it, weren't marked.
- **A stand-in number matches.** Two enquiries with "0" as the number were taken for one person's, so staff might close a real one as "Repeat".
- **Staff can let back in a volunteer whom an admin disabled,** who can then sign in with their old password.
- **A photo that's sent around the page keeps what's hidden in it.** A visitor got the words that I put at the end of one, once it was released.
- **An animal can be charged a whole turn for little or none of a day.** A hold just after confirming did that, and left the place empty. So did a change from UTC to Honolulu's time at 09:00 UTC, which allowed a second list that lasted an hour.

### What else I tried, and found nothing wrong with
- **On the built server:** six confirmations at once, 16 entries of one person, 16 reservations of one animal, 240 visitors' enquiries against the limit, and two admins demoting each other. Also kills and restarts, data from the build before enquiries, staff inviting or deleting those above them, and odd ids, page numbers, dates, addresses and text.
- **In Chromium:** tall and wide photos (staff were shown a tall one whole), replacing a released photo and discarding that after a restart, and an enquiry from a visitor's form through a repeat, a bond, a reservation, an adoption and a return.
- **In scenes:** a colleague's change under an open dialog or edit form, a hold while a visitor types, a page left past midnight, a demotion under an open record, and 1,200 random steps by two staff tabs.
- **At size:** with 1,500 animals who have 3,000-character stories, and 6,000 open enquiries, each of the eight lists that I timed took under 50 ms, and the screens came within about 2 seconds.
