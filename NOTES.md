# Notes

## Open questions
None.

## Rules that always hold
| Who | May see | May do |
|-|-|-|
| A visitor, with no account | The released profiles of available animals, with today's featured ones first | Send an enquiry about an available animal |
| A volunteer | Every animal, its history, its turns, whether it's reserved, and each day's list | Write and edit any profile, and send it to staff |
| Staff | Also the enquiries, the private notes on holds and adoptions, and the team's addresses | Also release profiles, record holds, adoptions and bonds, enter and answer enquiries, reserve animals, confirm today's list, and invite volunteers |
| An admin | The same as staff | Also change the shelter's settings, and give roles |

1. Visitors only see words and photos that staff have released. What they read of an animal only changes when staff press Release on that version. No edit is released as it's saved, and the animal's history records each release.
2. An animal who is on hold, has been adopted or has left is hidden from visitors, and is only shown again after staff press End hold for that animal.
3. Bonded animals appear together or not at all.
4. A bond joins exactly two animals, who leave the shelter together.
5. Featured places go to those who are furthest behind their fair share.
6. An animal's share only grows on days when it was available, and by the same amount as everyone else's.
7. A day has at most one list, however many people confirm it at once. It's confirmed on that day, and never changes.
8. Staff only ever confirm the list, or release the profile, that they were shown.
9. Only staff release profiles, record holds, adoptions, bonds and reservations, act on enquiries, and confirm lists.
10. Only staff can read the private notes.
11. An animal's record is never deleted, and its history has each change to its status, its bond or its reservation.
12. An animal is reserved for one enquiry at most, even when two staff act at once. It's on hold, with any partner, for as long as it's reserved.
13. Only staff can learn who sent an enquiry, or what they wrote. So visitors and volunteers aren't told that we have their first enquiry: anyone can type someone else's address or number, and it would show a stranger who has asked.
14. An enquiry stays open until staff close it, or record the adoption that it's reserved for. Closing is final.
15. Being a repeat never gets an enquiry refused, and never changes, closes or moves another.
16. An enquiry is marked "Asked before" just when it's open and matches an older open one.
17. Nobody gets an account by an invitation whose owner has since been disabled, or has lost the right to send it.
18. A chosen photo is saved, or is shown as being sent or as failed, unless it was removed or replaced.

## Other rules that a user would notice
- Nobody is featured between the shelter's midnight and the day's confirmation.
- Staff can't change the proposed list, and only confirm it. An animal who shouldn't be featured goes on hold.
- An animal is "available" on a day if visitors could see it at the moment that day's list was confirmed. A day with no confirmed list counts for nobody.
- Turns are whole days. A list that's confirmed at 23:58 uses up its animals' turns, and so does a hold just after confirming, which leaves the place empty. An animal whose hold ends just after confirming gets no share for that day.
- A change of time zone takes effect at once. A list belongs to a date, so the change can end the current list early, allow a second within minutes, or put the next one back.
- A bonded pair takes one featured place. They share a card, and each is counted as featured.
- A pair's turn goes by the one who is further behind.
- A bond that's made or ended after the day's list doesn't cost a featured animal its turn. A new partner is shown beside it, uncounted, and a parted pair get a card each, even if that's more cards than places. But a new partner who is on hold or unreleased hides both, by rule 3.
- A tie goes to whoever has waited longest for a turn, and then to whoever was added first. An animal who has never had a turn has waited longest, even if it's new. A pair counts as having waited as long as either of them has. Each day's share is rounded down to a millionth of a day before that.
- A newcomer starts level. An animal who comes back from a hold or an adoption keeps its balance.
- The animals who aren't featured are listed with the furthest behind first, and then in the order they were added. A search also finds the featured ones.
- A search is split into words at spaces and "&", and any "and" after the first word is dropped. A card is found when each word is somewhere in a name or a breed on it, whatever the capitals or accents.
- An animal's last turn is the latest date that it was featured on, whichever list was confirmed last.
- A hold lasts until staff end it. Its date only puts a reminder on the Today screen.
- Each choice of a partner gives the name, the species, any breed and the sex if it's known, and says "on hold" or "not released" if that's so. Once one is chosen, the form shows its picture and headline, in the team's version, and nothing is bonded until "Save bond".
- A pair's card has each animal's name above its own facts and headline.
- A hold on one of a pair, or its unreleased profile, hides both, and neither's share grows.
- An adoption, a departure or a return applies to both of a pair. To move just one, staff end the bond first. An adoption or a departure takes the place of any hold.
- Every return starts on hold as "Just returned", to be checked on the shelter's date at the return. Each of a pair gets its own hold, and the history shows the return and the hold. It's an ordinary hold, and staff may choose that reason for any other.
- A hold, an adoption, a return, a change of bond, a reservation or its cancellation is refused if the animal has had one of those since the screen showed it, even one that was undone.
- A profile needs a headline and a story before it's sent for review or released. Staff may release their own.
- Edits to a released profile, including its photo, wait for staff, who release them, send them back or discard them.
- Release, Send back and Discard are stopped once if someone else has changed the profile while it was on the screen, and so is a photo's Remove if they've changed its picture or name. The person's own photo never stops them once it shows, whichever window they sent it from.
- Before a release, staff are shown every field that's new or changed, and a new photo with nothing cropped. Visitors' pages crop it, but they can fetch all of it.
- A failed photo holds up no other, and keeps "Try again" on its own record until the page is closed or reloaded. If the server may already have it, the record says so instead.
- Choosing another photo for the same animal replaces one that has failed or is still being sent, and an earlier choice on that page never overwrites a later one. A file that can't be read as a picture replaces nothing.
- The samples come already released, which is why they only go in an empty shelter.
- A duplicate is recorded as "Left another way".
- Staff can erase a private note. One on a pair's adoption or departure is on both their records, and is erased from both.
- Staff invite volunteers, and nobody can join by themselves, since volunteers can see animals who are on hold.
- The page cleans a photo, and the server doesn't. Invited members are trusted not to send one around the page.
- Staff can disable a volunteer, and can enable any volunteer, even one whom an admin disabled.
- An invitation that hasn't been accepted belongs to whoever last sent it or changed its role. Giving it the role that it already has, or a new link by "Forgot your password?", doesn't change its owner.
- It ends, as if deleted, when its owner is disabled or is given a role that couldn't send it. Enabling or promoting them doesn't bring it back, and an account that has been accepted is untouched.

### Enquiries
- An enquiry has a name (up to 80 characters), an email address (254), a phone number (30) and a message (1,000). It needs the name, and the address or the number. An address that's given has to look like one, and a number is taken as it's typed. The visitor is thanked, and no mail is sent.
- It's about the animal, and any partner that it has then. A visitor's enquiry about a hidden animal is refused as if the animal had never existed. Asking changes no share and no public page.
- Visitors can send 200 in all on one shelter date, and are then asked to phone or visit. Closed and erased ones still count, and so does one that a member sends from the public page.
- Staff can enter one about any animal who hasn't left, outside that limit. That counts as acting on it.
- An enquiry is New, Contacted, Reserved or Closed. Staff mark a New one Contacted, and close any open one as "Withdrew", "Not a match", "No longer here", "Spam" or "Repeat".
- The Enquiries screen has the open ones oldest first, and the closed ones apart, newest first. An enquiry is also on the record of each animal that it's about, and of their present partners, with the open ones first. Each list has 50 to a page, and times are the shelter's.
- For staff, "Needs attention" has each New enquiry, and each open one whose animals have all left. They come after the other chores, oldest first and 50 to a page.
- Staff can erase a closed one's name, address, number and message. The rest of it stays.
- An action on an enquiry is refused if the enquiry has changed since the screen showed it, even if that was undone. A new enquiry puts no screen out of date.
- The samples have two New enquiries.

### Repeats
- An open enquiry is a repeat if an older open one is about any of the same animals, and has the same address or the same number. Its "first" is the oldest that it matches itself, so matches aren't chained. An enquiry's animals are those that it came with, whatever bonds are made or ended later.
- Addresses are compared without regard to the capitals A to Z, or to spaces, tabs and line breaks at either end. Numbers are compared by their digits 0 to 9 alone. A blank address, or a number with none of those digits, matches nothing.
- A repeat is saved as New, in its own place in line, and a visitor's counts toward the 200.
- Staff who save a repeat, from a record or from the public page, are told the date of its first, and that it keeps its place in line. Visitors and volunteers aren't, by rule 13. Whatever they send, their thanks says that anyone who has asked before and is still waiting keeps their place.
- On Enquiries and on an animal's record, a repeat is marked "Asked before", with the date of its first in the shelter's present time zone. The mark goes by the enquiries that are open now, on any page, and a change of mark puts no screen out of date.

### Reservations
- On an animal's record, staff can reserve it, with its present partner, for any New or Contacted enquiry there, unless it has left or is already reserved. An enquiry has one reservation at a time, even if it's about a pair who have since been parted.
- Each animal goes on hold as "Adoption pending", to be checked 7 days after the shelter's date. One who is already on hold keeps that hold.
- Staff can change a reserved animal's hold. They can't end it, or make or end a bond with that animal.
- Cancelling a reservation makes the enquiry Contacted, in its old place. Closing the enquiry cancels it too, and is refused from an out-of-date screen just as cancelling is. Either way the holds stay until staff end them.
- The adoption form names whom the animal is reserved for, and saving it closes that enquiry as "Adopted". "Left another way" cancels the reservation. Other enquiries stay open, and a return reopens none.
- The forms for an adoption or a departure warn that a partner is on hold, unless the pair are reserved and that hold is "Adoption pending".
- The history shows each reservation and cancellation, without the person. An adoption isn't shown as a cancellation.
