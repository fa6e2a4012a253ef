# Notes

## Rules that always hold
1. Each role has the rights in its row and in the rows above, and none that only a later row gives.

   | Who | May see | May do |
   |-|-|-|
   | A visitor, with no account | The released profiles of available animals, with today's featured ones first | Send an enquiry about an available animal |
   | A volunteer | Every animal, its history, its turns, whether it's reserved, and each day's list | Write and edit any profile, and send it to staff |
   | Staff | Also the enquiries, the private notes, and the team's addresses | Also release profiles, record holds, adoptions and bonds, enter and answer enquiries, reserve animals, confirm today's list, and invite, disable or enable volunteers |
   | An admin | The same as staff | Also change the shelter's settings, give roles, and invite, disable or enable anyone else |

2. Visitors only see words and photos that staff have released. What they read of an animal only changes when staff press Release on that version. No edit is released as it's saved, and the animal's history records each release.
3. An animal who is on hold, has been adopted or has left is hidden from visitors, and is only shown again after staff press End hold for that animal.
4. A bond joins exactly two animals, who appear together or not at all, and leave the shelter together.
5. Featured places go to those who are furthest behind their fair share. An animal's share only grows on days when it was available, and by the same amount as everyone else's.
6. A day has at most one list, however many people confirm it at once. It's confirmed on that day, and never changes.
7. Staff only ever confirm the list, or release the profile, that they were shown.
8. An animal's record is never deleted, and its history has each change to its status, its bond or its reservation.
9. An animal is reserved for one enquiry at most, even when two staff act at once. It's on hold, with any partner, for as long as it's reserved.
10. Only staff can learn who sent an enquiry, or what they wrote. So only staff are told that an enquiry is a repeat, since anyone can type someone else's address or number. Everyone else gets the same thanks whatever they send, which says that anyone who has asked before and is still waiting keeps their place.
11. An enquiry stays open until staff close it, or record the adoption that it's reserved for. Closing is final.
12. An enquiry is marked "Asked before" just when it's open and matches an older open one. Being a repeat never gets it refused, and never changes, closes or moves another.
13. Nobody gets an account by an invitation whose owner has since been disabled, or has lost the right to send it.
14. A chosen photo is saved, or is shown as being sent or as failed, unless it was removed or replaced.

## Other rules that a user would notice

### Screens that are out of date
A decision is refused if what it depends on has changed since the screen showed it. A new enquiry, or a change in an "Asked before" mark, puts no screen out of date.

| The decision | Is refused after |
|-|-|
| A hold or its end, an adoption or a departure, a return, a change of bond, or making or ending a reservation, even by closing its enquiry | Any of those on that animal, even one that was undone |
| An action on an enquiry | Any change to that enquiry, even one that was undone |
| Release, Send back or Discard | Someone else's change to the profile, or new words from the person's own other window. It's stopped once |
| A photo's Remove | Someone else's change to the picture or the name. It's stopped once |

The person's own photo stops none of them once it shows, whichever window they sent it from.

### Turns
- Nobody is featured between the shelter's midnight and the day's confirmation.
- Staff can't change the proposed list, and only confirm it. An animal who shouldn't be featured goes on hold.
- An animal is "available" on a day if visitors could see it at the moment that day's list was confirmed. A day with no confirmed list counts for nobody.
- A change of time zone takes effect at once. A list belongs to a date, so the change can end the current list early, allow a second within minutes, or put the next one back.
- A pair's turn goes by the one who is further behind, and each of them is counted as featured.
- A bond that's made or ended after the day's list doesn't cost a featured animal its turn. A new partner is shown beside it, uncounted, and a parted pair get a card each, even if that's more cards than places. But a new partner who is hidden hides both.
- A tie goes to whoever has waited longest for a turn, and then to whoever was added first. An animal who has never had a turn has waited longest, even if it's new. A pair counts as having waited as long as either of them has. Each day's share is rounded down to a millionth of a day before that.
- A newcomer starts level whenever it comes, and an animal who comes back from a hold or an adoption keeps its balance.
- An animal's last turn is the latest date that it was featured on, whichever list was confirmed last.

### The adoption page
- The animals who aren't featured are listed with the furthest behind first, and then in the order they were added.
- A search is split into words at spaces and "&", and any "and" after the first word is dropped. A card, featured or not, is found when each word is somewhere in a name or a breed on it, whatever the capitals or accents.
- A pair share a card, which has each animal's name above its own facts and headline.

### Holds, adoptions and bonds
- A hold lasts until staff end it. Its date only puts a reminder on the Today screen.
- A hold on one of a pair, or its unreleased profile, hides both, and neither's share grows.
- An adoption, a departure or a return applies to both of a pair. To move just one, staff end the bond first. An adoption or a departure takes the place of any hold. A duplicate is recorded as "Left another way".
- Every return starts on hold as "Just returned", to be checked on the shelter's date at the return. Each of a pair gets its own hold, and the history shows the return and the hold. Staff may choose that reason for any other hold.
- Each choice of a partner gives the name, the species, any breed and the sex if it's known, and says "on hold" or "not released" if that's so. Once one is chosen, the form shows its picture and headline, in the team's version, and nothing is bonded until "Save bond".
- Staff can erase a private note. One on a pair's adoption or departure is on both their records, and is erased from both.

### Profiles and photos
- A profile needs a headline and a story before it's sent for review or released. Staff may release their own.
- Edits to a released profile, including its photo, wait for staff, who release them, send them back or discard them.
- Before a release, staff are shown every field that's new or changed, and a new photo with nothing cropped. Visitors' pages crop it, but they can fetch all of it.
- A failed photo holds up no other, and keeps "Try again" on its own record until the page is closed or reloaded. If the server may already have it, the record says so instead.
- Choosing another photo for the same animal replaces one that has failed or is still being sent. Until the page is reloaded, an earlier choice never overwrites a later one. A file that can't be read as a picture replaces nothing.

### Invitations
- An invitation that hasn't been accepted belongs to whoever last sent it or changed its role. Giving it the role that it already has, or a new link by "Forgot your password?", doesn't count. When its owner is disabled, or is given a role that couldn't send it, it ends as if deleted, and enabling or promoting them doesn't bring it back.

### Enquiries
- An enquiry has a name (up to 80 characters), an email address (254), a phone number (30) and a message (1,000). It needs the name, and the address or the number. An address that's given has to look like one, and a number is taken as it's typed. The visitor is thanked, and no mail is sent.
- It's about the animal, and any partner that it has then. A visitor's enquiry about a hidden animal is refused as if the animal had never existed.
- Visitors can send 200 in all on one shelter date, and are then asked to phone or visit. Repeats count, as do closed and erased ones, and one that a member sends from the public page.
- Staff can enter one about any animal who hasn't left, outside that limit. That counts as acting on it.
- An enquiry is New, Contacted, Reserved or Closed. Staff mark a New one Contacted, and close any open one as "Withdrew", "Not a match", "No longer here", "Spam" or "Repeat".
- The Enquiries screen has the open ones oldest first, and the closed ones apart, newest first. An enquiry is also on the record of each animal that it's about, and of their present partners, with the open ones first. Each list has 50 to a page, and times are the shelter's.
- For staff, "Needs attention" has each New enquiry, and each open one whose animals have all left. They come after the other chores, oldest first and 50 to a page.
- Staff can erase just a closed one's name, address, number and message.
- The samples have two New enquiries.

### Repeats
- An open enquiry is a repeat if an older open one is about any of the same animals, and has the same address or the same number. Its "first" is the oldest that it matches itself, so matches aren't chained. An enquiry's animals are those that it came with, whatever bonds are made or ended later.
- Addresses are compared without regard to the capitals A to Z, or to spaces, tabs and line breaks at either end. Numbers are compared by their digits 0 to 9 alone. A blank address, or a number with none of those digits, matches nothing.
- A repeat is saved as New, in its own place in line. Staff who save one, from a record or from the public page, are told the date of its first, and that the first keeps its place.
- Its mark, on Enquiries and on an animal's record, has the date of its first in the shelter's present time zone. The mark goes by the enquiries that are open now, on any page.

### Reservations
- On an animal's record, staff can reserve it, with its present partner, for any New or Contacted enquiry there, unless it has left or is already reserved. An enquiry has one reservation at a time, even if it's about a pair who have since been parted.
- Each animal goes on hold as "Adoption pending", to be checked 7 days after the shelter's date. One who is already on hold keeps that hold.
- Staff can change a reserved animal's hold. They can't end it, or make or end a bond with that animal.
- Cancelling a reservation makes the enquiry Contacted, in its old place. Closing the enquiry cancels it too. Either way the holds stay until staff end them.
- The adoption form names whom the animal is reserved for, and saving it closes that enquiry as "Adopted". "Left another way" cancels the reservation.
- The forms for an adoption or a departure warn that a partner is on hold, unless the pair are reserved and that hold is "Adoption pending".
- The history shows each reservation and cancellation, without the person. An adoption isn't shown as a cancellation.
