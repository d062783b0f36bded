# Reviews

## 2027-01-08, of af7da9c

**No bug found.**

### What was tried
All of it was over HTTP, on Postgres.
- 700 random designs against a separate model: reports, the loops that they blame, about 2,200 wishes, 729 approvals, and then edits and deletions. Every answer and count agreed.
- Odd names, spellings of an rpm, and values in paths, queries and wishes. Strangers, other students, and repeats with an `Idempotency-Key`.
- Up to 40 students at once who wish, get approval and delete. Then two copies of the server, one of them killed 27 times in 1,309 such rounds, with retries. No gear was lost or gained, and nothing got a 500.
- An upgrade of a database that two earlier builds had written, with pairs, gearboxes, a pending suggestion, a copied design and renamed gears.
- Designs near the limits, with 202 bad loops and 50 motors. The largest report was 1.7 MB, and took 0.03 s. The slowest single wish took 0.11 s.

### For the owner to decide
README.md or NOTES.md allows each of these, but they could hurt. The first four leave a wrong count with no warning. Unless one says otherwise, it begins with three 12s and two 60s, and has 12:60 approved.

1. **A recount can count a gear that has just been handed out.** A mentor sees one 60 listed. The student returns theirs and deletes the design, and the mentor counts two on the shelf. Another design has 12:60 approved. The recount, with `count` 2 and `last_seen` 1, gets 200. Once that design is deleted, the cupboard lists three 60s, and the club has two. NOTES.md accepts a count that "has changed and changed back", and deletions now make that easier. Should any change since the mentor looked refuse the recount?
2. **Gears that are recounted before their design is deleted count twice.** The student returns both gears, a mentor counts three 12s and two 60s, and the student then deletes the design. The cupboard lists four and three. README.md tells the mentor to leave those gears out, but they look like any others on the shelf.
3. **An edit can keep gears from going back, and nobody is told.** A student who empties the design's wheels as they take it apart, and then deletes it, puts nothing back. Renaming the 60 or mistyping its teeth, and then undoing that, leaves just one 60 after the deletion. The design looks as it did when it was approved, and no reply tells the student or a mentor that a recount is due.
4. **The upgrade can miscount.** In an old design, the student's own 60 was named "cupboard gear 9", and they had removed the approved 60. Deleting it still raised the 60s by one, which is one too many if a mentor has recounted. Also, an old copy that's left running after the upgrade still approves with 200, and those gears never go back. README.md says to stop it first.
5. **Any mentor can delete a student's designs,** by issuing that student's token and using it. That also signs the student out. README.md calls acting as a student intended. A mentor can also approve gears for their own design.
6. **Wishes that arrive together can take over two seconds.** With one gear each of 1 and 942 to 1,000 teeth, 30 students wished at once for three stages from 600 to 6,000,000,000 rpm. All got 201, the last after 2.9 s on four cores, and another caller waited 0.4 s. With sizes 11 to 70, they took under 0.5 s. Nothing caps an account's open requests.

## 2027-01-08, second review, of dc3bab7

**One minor bug.** It loses no data, and gives no wrong speed or count.

### Bug: wishes that arrive together miss the two seconds, and some get 500
This is gap 6 above, taken further. That saw only a short delay, and here good wishes fail. It takes a cupboard that was searched for to be hard, which a club is unlikely to have.

**Input.** Run the `tmp/main` of `stet build` on an empty database. Stock one gear each of 1, 17, 565 and 705 teeth, and six each of 945 to 1,000, which makes 60 sizes. Each student has a design with shafts `a` and `b`, and a motor that turns `a` clockwise at 600 rpm. At the same moment, each sends this to their own `POST /designs/:id/suggestions`:

    {"from_shaft": "a", "to_shaft": "b", "target_rpm": 540, "max_stages": 3}

**The right answer** is 201 for each, within two seconds. NOTES.md says "Up to 60, any answer comes within two seconds", as the gearbox ticket asked. Alone, this wish gets 201 in about 0.25 s, so ten of them are about 0.6 s of work for four cores. Thirty might fairly take a little over two seconds, but none should fail.

**What it did,** on four cores with no other callers:

| Students | The last answer, when sent together | All of them, when sent one after another | Failures when sent together |
|-|-|-|-|
| 10 | 2.9 to 4.1 s, in 6 tries | 2.3 to 2.5 s | None |
| 30 | 10 to 23 s, in 11 tries | 6.8 to 8.4 s | 1 to 5 wishes, in 3 of the tries |

Six of those nine failures were 500, "this needs more CPU time than a request's limit of 2000 ms: it may have been done, so check before you try again". The others were 503. None of them saved a suggestion. They come by chance, so repeat the burst: three tries with 40 students had none.

With four each of the even sizes from 12 to 130, 100 wishes at once all got 201 within 1.3 s. The development build of `stet run` is about seven times slower, and there one such hard wish can get the 500 by itself.

### What else was tried
All of it was over HTTP, on Postgres, and none of it showed a bug.
- About 2,000 cuts of the database's connections, many at the commit, in 1,505 rounds of entering, wishing, approving and deleting, with retries by `Idempotency-Key`. Then as many rounds with no keys. The cupboard ended as it began both times. In an outage, callers got 503 and not 401, and were served as soon as it ended.
- An approval, a rename, a deletion and a recount that race over one design, 250 times. 150 requests at once against the limits of 100 designs and 100 pending suggestions. 40 approvals at once of the largest designs.
- A freed gear name that a second approval takes, swapped names, refused edits, a recount to zero before a deletion, and five kinds of edit between a wish and its approval.
- One key used by two accounts, on two routes, by 30 requests at once, and after its token was replaced. A changed `ADMIN_TOKEN`.
- 30,000 designs and 300,000 suggestions, with paging across a restart, and a mentor's `next` used by a student. The slowest request that was timed took 0.3 s.
- An upgrade from the first finished build, 27908e3, by three copies that started at once. That build then refused to start, as README.md says.
- Bodies of up to 2 MB with thousands of parts, deep nesting, repeated fields, NUL and bad UTF-8. Names that JSON has to escape gave a report of at most 1.8 MB.

### For the owner to decide
These are in addition to the six above.

7. **An edit that sends only a name empties the design.** After 12:60 is approved, `PUT /designs/:id` with `{"revision": 2, "design": {"name": "new name"}}` gets 200. Every shaft, wheel, link and motor is gone, no earlier revision is kept, and deleting the design puts neither gear back. `PUT` does replace the whole design, but a student who means to rename it gets no warning. Should an edit have to give all four lists?
8. **`GET /healthz` answers 200 while the database can't be reached,** and other requests get 503. README.md only promises that the server is up, but a monitor that watches this route would miss the outage.
