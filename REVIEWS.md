# Reviews

## 2027-01-08, of af7da9c

**No bug found.**

### What was tried
All of it was over HTTP, on Postgres.
- 700 random designs against a separate model: reports, the loops that they blame, about 2,200 wishes, 729 approvals, and then edits and deletions. Every answer and count agreed.
- Odd names, spellings of an rpm, and values in paths, queries and wishes. Strangers, other students, and repeats with an `Idempotency-Key`.
- Up to 40 students at once who wish, get approval and delete. Then two copies of the server, one of them killed 27 times in 1,309 such rounds, with retries. No gear was lost or gained, and nothing got a 500.
- An upgrade of a database that two earlier builds had written, with pairs, gearboxes, a pending suggestion, a copied design and renamed gears.
- Designs near the limits, with 202 bad loops and 50 motors. The largest report was 1.7 MB, and took 0.03 s. The slowest single wish took 0.11 s.

### For the owner to decide
README.md or NOTES.md allows each of these, but they could hurt. The first four leave a wrong count with no warning. Unless one says otherwise, it begins with three 12s and two 60s, and has 12:60 approved.

1. **A recount can count a gear that has just been handed out.** A mentor sees one 60 listed. The student returns theirs and deletes the design, and the mentor counts two on the shelf. Another design has 12:60 approved. The recount, with `count` 2 and `last_seen` 1, gets 200. Once that design is deleted, the cupboard lists three 60s, and the club has two. NOTES.md accepts a count that "has changed and changed back", and deletions now make that easier. Should any change since the mentor looked refuse the recount?
2. **Gears that are recounted before their design is deleted count twice.** The student returns both gears, a mentor counts three 12s and two 60s, and the student then deletes the design. The cupboard lists four and three. README.md tells the mentor to leave those gears out, but they look like any others on the shelf.
3. **An edit can keep gears from going back, and nobody is told.** A student who empties the design's wheels as they take it apart, and then deletes it, puts nothing back. Renaming the 60 or mistyping its teeth, and then undoing that, leaves just one 60 after the deletion. The design looks as it did when it was approved, and no reply tells the student or a mentor that a recount is due.
4. **The upgrade can miscount.** In an old design, the student's own 60 was named "cupboard gear 9", and they had removed the approved 60. Deleting it still raised the 60s by one, which is one too many if a mentor has recounted. Also, an old copy that's left running after the upgrade still approves with 200, and those gears never go back. README.md says to stop it first.
5. **Any mentor can delete a student's designs,** by issuing that student's token and using it. That also signs the student out. README.md calls acting as a student intended. A mentor can also approve gears for their own design.
6. **Wishes that arrive together can take over two seconds.** With one gear each of 1 and 942 to 1,000 teeth, 30 students wished at once for three stages from 600 to 6,000,000,000 rpm. All got 201, the last after 2.9 s on four cores, and another caller waited 0.4 s. With sizes 11 to 70, they took under 0.5 s. Nothing caps an account's open requests.
